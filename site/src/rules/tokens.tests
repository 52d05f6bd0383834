fn words_in(line: Str) -> List<Text> { split_line(line).map(token => token.letters) }

test "punctuation stays beside the word that it belongs to" {
  expect split_line("“Yenpeya!” omi (sela).") == [
    Token { before: "“", letters: "Yenpeya", after: "!” " },
    Token { before: "", letters: "omi", after: " " },
    Token { before: "(", letters: "sela", after: ")." },
  ]
}

test "a line with no letters has no words" {
  expect words_in(each("", "  ", "… ?!", "--")).is_empty()
}

test "commas and dashes separate words even with no space" {
  expect words_in("omi,pela—dovu--luve...ko") == ["omi", "pela", "dovu", "luve", "ko"]
}

test "a hyphen, a full stop or a colon can be inside a word" {
  expect words_in("kova-su, ban.gu wa:ŋa. ko-") == ["kova-su", "ban.gu", "wa:ŋa", "ko"]
}

test "an apostrophe is a letter, unless it's a quotation mark" {
  expect words_in("ko' be'la ko’-su") == ["ko'", "be'la", "ko’-su"]
  expect words_in("‘omi pela’ ko") == ["omi", "pela", "ko"]
  expect words_in("'ko' pela', 'omi'") == ["ko'", "pela", "omi"]
  expect words_in("‘omi ko’!’ pela") == ["omi", "ko’", "pela"]
}

test "a word is spelled the same however it was typed" {
  expect spelling_of("Ŋan\u{331}A’") == "ŋaṉa'"
}

const keys = ["a", "ŋ", "N", "\u{331}", " ", "\n", "-", ".", "'", "‘", "’", "“", "!", "🙂"]
type Key = Int where 0 <= it < keys.size

test "the tokens add up to the line" (presses: List<Key>) {
  line = presses.map(key => Text(keys[key])).join("")
  tokens = split_line(line)
  expect tokens.all(token => not token.letters.is_empty())
  if line.chars.any(unicode.is_word_char) {
    expect tokens.map(token => token.text()).join("") == line
  }
}

test "a word after speech keeps its own apostrophe" {
  expect words_in("‘Yenpeya!’ ko' selata") == ["Yenpeya", "ko'", "selata"]
  expect words_in("‘omi pela’ ko'") == ["omi", "pela", "ko'"]
}

data Written { has_stop: Bool }

// `ends_sentence` puts a mark in front of the closing quote, so that it can't be a letter.
data Stretch { words: List<Written>, is_speech: Bool, ends_sentence: Bool }

table Style | open: Str | close: Str | stop: Str {
  straight  | "'"       | "'"        | "'"
  curly     | "‘"       | "’"        | "’"
  mixed     | "‘"       | "’"        | "'"
}

test "words are found as they were written, wherever a reader could tell where speech ends" (
  stretches: List<Stretch>,
  style: Style,
) {
  var line = "", expected = List<Text>()
  for stretch in stretches.filter(it => not it.words.is_empty()) {
    words = stretch.words.map(word => if word.has_stop { "ko{style.stop}" } else { "ko" })
    mark = if stretch.ends_sentence or style.close == style.stop { "!" } else { "" }
    said = "{words.join(" ")}{mark}"
    line += if stretch.is_speech { "{style.open}{said}{style.close} " } else { "{said} " }
    expected += words
  }

  expect words_in(line) == expected
}

fn spellings_in(line: Str) -> List<Text> { words_in(line).map(word => spelling_of(word)) }

test "a word processor's hyphens don't cut a word in two" {
  expect spellings_in("ko\u{ad}va") == ["kova"]
  expect spellings_in("kova\u{2011}su") == ["kova-su"]
}

const unseen = ["", "\u{ad}", "\u{200b}", "\u{200d}", "\u{2060}", "\u{fe0f}", "\u{feff}"]
const hyphens = ["-", "\u{2010}", "\u{2011}"]
type Unseen = Int where 0 <= it < unseen.size
type Hyphen = Int where 0 <= it < hyphens.size

test "two lines that look the same have the same words" (presses: List<(Key, Unseen, Hyphen)>) {
  typed = presses.map(((key, _, _)) => Text(keys[key])).join("")
  pasted = presses.map(((key, extra, hyphen)) => {
    keys[key].replace("-", hyphens[hyphen]) + unseen[extra]
  })

  expect spellings_in(pasted.join("")) == spellings_in(typed)
}

const marked_words = [
  "ko", "'ko", "‘ko", "ko'", "ko’", "’ko‘", "ko''", "wa:", ":wa", "wa::'", "ko-'ni",
]

const gaps = [" ", ". ", ",", "!” ", " “", "—", " (", " ' ", " : ", "?’ "]
type MarkedWord = Int where 0 <= it < marked_words.size
type Gap = Int where 0 <= it < gaps.size

test "a word keeps the marks that are its letters, whatever else is in the line" (
  written: List<(MarkedWord, Gap)>,
) {
  line = written.map(((word, gap)) => "{marked_words[word]}{gaps[gap]}").join("")
  expect words_in(line) == written.map(((word, _)) => Text(marked_words[word]))
}
