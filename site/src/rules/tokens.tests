import ./marks { both_marks }

fn words_in(line: Str, marks: Marks = Marks {}) -> List<Text> {
  split_line(line, marks).map(token => token.letters)
}

test "punctuation stays beside the word that it belongs to" {
  expect split_line("“Yenpeya!” omi (sela).", Marks {}) == [
    Token { before: "“", letters: "Yenpeya", after: "!” ", start: 3 },
    Token { before: "", letters: "omi", after: " ", start: 15 },
    Token { before: "(", letters: "sela", after: ").", start: 20 },
  ]
}

test "a line with no letters has no words" (marks: Marks) {
  expect words_in(each("", "  ", "… ?!", "--", "‘’ :"), marks).is_empty()
}

test "commas and dashes separate words even with no space" {
  expect words_in("omi,pela—dovu--luve...ko") == ["omi", "pela", "dovu", "luve", "ko"]
}

test "a hyphen, a full stop or a colon can be inside a word" {
  expect words_in("kova-su, ban.gu wa:ŋa. ko-") == ["kova-su", "ban.gu", "wa:ŋa", "ko"]
}

test "a ticked mark is a letter wherever it touches a word" {
  marks = Marks { apostrophe: true }
  expect words_in("ko' be'la ko’-su", marks) == ["ko'", "be'la", "ko’-su"]
  expect words_in("‘omi pela’ ko", marks) == ["‘omi", "pela’", "ko"]
  expect words_in("‘Yenpeya!’ ko' wa:", marks) == ["‘Yenpeya", "ko'", "wa"]
  expect words_in("‘wa:’ :wa wa::", Marks { colon: true }) == ["wa:", ":wa", "wa::"]
}

test "an unticked mark is only a letter between two letters" {
  expect words_in("'ko' pela', ‘omi’ wa:") == ["ko", "pela", "omi", "wa"]
  expect words_in("ko'ko ko‘ko wa:ŋa ʼkoʼ") == ["ko'ko", "ko‘ko", "wa:ŋa", "ʼkoʼ"]
  expect words_in("ko'-su wa::su") == ["ko", "su", "wa", "su"]
}

test "a word is spelled the same however it was typed" {
  expect spelling_of("Ŋan\u{331}A’") == "ŋaṉa'"
  expect spelling_of(each("'ko", "‘ko", "’ko", "ʼko")) == "'ko"
}

const keys = [
  "a",
  "ŋ",
  "N",
  "\u{331}",
  " ",
  "\n",
  "-",
  ".",
  ":",
  "'",
  "‘",
  "’",
  "ʼ",
  "“",
  "!",
  "🙂",
]

type Key = Int where 0 <= it < keys.size

test "the tokens add up to the line" (presses: List<Key>, marks: Marks) {
  line = presses.map(key => Text(keys[key])).join("")
  tokens = split_line(line, marks)
  expect tokens.all(token => not token.letters.is_empty())
  if line.chars.any(unicode.is_word_char) {
    expect tokens.map(token => token.text()).join("") == line
  }
}

// The rule as the README words it. What's a letter spreads through the ticked marks that touch one.
fn model_words(line: Str, marks: Marks) -> List<Text> {
  chars = " {line} ".char_list()
  ticked = "{if marks.apostrophe { "'‘’" } else { "" }}{if marks.colon { ":" } else { "" }}"
  var letters = chars.map(unicode.is_word_char)
  for _ in chars {
    for at in 1..chars.size - 1 {
      if ticked.contains("{chars[at]}") and (letters[at - 1] or letters[at + 1]) {
        letters[at] = true
      }
    }
  }

  var kept = ""
  for at in 1..chars.size - 1 {
    is_inside = letters[at - 1] and letters[at + 1] and "'‘’:.-".contains("{chars[at]}")
    kept.push_char(if letters[at] or is_inside { chars[at] } else { ' ' })
  }

  kept.words().list().map(word => Text(word))
}

test "the words are those that the rule gives" (presses: List<Key>, marks: Marks) {
  line = presses.map(key => Text(keys[key])).join("")
  expect words_in(line, marks) == model_words(line, marks)
}

test "every line of five letters and marks has the words that the rule gives" {
  marks = Marks { apostrophe: each(true, false), colon: each(true, false) }
  few = ["a", "’", ":", "-", " "]
  for code in 0..few.size.pow(5) {
    line = List.filled_by(5, at => Text(few[code / few.size.pow(at) % few.size])).join("")
    expect words_in(line, marks) == model_words(line, marks)
  }
}

fn spellings_in(line: Str, marks: Marks = Marks {}) -> List<Text> {
  words_in(line, marks).map(word => spelling_of(word))
}

test "a word processor's hyphens don't cut a word in two" {
  expect spellings_in("ko\u{ad}va") == ["kova"]
  expect spellings_in("kova\u{2011}su") == ["kova-su"]
}

const unseen = ["", "\u{ad}", "\u{200b}", "\u{200d}", "\u{2060}", "\u{fe0f}", "\u{feff}"]
const hyphens = ["-", "\u{2010}", "\u{2011}"]
type Unseen = Int where 0 <= it < unseen.size
type Hyphen = Int where 0 <= it < hyphens.size

test "two lines that look the same have the same words" (
  presses: List<(Key, Unseen, Hyphen)>,
  marks: Marks,
) {
  typed = presses.map(((key, _, _)) => Text(keys[key])).join("")
  pasted = presses.map(((key, extra, hyphen)) => {
    keys[key].replace("-", hyphens[hyphen]) + unseen[extra]
  })

  expect spellings_in(pasted.join(""), marks) == spellings_in(typed, marks)
}

const marked_words = [
  "ko", "'ko", "‘ko", "ko'", "ko’", "’ko‘", "ko''", "wa:", ":wa", "wa::'", "ko-'ni",
]

const gaps = [" ", ". ", ",", "!” ", " “", "—", " (", " ' ", " : ", "?’ "]
type MarkedWord = Int where 0 <= it < marked_words.size
type Gap = Int where 0 <= it < gaps.size

test "a word keeps the marks that are its letters, whatever else is in the line" (
  written: List<(MarkedWord, Gap)>,
) {
  line = written.map(((word, gap)) => "{marked_words[word]}{gaps[gap]}").join("")
  expect words_in(line, both_marks) == written.map(((word, _)) => Text(marked_words[word]))
}
