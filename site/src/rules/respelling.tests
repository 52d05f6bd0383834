import ./copies
import ./editing { Input, Pieces, sentences_in }
import ./languages { Language }
import ./marks { both_marks }
import ./parts { Meaning, Part }

// Each word that's picked is confirmed, with its position as its meaning.
fn line_of(text: Str, marks: Marks, is_picked: fn(Int) -> Bool) -> Line {
  var line = Line(1, text, marks)
  for at, edit word in line.words {
    if is_picked(at) {
      word.confirm([Part { form: word.spelling, meaning: Meaning.of("{at}"), job: :stem }])
    }
  }

  line
}

fn summary(line_words: [Word]) -> Text {
  line_words
    .map(word => if word.confirmed is some(parts) {
      "{word.spelling}={parts[0].label()}"
    } else {
      Text(word.spelling)
    })
    .join(" ")
}

test "the words around a confirmed one follow the marks, and it doesn't" {
  found = words_again(line_of("‘Omi,'ko wa: ko'-su", Marks {}, at => at == 0), both_marks)
  expect summary(found) == "omi=0 'ko wa: ko'-su"
  expect found.map(word => word.typed) == ["‘Omi,", "'ko", "wa:", "ko'-su"]
}

test "a word that the marks would join to a confirmed one gets the marks between them" {
  (picked, expected): (List<Int>, Str) =
    each(([], "wa:'ko"), ([0], "wa=0 :'ko"), ([1], "wa:' ko=1"), ([0, 1], "wa=0 ko=1"))
  expect summary(words_again(line_of("wa:‘ko", Marks {}, at => picked.has(at)), both_marks))
    == expected
}

const keys = ["ko", "Ko ", "ŋa", " ", ". ", ",", ".", "-", "'", "‘", "’", "ʼ", ":", "\u{ad}"]
type Key = Int where 0 <= it < keys.size

// A line whose words were found with `marks`. `picks` says which are confirmed.
data Written { presses: List<Key>, marks: Marks, picks: [Bool; 8] }

fn Written.line(self) -> Line {
  line_of(@presses.map(key => Text(keys[key])).join(""), @marks, at => @picks[at % 8])
}

fn readings(line_words: [Word]) -> List<Reading> { line_words.filter_map(word => word.confirmed) }

test "a line with nothing confirmed gets the words that it would if it were typed afresh" (
  written: Written,
  marks: Marks,
) {
  line = Written { ..written, picks: [false; 8] }.line()
  expect words_again(line, marks) == words_in(line.text, marks)
}

test "other marks lose nothing that's printed, and going back gives the same words" (
  written: Written,
  marks: Marks,
) {
  line = written.line()
  found = words_again(line, marks)
  printed = [found, line.words].map(it => it.map(word => word.typed).join("").replace(" ", ""))
  expect printed[0] == printed[1]
  expect words_again(Line { ..line, words: found }, written.marks) == line.words
}

test "a copy keeps every reading, whatever marks its words were found with" (
  written: Written,
  marks: Marks?,
) {
  line = written.line()
  file = copies.write(Language { ..Language("Ours"), marks }, [Story { lines: [line] }])
  opened = copies.read_file(file) else panic("it can be read")
  expect readings(opened.stories[0].words()) == readings(line.words)
  expect copies.read_file(copies.write(opened.language, opened.stories)) == opened
}

test "a line whose words aren't from its text can still be read" (line: Line, marks: Marks) {
  expect readings(words_again(line, marks)) == readings(line.words)
}

// Each word's spelling and reading, by the letters in front of it and its own.
fn by_place(line_words: [Word]) -> Map<(Span, Form), Reading?> {
  var places = Map<(Span, Form), Reading?>()
  for at, span in spans_of(line_words) {
    places[(span, line_words[at].spelling)] = line_words[at].confirmed
  }

  places
}

test "an edit or a split only takes a reading from a word that the marks spell differently" (
  written: Written,
  marks: Marks,
  is_split: Bool,
) {
  var line = written.line(), trail = Trail()
  before = by_place(line.words)
  line.words = words_again(line, marks)
  after = if is_split {
    var story = Story { lines: [line] }
    _ = editing.split(edit story, line.id, Pieces { texts: sentences_in(line.text, marks) }, marks)
    story.words()
  } else {
    for key in [" ", "x"] {
      input = Input { text: "{line.text}{key}", caret: line.text.size + 1 }
      editing.type_in(edit line, input, marks, edit trail)
    }

    line.words
  }

  for place, reading in by_place(after) { expect reading == (before.get(place) else none) }
}

test "a respelled word doesn't upset its twin, and gets its reading back if it's mended" {
  var line = line_of("‘ko ko ko’", Marks {}, _ => true), trail = Trail()
  for (text, caret, expected) in [
    ("‘ko ko ko’.", 15, "'ko ko=1 ko'"),
    ("“ko ko ko’.", 3, "ko=0 ko=1 ko'"),
    ("“ko ko ko”.", 14, "ko=0 ko=1 ko=2"),
  ] {
    editing.type_in(edit line, Input { text, caret }, both_marks, edit trail)
    expect summary(line.words) == expected
  }
}

test "a change of marks is stopped by just the confirmed words that wouldn't be found again" (
  written: Written,
  marks: Marks,
) {
  line = written.line()
  found = by_place(words_in(line.text, marks))
  lost =
    by_place(line.words).filter((place, reading) => reading is not none and not found.has(place))
  stories = [Story {}, Story { title: "Eggs", lines: [Line { id: 7 }, line] }]
  expect respellings(stories, written.marks, marks)
    == lost.keys().map(((_, spelling)) => Respelling { spelling, story: "Eggs", line: 2 })
}

test "an earlier word that doesn't fit the marks only stops a change that would respell it again" {
  line = line_of("‘omi ‘wa:", Marks {}, _ => true)
  apostrophe = Marks { apostrophe: true }
  expect confirmed_and_respelled(line, apostrophe, both_marks) == ["wa"]
  expect confirmed_and_respelled(line, apostrophe, Marks {}) == []
}
