import ./parts { Meaning, Part }

// Types `marked`, whose "|" stands for the caret.
fn Line.type(edit self, marked: Str, edit trail: Trail, marks: Marks = Marks {}) {
  @retype(marked.replace("|", ""), marked.find('|') else marked.size, marks, edit trail)
}

// A line in which each word is confirmed as a single part with the meaning that's given, or left
// unconfirmed if that's ".".
fn confirmed_line(text: Str, meanings: [Str], marks: Marks = Marks {}) -> Line {
  var line = Line { id: 1 }, trail = Trail()
  line.type(text, edit trail, marks)
  for at, meaning in meanings {
    part = Part { form: line.words[at].spelling, meaning: Meaning.of(meaning), job: :stem }
    if meaning != "." { line.words[at].confirm([part]) }
  }

  line
}

fn Line.meanings(self) -> Text {
  @words
    .map(word => Text(if word.confirmed is some(parts) { parts[0].label() } else { "." }))
    .join(" ")
}

fn after_edits(take line: Line, edits: [Str]) -> Text {
  var trail = Trail()
  for marked in edits { line.type(marked, edit trail) }
  line.meanings()
}

test "readings stay with their words as others come and go" {
  line = confirmed_line("omi hano luve", ["gran", "cook", "fish"])
  expect after_edits(line, ["pela |omi hano luve"]) == ". gran cook fish"
  expect after_edits(line, ["omi |luve"]) == "gran fish"
  expect after_edits(line, ["“Omi, HANO luve!”|"]) == "gran cook fish"
}

test "a word that's respelled is no longer confirmed, until the slip is mended" {
  line = confirmed_line("omi hano", ["gran", "cook"])
  expect after_edits(line, ["omix| hano"]) == ". cook"
  expect after_edits(line, ["omix| hano", "omi| hano"]) == "gran cook"
}

test "a word keeps its reading when it's cut and pasted" {
  line = confirmed_line("omi hano", ["gran", "cook"])
  expect after_edits(line, ["|hano", "hano omi|"]) == "cook gran"
}

test "the caret says which of two identical words was deleted" {
  line = confirmed_line("hano hano", ["cook", "fire"])
  expect after_edits(line, ["|hano"]) == "fire"
  expect after_edits(line, ["hano|"]) == "cook"
}

test "a word that's typed in front of its twin doesn't take the twin's reading" {
  expect after_edits(confirmed_line("ko", ["stone"]), ["k|ko", "ko|ko", "ko |ko"]) == ". stone"
}

test "twins keep their own readings when the whole line is pasted over" {
  line = confirmed_line("omi ko ko ko", [".", "stone", ".", "seed"])
  expect after_edits(line, ["pela ko ko ko sefa|"]) == ". stone . seed ."
}

// The line after each key that's pressed to type this text into an empty one.
fn key_by_key(text: Str) -> List<Text> {
  List.filled_by(text.size, at => "{text.first_bytes(at + 1)}|")
}

fn after_typing(take line: Line, edits: [Text]) -> Text {
  after_edits(line, edits.map(marked => marked[..]))
}

test "twins keep their own readings when the whole line is typed again" {
  line = confirmed_line("hanota hanota", ["fire", "cook"])
  expect after_typing(line, key_by_key("hanota hanota")) == "fire cook"
  expect after_typing(line, key_by_key("omi hanota ko hanota")) == ". fire . cook"
}

test "one of two different twins isn't confirmed, since it might be either" {
  line = confirmed_line("hanota hanota", each(["fire", "cook"], ["fire", "."], [".", "cook"]))
  expect after_typing(line, key_by_key("omi hanota")) == ". ."
}

test "one of two twins that were read alike gets their reading" {
  line = confirmed_line("hanota hanota", ["fire", "fire"])
  expect after_typing(line, key_by_key("omi hanota")) == ". fire"
}

test "twins that are both respelled are mended in either order" {
  line = confirmed_line("ko ko", ["stone", "seed"])
  expect after_edits(line, ["kox| ko", "kox kox|", "kox ko|"]) == ". seed"
  expect after_edits(line, ["kox| ko", "kox kox|", "ko| kox"]) == "stone ."
}

test "a twin that's typed later doesn't take the reading of one that's deleted" {
  line = confirmed_line("ko", ["stone"])
  expect after_edits(line, ["ko ko|", "|ko"]) == "."
  expect after_edits(line, ["ko |ko", "k|", "ko|", "ko k|", "ko ko|"]) == ". stone"
}

test "a twin that's typed later stays unconfirmed when it's joined to the one that's deleted" {
  edits = ["ko ko|", "ko ko omi|", "ko|ko omi", "k|ko omi", "|ko omi"]
  expect after_edits(confirmed_line("ko", ["stone"]), edits) == ". ."
}

test "a twin that's pasted in front doesn't take the reading of a word that the paste runs into" {
  expect after_edits(confirmed_line("ko", ["stone"]), ["ko omi|ko", "ko omi |ko"]) == ". . stone"
}

test "a word that stood in the line isn't respelled into the reading of one that's deleted" {
  expect after_edits(confirmed_line("ko kova", ["stone", "."]), ["|kova", "kov|", "ko|"]) == "."
}

test "a word doesn't take the reading of another whose last letters are left against it" {
  line = confirmed_line("ko kova", ["stone", "camp"])
  expect after_edits(line, ["ko|kova", "ko|ova", "ko|va"]) == "."
}

test "a word that's made of the halves of two twins is only confirmed if they were read alike" {
  (second, expected) = each(("stone", "stone"), ("seed", "."))
  expect after_edits(confirmed_line("ko ko", ["stone", second]), ["k|o"]) == expected
}

test "a twin that's typed over gets its own reading, though the other has been deleted" {
  line = confirmed_line("ko omi ko", ["stone", ".", "seed"])
  expect after_edits(line, ["|omi ko", "omi x|", "omi k|", "omi ko|"]) == ". seed"
}

test "a word doesn't keep a reading that it only had on its way to being typed" {
  line = confirmed_line("ko-va ko", ["camp", "stone"])
  expect after_typing(line, ["|"] + key_by_key("ko-va ko")) == "camp stone"
}

test "once the erased words are forgotten, a twin that was waiting takes no other reading" {
  var line = confirmed_line("ko ko omi ko", ["stone", "seed", ".", "egg"]), trail = Trail()
  for marked in ["|omi ko", "ko |omi ko"] { line.type(marked, edit trail) }
  trail.forget_erased()
  line.type("ko omi|", edit trail)
  expect line.meanings() == ". ."
}

test "a word that's pasted twice at once isn't confirmed in either place" {
  expect after_edits(confirmed_line("ko omi", ["stone", "."]), ["|omi", "omi ko ko|"]) == ". . ."
}

test "a line is split into sentences that keep their readings" {
  var line = confirmed_line("Ko hano. “Ban.gu ko!” Ko", ["stone", "fire", ".", ".", "seed"])
  line.translation = "Stones."
  lines = line.split(sentences_in(line.text, Marks {}), 7, Marks {})
  expect lines.map(it => (it.id, it.text, it.meanings(), it.translation)) == [
    (1, "Ko hano.", "stone fire", "Stones."),
    (7, "“Ban.gu ko!”", ". .", ""),
    (8, "Ko", "seed", ""),
  ]
}

test "twins in single quotes keep their own readings in a split" (marks: Marks) {
  line = confirmed_line("‘Ko. Ko’", ["stone", "seed"], marks)
  expect line.split(sentences_in(line.text, marks), 2, marks).map(it => it.meanings())
    == ["stone", "seed"]
}

const keys = ["ko", "Ko", " ", ". ", ".", "!", "\n", "-", "'", "‘", "’", "ʼ", ":", "\u{ad}"]
type Key = Int where 0 <= it < keys.size

test "splitting a line keeps every word's spelling and reading" (presses: List<Key>, marks: Marks) {
  text = presses.map(key => Text(keys[key])).join("")
  numbers = List.filled_by(split_line(text, marks).size, at => "{at}")
  line = confirmed_line(text, numbers.map(number => number[..]), marks)
  pieces = each(sentences_in(text, marks), rows_in(text))
  split = line.split(pieces, 2, marks).flat_map(it => it.words)
  expect split.map(word => (word.spelling, word.confirmed))
    == line.words.map(word => (word.spelling, word.confirmed))
}

test "blank rows make no lines" {
  expect rows_in("\n omi \r\n\npela\n") == ["omi", "pela"]
  expect rows_in("\n") == [""]
}
