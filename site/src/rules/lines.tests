import ./editing { rows_in, sentences_in }
import ./helpers { confirmed_line, meanings_in }

test "a line is split into sentences that keep their readings" {
  var line = confirmed_line("Ko hano. “Ban.gu ko!” Ko", ["stone", "fire", ".", ".", "seed"])
  line.translation = "Stones."
  lines = line.split(sentences_in(line.text, Marks {}), 7, Marks {})
  expect lines.map(it => (it.id, it.text, meanings_in(it), it.translation)) == [
    (1, "Ko hano.", "stone fire", "Stones."),
    (7, "“Ban.gu ko!”", ". .", ""),
    (8, "Ko", "seed", ""),
  ]
}

test "twins in single quotes keep their own readings in a split" (marks: Marks) {
  line = confirmed_line("‘Ko. Ko’", ["stone", "seed"], marks)
  expect line.split(sentences_in(line.text, marks), 2, marks).map(it => meanings_in(it))
    == ["stone", "seed"]
}

const keys = ["ko", "Ko", " ", ". ", ".", "!", "\n", "-", "'", "‘", "’", "ʼ", ":", "\u{ad}"]
type Key = Int where 0 <= it < keys.size

test "splitting a line keeps every word's spelling and reading" (presses: List<Key>, marks: Marks) {
  text = presses.map(key => Text(keys[key])).join("")
  numbers = List.filled_by(split_line(text, marks).size, at => "{at}")
  line = confirmed_line(text, numbers.map(number => number[..]), marks)
  pieces = each(sentences_in(text, marks), rows_in(text))
  split = line.split(pieces, 2, marks).flat_map(it => it.words)
  expect split.map(word => (word.spelling, word.confirmed))
    == line.words.map(word => (word.spelling, word.confirmed))
}
