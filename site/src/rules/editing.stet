// What typing in a line does to it, and how a line is split into several.
import unicode
import ./lines { Line }
import ./marks { Marks }
import ./respelling { catch_up }
import ./stories { Story }
import ./tokens { split_line }
import ./trails { Trail }

// What a line's field holds after a key or a paste. `caret` is in bytes, and `typed` is what was
// put in, if that's known.
pub data Input { text: Text, caret: Int, typed: Text = "" }

pub fn type_in(edit line: Line, input: Input, marks: Marks, edit trail: Trail) {
  if catch_up(edit line, marks) is some(begun) { trail = begun }
  line.retype(input.text, input.caret, marks, edit trail, input.typed)
}

// The lines that one line is to become. The one at `translated` gets its translation, and the last
// gets the caret, with `after_caret` following it.
pub data Pieces { texts: List<Text>, translated: Int = 0, after_caret: Text = "" }

pub fn Pieces.before_caret(self) -> Str { @texts.last()?.strip_suffix(@after_caret) else "" }

// The rows of a line that had the `earlier` text, until line breaks were put in it.
pub fn Pieces.of_rows(input: Input, earlier: Str) -> Pieces {
  (texts, rest) = (rows_in(input.text), input.text.last_bytes(input.text.size - input.caret))

  // Rows that go in front of a sentence push it down, and its translation goes with it.
  is_pushed = not earlier.is_blank() and rest.trim() == earlier.trim()
  Pieces {
    texts,
    translated: if is_pushed { texts.size - 1 } else { 0 },
    after_caret: rest.trim_end(),
  }
}

// Returns the id of the last of the new lines.
pub fn split(edit story: Story, id: Int, pieces: Pieces, marks: Marks) -> Int {
  if edit story.line(id) is some(line) { catch_up(edit line, marks) }
  story.split_line(id, pieces.texts, marks, pieces.translated)
}

// The pieces between a text's line breaks. There's always at least one.
pub fn rows_in(text: Str) -> List<Text> {
  rows = text.lines().map(row => Text(unicode.trim(row))).filter(row => not row.is_empty())
  if rows.is_empty() { [""] } else { rows }
}

pub fn sentences_in(text: Str, marks: Marks) -> List<Text> {
  var one_to_a_row = ""
  for token in split_line(text, marks) {
    one_to_a_row += token.text()
    if token.after.chars.any(c => c is '.' | '!' | '?') { one_to_a_row += "\n" }
  }

  rows_in(one_to_a_row)
}
