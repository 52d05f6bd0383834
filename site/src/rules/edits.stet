// What one key or paste did to the letters of a line.
import ./marks { Marks }
import ./tokens { Positions, split_line }

// The bytes from `start` to `old_end` were replaced by those from `start` to `new_end`.
pub data Edit {
  start: Int,
  old_end: Int,
  new_end: Int,
  old_words: List<Positions>,
  new_words: List<Positions>,
}

// The edit ended at `caret`. `typed` is what it put in, if that's known, since a key that's typed
// over a selection may be the very letter that the selection began with.
pub fn Edit.new(before: Str, after: Str, caret: Int, typed: Str, marks: Marks) -> Edit {
  var old_end = before.size, new_end = after.size, start = 0
  while old_end > 0 and new_end > caret and before[old_end - 1] == after[new_end - 1] {
    (old_end, new_end) = (old_end - 1, new_end - 1)
  }

  typed_from = if after.bytes[..new_end].ends_with(typed) { new_end - typed.size } else { new_end }
  while start < min(old_end, typed_from) and before[start] == after[start] { start += 1 }
  (old_words, new_words) = (word_positions(before, marks), word_positions(after, marks))
  Edit { start, old_end, new_end, old_words, new_words }
}

pub fn word_positions(text: Str, marks: Marks) -> List<Positions> {
  split_line(text, marks).map(token => token.positions())
}

// Where this byte is after the edit. It's none if it was erased.
pub fn Edit.follow(self, position: Int) -> Int? {
  if position < @start { return position }
  if position < @old_end { none } else { position - @old_end + @new_end }
}

// It's none if any of them was erased.
pub fn Edit.follow_all(self, letters: Positions) -> Positions? {
  followed = letters.filter_map(position => @follow(position))
  if followed.size == letters.size { followed } else { none }
}

// How many words come before the first that has a letter after the edit, in either line.
pub fn Edit.count_in_front(self) -> Int {
  old_count = @old_words.find_where(letters => letters.any(position => position >= @old_end))
  new_count = @new_words.find_where(letters => letters.any(position => position >= @new_end))
  min(old_count else @new_words.size, new_count else @new_words.size)
}
