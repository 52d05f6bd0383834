// What one key or paste did to a line: which of its bytes were replaced, and so which of its words.
import ./marks { Marks }
import ./parts { Form, form_of }
import ./tokens { Positions, split_line }
import ./words { Word }

pub data Located { spelling: Form, positions: Positions }

pub fn locate_words(text: Str, marks: Marks) -> List<Located> {
  split_line(text, marks)
    .map(token => Located { spelling: form_of(token), positions: token.positions() })
}

// The bytes from `start` to `old_end` were replaced by those from `start` to `new_end`.
pub data Edit {
  start: Int,
  old_end: Int,
  new_end: Int,
  caret: Int,
  // Where the old line's words were. It's empty if that line's text isn't known.
  old_words: List<Positions>,
  new_words: List<Located>,
}

// The edit ended at `caret`. `typed` is what it put in, if that's known, since a key that's typed
// over a selection may be the very letter that the selection began with.
pub fn Edit.new(before: Str, after: Str, caret: Int, typed: Str, marks: Marks) -> Edit {
  var old_end = before.size, new_end = after.size, start = 0
  while old_end > 0 and new_end > caret and before[old_end - 1] == after[new_end - 1] {
    (old_end, new_end) = (old_end - 1, new_end - 1)
  }

  typed_from = if after.bytes[..new_end].ends_with(typed) { new_end - typed.size } else { new_end }
  while start < min(old_end, typed_from) and before[start] == after[start] { start += 1 }
  Edit {
    start,
    old_end,
    new_end,
    caret,
    old_words: split_line(before, marks).map(token => token.positions()),
    new_words: locate_words(after, marks),
  }
}

pub fn Edit.spellings(self) -> List<Form> { @new_words.map(word => word.spelling) }

// Where this byte is after the edit. It's none if it was erased.
pub fn Edit.follow(self, position: Int) -> Int? {
  if position < @start { return position }
  if position < @old_end { none } else { position - @old_end + @new_end }
}

// It's none if any of them was erased.
pub fn Edit.follow_all(self, positions: Positions) -> Positions? {
  followed = positions.filter_map(position => @follow(position))
  if followed.size == positions.size { followed } else { none }
}

// Whether it only put something in, and did so beyond all these bytes.
pub fn Edit.adds_after(self, positions: Positions) -> Bool {
  @start == @old_end and positions.all(position => position < @start)
}

// How many of the new line's words begin at the caret or beyond it.
pub fn Edit.count_after_caret(self) -> Int {
  @new_words.count(word => word.positions.all(position => position >= @caret))
}

// How many of the new line's words come before the first that reaches past the edit.
pub fn Edit.count_in_front(self) -> Int {
  claim 0 <= result <= @new_words.size
  claim every at in 0..result { not @reaches_past(at) }
  claim result == @new_words.size or @reaches_past(result)

  var count = 0
  while count < @new_words.size and not @reaches_past(count) { count += 1 }
  count
}

// Whether the word at this place has a letter after the edit, in either line.
fn Edit.reaches_past(self, at: Int) -> Bool {
  @new_words[at].positions.any(position => position >= @new_end)
    or (@old_words.get(at) is some(was) and was.any(position => position >= @old_end))
}

// The words from `first` to `old_stop` were replaced by those from `first` to `new_stop`.
pub data Touched { first: Int, old_stop: Int, new_stop: Int }

// `before` has the old line's words. Those at each end are left out for as long as they're spelled
// the same and on their own side of the edit, which tells us which of two identical words went.
// It's none if only capitals, spaces or punctuation changed.
pub fn Edit.touched_words(self, before: [Word]) -> Touched? {
  spellings = @spellings()
  if before.map(word => word.spelling) == spellings { return none }

  kept_at_end = count_same_at_end(before, spellings, @count_after_caret())
  (old_stop, new_stop) = (before.size - kept_at_end, spellings.size - kept_at_end)
  first = min(count_same_at_start(before[..old_stop], spellings[..new_stop]), @count_in_front())
  Touched { first, old_stop, new_stop }
}

fn count_same_at_start(words: [Word], spellings: [Form]) -> Int {
  claim 0 <= result <= min(words.size, spellings.size)
  claim every at in 0..result { words[at].spelling == spellings[at] }
  claim result == min(words.size, spellings.size) or words[result].spelling != spellings[result]

  var count = 0
  while count < min(words.size, spellings.size) and words[count].spelling == spellings[count] {
    count += 1
  }

  count
}

fn count_same_at_end(words: [Word], spellings: [Form], most: Int) -> Int {
  claim 0 <= result <= min(words.size, spellings.size) and result <= max(0, most)
  claim result >= min(most, min(words.size, spellings.size))
    or words[words.size - 1 - result].spelling != spellings[spellings.size - 1 - result]
  claim every at in words.size - result..words.size {
    words[at].spelling == spellings[at + spellings.size - words.size]
  }

  var count = 0
  while count < min(most, min(words.size, spellings.size)) {
    if words[words.size - 1 - count].spelling != spellings[spellings.size - 1 - count] { break }
    count += 1
  }

  count
}
