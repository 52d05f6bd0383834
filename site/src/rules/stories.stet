// A story, and the changes that a writer makes to it.
import json { Json }
import ./lines { Line }
import ./marks { Marks }
import ./parts { Part, Reading, spells }
import ./words { Word }

pub data Story is Json {
  title: Text = "",
  teller: Text = "",
  // Where and when it was told, and who may read it.
  notes: Text = "",
  lines: List<Line> = [Line { id: 1 }],
}

// Where a word is: its line's id, and its position in that line.
pub data Place { line: Int, word: Int }

pub fn Story.name(self) -> Str {
  if @title.is_blank() { "Untitled story" } else { @title }
}

pub fn Story.find_line(self, id: Int) -> Int? { @lines.find_where(line => line.id == id) }

pub fn Story.line(self, id: Int) -> edit Line? { @lines.first_where(line => line.id == id) }

pub fn Story.word(self, place: Place) -> edit Word? {
  (try @line(place.line)).words.get(place.word)
}

pub fn Story.words(self) -> List<Word> { @lines.flat_map(line => line.words) }

fn Story.next_id(self) -> Int { (@lines.map(line => line.id).max() else 0) + 1 }

// Returns the new line's id.
pub fn Story.insert_line(edit self, at: Int) -> Int {
  claim @lines == (old @lines)[..at] + [Line { id: result }] + (old @lines)[at..]
  claim every line in old @lines { line.id != result }

  id = @next_id()
  @lines.insert(at, Line { id })
  id
}

// A story always has a line to type in.
pub fn Story.remove_line(edit self, id: Int) {
  claim every line in old @lines { @lines.has(line) == (line.id != id) }

  if @lines.size == 1 { _ = @insert_line(1) }
  @lines.retain(line => line.id != id)
}

// Makes a line of each piece of this line's text, and returns the id of the last.
pub fn Story.split_line(
  edit self,
  id: Int,
  pieces: [Text],
  marks: Marks,
  translated: Int = 0,
) -> Int {
  claim every line in old @lines {
    if line.id != id { @lines.has(line) }
  }

  at = @find_line(id) else return id
  split = @lines[at].split(pieces, @next_id(), marks, translated)
  @lines = @lines[..at] + split + @lines[at + 1..]
  split.last()?.id else id
}

// Confirms this reading for one word, and changes no other.
pub fn Story.confirm(edit self, place: Place, reading: Reading) {
  claim if (old self).word(place) is some(word) and spells(reading, word.spelling) {
    @word(place)?.confirmed == reading
  }

  claim @lines.size == old @lines.size
  claim every row, line in old @lines {
    @lines[row].words.size == line.words.size and every at, word in line.words {
      if line.id != place.line or at != place.word { @lines[row].words[at] == word }
    }
  }

  if edit @word(place) is some(word) { word.confirm(reading) }
}

// Confirms this reading wherever its word hasn't been confirmed yet.
pub fn Story.confirm_everywhere(edit self, spelling: Str, reading: Reading) {
  claim @lines.size == old @lines.size
  claim every row, line in old @lines {
    @lines[row].words.size == line.words.size and every at, word in line.words {
      if word.confirmed is not none or word.spelling != spelling { @lines[row].words[at] == word }
    }
  }

  claim every row, line in old @lines {
    every at, word in line.words {
      if word.confirmed is none and word.spelling == spelling and spells(reading, spelling) {
        @lines[row].words[at].confirmed == reading
      }
    }
  }

  for edit line in @lines { confirm_open_words(edit line.words, spelling, reading) }
}

fn confirm_open_words(edit line_words: List<Word>, spelling: Str, reading: Reading) {
  claim line_words.size == old line_words.size
  claim every at, word in old line_words {
    if word.confirmed is not none or word.spelling != spelling { line_words[at] == word }
  }

  claim every at, word in old line_words {
    if word.confirmed is none and word.spelling == spelling and spells(reading, spelling) {
      line_words[at].confirmed == reading
    }
  }

  for edit word in line_words {
    if word.confirmed is none and word.spelling == spelling { word.confirm(reading) }
  }
}

// How often each part is in a confirmed reading.
pub fn confirmed_uses(stories: [Story]) -> Map<Part, Int> {
  var uses = Map<Part, Int>()
  for word in stories.flat_map(story => story.words()) {
    for part in word.confirmed else [] { uses.get_or_insert(part, 0) += 1 }
  }

  uses
}
