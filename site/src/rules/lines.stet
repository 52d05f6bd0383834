// One line of a story: a sentence in the language, and its free translation.
import json { Json }
import ./dictionary { Dictionary }
import ./edits { Edit }
import ./marks { Marks }
import ./parts { Form, Reading, form_of }
import ./readings { is_only_reading, readings_of }
import ./tokens { Token, split_line }
import ./trails { Trail, carry_over, carry_over_unseen }
import ./upgrades { LineV1 }
import ./words { Word }

pub data Line { key id: Int, text: Text = "", words: List<Word> = [], translation: Text = "" }

pub Line is Json {
  version = 2
  fn upgrade(take old: LineV1) -> Line { old.upgraded() }
}

// None of its words is confirmed.
pub fn Line.new(id: Int, text: Str, marks: Marks, translation: Str = "") -> Line {
  Line { id, text, words: words_in(text, marks), translation }
}

// `caret` is where the edit ended, in bytes of the new text. `typed` is what it put in, if known.
pub fn Line.retype(
  edit self,
  text: Str,
  caret: Int,
  marks: Marks,
  edit trail: Trail,
  typed: Str = "",
) {
  claim trail.leads_to(@words)
  claim @text == text and @translation == old @translation

  // The readings come from this line's own words, and are all kept unless a spelling has changed.
  claim trail.originals == old trail.originals or trail.originals == old @words
  claim if @words.map(word => word.spelling) == old @words.map(word => word.spelling) {
    every at, word in old @words { @words[at].confirmed == word.confirmed }
  }

  change = Edit(@text, text, caret, typed, marks)
  @words = as_typed(carry_over(@words, change, edit trail), split_line(text, marks))
  @text = text
}

// Brings the words into line with a text that was changed outside the page.
pub fn Line.follow_text(edit self, marks: Marks) {
  @words = as_typed(carry_over_unseen(@words, @text, marks), split_line(@text, marks))
}

// The words of this text, none of them confirmed.
pub fn words_in(text: Str, marks: Marks) -> List<Word> {
  claim every word in result { word.confirmed is none }

  found = split_line(text, marks)
  as_typed(found.map(token => Word(form_of(token))), found)
}

fn as_typed(take line_words: List<Word>, found: [Token]) -> List<Word> {
  claim result.size == old line_words.size
  claim every at, word in old line_words {
    result[at].spelling == word.spelling and result[at].confirmed == word.confirmed
  }

  for at, token in found { line_words[at].typed = token.text().trim() }
  line_words
}

// Makes a line of each piece of this line's text. The first keeps this line's id, and the others'
// count up from `next_id`. The one at `translated` keeps its translation.
pub fn Line.split(
  self,
  pieces: [Text],
  next_id: Int,
  marks: Marks,
  translated: Int = 0,
) -> List<Line> {
  claim result.size == pieces.size
  claim every at, line in result {
    line.text == pieces[at] and line.words.size == split_line(pieces[at], marks).size
  }

  claim every at, line in result {
    line.translation == if at == translated { @translation } else { "" }
  }

  // Counting through all the pieces, each word has the reading of the one that was in its place.
  claim @gives_readings_to(result.flat_map(line => line.words))

  var lines = List<Line>(), done = 0
  for at, text in pieces {
    invariant done == lines.flat_map(line => line.words).size

    found = split_line(text, marks)
    kept = List.filled_by(found.size, next => @word_or_new(done + next, form_of(found[next])))
    lines.push(Line {
      id: if at == 0 { @id } else { next_id + at - 1 },
      text,
      words: as_typed(kept, found),
      translation: if at == translated { @translation } else { "" },
    })

    done += found.size
  }

  lines
}

// A reading never goes to a word that's spelled differently, whatever the pieces are.
fn Line.word_or_new(self, at: Int, spelling: Form) -> Word {
  if @words.get(at) is some(word) and word.spelling == spelling { word } else { Word(spelling) }
}

spec fn Line.gives_readings_to(self, split: [Word]) -> Bool {
  every at, word in split {
    is_same = at < @words.size and @words[at].spelling == word.spelling
    word.confirmed == if is_same { @words[at].confirmed } else { none }
  }
}

// Confirms the words that can only be read one way, and leaves every choice to a person.
pub fn Line.confirm_only_readings(edit self, dictionary: Dictionary) {
  claim @words.size == old @words.size
  claim every at, word in old @words {
    if word.confirmed is not none { @words[at] == word }
  }

  // Any other word is confirmed just if it has one reading, and then gets that one.
  claim every at, word in old @words {
    if word.confirmed is none {
      every reading: Reading {
        (@words[at].confirmed == reading) == is_only_reading(reading, word.spelling, dictionary)
      }
    }
  }

  claim every at, word in old @words { @words[at].spelling == word.spelling }

  for edit word in @words {
    if word.confirmed is none and readings_of(word.spelling, dictionary) is [only] {
      word.confirm(only)
    }
  }
}
