// The words of a story, and the readings that people have confirmed for them.
import json { Json }
import ./parts { Form, Reading, spells }

// `typed` has the word's capitals and punctuation. A confirmed reading is a copy of its parts and
// meanings, and doesn't refer to the dictionary, so no change there can reach it.
pub type Word {
  pub typed: Text,
  pub readonly spelling: Form,
  pub readonly confirmed: Reading? = none,
}
  claim if @confirmed is some(reading) { spells(reading, @spelling) }

pub Word is Json

pub fn Word.new(spelling: Form) -> Word { Word { typed: spelling, spelling } }

// Returns false, and does nothing, if this is a reading of some other word.
pub fn Word.confirm(edit self, reading: Reading) -> ignorable Bool {
  claim result == spells(reading, @spelling)
  claim self == if result { Word { ..old self, confirmed: reading } } else { old self }

  if not spells(reading, @spelling) { return false }
  @confirmed = reading
  true
}

pub fn Word.unconfirm(edit self) { @confirmed = none }

pub spec fn times_confirmed(reading: Reading, words: [Word]) -> Int {
  words.count(word => word.confirmed == reading)
}

// The words of a line that has been edited, and now has these spellings. The last `after_caret` of
// them lie beyond the caret, which tells us which of two identical words was the one to go.
//
// A confirmed word that has gone is set aside, and is taken back if its spelling returns. So it
// survives a slip of the finger, or being cut and pasted.
pub fn carry_over(
  before: [Word],
  spellings: [Form],
  after_caret: Int,
  edit set_aside: List<Word>,
) -> List<Word> {
  claim result.size == spellings.size
  claim every at, word in result { word.spelling == spellings[at] }

  // No reading is lost, changed or made up, and no second word gets a copy of one.
  claim every reading: Reading {
    times_confirmed(reading, result) + times_confirmed(reading, set_aside)
      == times_confirmed(reading, before) + times_confirmed(reading, old set_aside)
  }

  // An edit that only changes capitals, spaces or punctuation leaves every word as it was.
  claim if before.map(word => word.spelling) == spellings { result == before }

  back = count_same_at_end(before, spellings, after_caret)
  (old_end, new_end) = (before.size - back, spellings.size - back)
  front = count_same_at_start(before[..old_end], spellings[..new_end])

  set_aside.extend(before[front..old_end])
  middle = take_back(spellings[front..new_end], edit set_aside)
  set_aside.retain(word => word.confirmed is not none)
  before[..front] + middle + before[old_end..]
}

fn count_same_at_start(words: [Word], spellings: [Form]) -> Int {
  claim 0 <= result <= min(words.size, spellings.size)
  claim every at in 0..result { words[at].spelling == spellings[at] }
  claim result == min(words.size, spellings.size) or words[result].spelling != spellings[result]

  var count = 0
  while count < min(words.size, spellings.size) and words[count].spelling == spellings[count] {
    count += 1
  }

  count
}

fn count_same_at_end(words: [Word], spellings: [Form], most: Int) -> Int {
  claim 0 <= result <= min(words.size, spellings.size)
  claim every at in words.size - result..words.size {
    words[at].spelling == spellings[at + spellings.size - words.size]
  }

  var count = 0
  while count < min(most, min(words.size, spellings.size)) {
    if words[words.size - 1 - count].spelling != spellings[spellings.size - 1 - count] { break }
    count += 1
  }

  count
}

// A word for each spelling, which comes out of `spare` if one there is spelled that way. It works
// from the end, since what's typed in front of a word pushes that word along.
pub fn take_back(spellings: [Form], edit spare: List<Word>) -> List<Word> {
  claim result.size == spellings.size
  claim every at, word in result { word.spelling == spellings[at] }
  claim every reading: Reading {
    times_confirmed(reading, result) + times_confirmed(reading, spare)
      == times_confirmed(reading, old spare)
  }

  var words = spellings.map(spelling => Word(spelling))
  for at in reverse 0..words.size {
    if spare.find_last_where(word => word.spelling == spellings[at]) is some(found) {
      words[at] = spare.remove(found)
    }
  }

  words
}
