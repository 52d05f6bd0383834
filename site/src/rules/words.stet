// The words of a story, and the readings that people have confirmed for them.
import json { Json }
import ./parts { Form, Reading, spells }

// `typed` has the word's capitals and punctuation. A confirmed reading is a copy of its parts and
// meanings, and doesn't refer to the dictionary, so no change there can reach it.
pub type Word {
  pub typed: Text,
  pub readonly spelling: Form,
  pub readonly confirmed: Reading? = none,
}
  claim if @confirmed is some(reading) { spells(reading, @spelling) }

pub Word is Json

pub fn Word.new(spelling: Form) -> Word { Word { typed: spelling, spelling } }

// Returns false, and does nothing, if this is a reading of some other word.
pub fn Word.confirm(edit self, reading: Reading) -> ignorable Bool {
  claim result == spells(reading, @spelling)
  claim self == if result { Word { ..old self, confirmed: reading } } else { old self }

  if not spells(reading, @spelling) { return false }
  @confirmed = reading
  true
}

pub fn Word.unconfirm(edit self) { @confirmed = none }

pub spec fn times_confirmed(reading: Reading, words: [Word]) -> Int {
  words.count(word => word.confirmed == reading)
}

// A word for each spelling, which comes out of `spare` if one there is spelled that way. It works
// from the end, since what's typed in front of a word pushes that word along.
pub fn take_back(spellings: [Form], edit spare: List<Word>) -> List<Word> {
  claim result.size == spellings.size
  claim every at, word in result { word.spelling == spellings[at] }
  claim every reading: Reading {
    times_confirmed(reading, result) + times_confirmed(reading, spare)
      == times_confirmed(reading, old spare)
  }

  var words = spellings.map(spelling => Word(spelling))
  for at in reverse 0..words.size {
    if spare.find_last_where(word => word.spelling == spellings[at]) is some(found) {
      words[at] = spare.remove(found)
    }
  }

  words
}
