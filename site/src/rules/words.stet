// The words of a story, and the readings that people have confirmed for them.
import json { Json }
import ./parts { Form, Reading, spells }
import ./upgrades { WordBeforeJobs }

// `typed` has the word's capitals and punctuation. A confirmed reading is a copy of its parts and
// meanings, and doesn't refer to the dictionary, so no change there can reach it.
pub type Word {
  pub typed: Text,
  pub readonly spelling: Form,
  pub readonly confirmed: Reading? = none,
}
  claim if @confirmed is some(reading) { spells(reading, @spelling) }

pub Word is Json {
  version = 2
  fn upgrade(take old: WordBeforeJobs) -> Word { old.upgraded() }
}

pub fn Word.new(spelling: Form) -> Word { Word { typed: spelling, spelling } }

// Returns false, and does nothing, if this is a reading of some other word.
pub fn Word.confirm(edit self, reading: Reading) -> ignorable Bool {
  claim result == spells(reading, @spelling)
  claim self == if result { Word { ..old self, confirmed: reading } } else { old self }

  if not spells(reading, @spelling) { return false }
  @confirmed = reading
  true
}

pub fn Word.unconfirm(edit self) { @confirmed = none }
