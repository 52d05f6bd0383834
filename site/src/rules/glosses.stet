// Decides what goes beneath each word. The editor, the printout and the plain text all show this.
import ./dictionary { Dictionary }
import ./parts { Part, Reading, adds_up_to }
import ./readings { is_allowed, is_only_reading, readings_of }
import ./tallies { Tally }
import ./words { Word }

pub table Status | label: Str    | needs_a_person: Bool {
  confirmed      | "confirmed"   | false
  one_reading    | "one reading" | false
  to_choose      | "to choose"   | true
  unknown        | "unknown"     | true
}

// No other file can make or change one, so whatever is drawn has come from `gloss`.
pub type Gloss {
  pub readonly typed: Text,
  pub readonly parts: Reading,
  pub readonly status: Status,
  // How many readings the dictionary has for the word.
  pub readonly choices: Int,
  // The reading was confirmed, and isn't one of the dictionary's.
  pub readonly differs: Bool,
}

pub fn gloss(word: Word, dictionary: Dictionary, tally: Tally) -> Gloss {
  claim adds_up_to(result.parts, word.spelling)

  // A confirmed reading is shown as it was confirmed, whatever the dictionary says now.
  claim if word.confirmed is some(reading) { result.parts == reading }

  // Nothing is guessed. Any other word only gets meanings if the dictionary builds all of it.
  spec can_be_built = any reading: Reading {
    adds_up_to(reading, word.spelling) and is_allowed(reading, dictionary)
  }

  claim if word.confirmed is none and can_be_built { is_allowed(result.parts, dictionary) }
  claim if word.confirmed is none and not can_be_built {
    result.parts == [Part { form: word.spelling, meaning: none, job: :stem }]
      and result.status == :unknown
  }

  // Of those that it builds, the one that's shown is the one that people usually confirm.
  claim if word.confirmed is none and can_be_built {
    tally.is_usual(result.parts, word.spelling, readings_of(word.spelling, dictionary))
  }

  // However often it has been confirmed elsewhere, a person still has to choose it here.
  claim if word.confirmed is none and can_be_built {
    result.status == :to_choose or is_only_reading(result.parts, word.spelling, dictionary)
  }

  // The page never passes off its own pick as settled.
  claim if result.status == :confirmed { word.confirmed is not none }
  claim if result.status == :one_reading {
    every other: Reading {
      if adds_up_to(other, word.spelling) and is_allowed(other, dictionary) {
        other == result.parts
      }
    }
  }

  // Nor does it ask for a choice where there's none.
  claim if word.confirmed is none and is_only_reading(result.parts, word.spelling, dictionary) {
    result.status == :one_reading
  }

  // A word is only called unknown if it has a gap, and a gap is never hidden.
  claim (result.status == :unknown) == any part in result.parts { part.meaning is none }
  claim if word.confirmed is not none { result.status is :confirmed | :unknown }
  claim result.differs == (result.status == :confirmed and not is_allowed(result.parts, dictionary))

  found = readings_of(word.spelling, dictionary)
  shown = word.confirmed
    else tally.usual(word.spelling, found)
    else [Part { form: word.spelling, meaning: none, job: :stem }]
  has_gap = shown.any(part => part.meaning is none)
  Gloss {
    typed: word.typed,
    parts: shown,
    status: status_of(has_gap, word.confirmed is not none, found.size),
    choices: found.size,
    differs: not has_gap and not found.has(shown),
  }
}

table status_of(has_gap: Bool, is_confirmed: Bool, choices: Int) -> Status {
  true  | _     | _ => :unknown
  false | true  | _ => :confirmed
  false | false | 1 => :one_reading
  false | false | _ => :to_choose
}
