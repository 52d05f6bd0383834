// Finds every way that a dictionary can build a word.
import ./dictionary { Dictionary, Group, Kind }
import ./parts { Form, Part, Reading, adds_up_to, after_part }

// The dictionary allows a stem that it lists, followed by endings in their groups' order. Every
// part has to have a meaning that the dictionary gives it.
pub spec fn is_allowed(reading: [Part], dictionary: Dictionary) -> Bool {
  claim if result {
    every part in reading { part.meaning is not none }
  }

  stem = reading.first() else return false
  senses = dictionary.stems.get(stem.form) else return false
  any sense in senses {
    stem.job == :stem
      and stem.meaning == sense.meaning
      and can_follow(reading[1..], sense.kind, dictionary.groups)
  }
}

// Each group in turn is either passed over, or gives the next ending.
spec fn can_follow(endings: [Part], kind: Kind, groups: [Group]) -> Bool {
  claim if result {
    every part in endings { part.meaning is not none }
  }

  next = endings.first() else return true
  group = groups.first() else return false
  is_from_group = group.goes_on.has(kind) and any ending in group.endings {
    next == Part { form: ending.form, meaning: ending.meaning, job: :ending }
  }

  can_follow(endings, kind, groups[1..])
    or (is_from_group and can_follow(endings[1..], group.makes else kind, groups[1..]))
}

// Whether the dictionary builds the word in this way, and in no other.
pub spec fn is_only_reading(reading: Reading, word: Str, dictionary: Dictionary) -> Bool {
  every other: Reading {
    (adds_up_to(other, word) and is_allowed(other, dictionary)) == (other == reading)
  }
}

spec fn are_distinct(readings: [Reading]) -> Bool {
  every later in 0..readings.size {
    every earlier in 0..later { readings[earlier] != readings[later] }
  }
}

// Each reading is listed once, and those with longer stems come first.
pub fn readings_of(word: Str, dictionary: Dictionary) -> List<Reading> {
  claim every reading: Reading {
    result.has(reading) == (adds_up_to(reading, word) and is_allowed(reading, dictionary))
  }

  claim are_distinct(result)
  claim every at in 1..result.size { result[at - 1][0].form.size >= result[at][0].form.size }

  var found = List<Reading>()
  for size in reverse 1..=word.size {
    invariant every reading: Reading {
      found.has(reading)
        == (adds_up_to(reading, word)
          and is_allowed(reading, dictionary)
          and reading[0].form.size > size)
    }

    found += readings_with_stem(word, size, dictionary)
  }

  found
}

// The readings whose stem is the word's first `size` bytes.
fn readings_with_stem(word: Str, size: Int, dictionary: Dictionary) -> List<Reading> {
  claim every reading: Reading {
    result.has(reading)
      == (adds_up_to(reading, word)
        and is_allowed(reading, dictionary)
        and reading[0].form.size == size)
  }

  claim are_distinct(result)

  form = Form.of(word.slice(0, size) else return []) else return []
  senses = dictionary.stems.get(form) else return []
  rest = after_part(word, form) else return []

  var found = List<Reading>()
  for at, sense in senses {
    invariant every reading: Reading {
      found.has(reading) == any earlier in senses[..at] {
        reading.first() == Part { form, meaning: earlier.meaning, job: :stem }
          and adds_up_to(reading[1..], rest)
          and can_follow(reading[1..], earlier.kind, dictionary.groups)
      }
    }

    stem = Part { form, meaning: sense.meaning, job: :stem }
    add_each(edit found, stem, endings_of(rest, sense.kind, dictionary.groups))
  }

  found
}

// Every run of endings that spells `rest`, and can follow a word of this kind.
pub fn endings_of(rest: Str, kind: Kind, groups: [Group]) -> List<List<Part>> {
  claim every run: List<Part> {
    result.has(run) == (adds_up_to(run, rest) and can_follow(run, kind, groups))
  }

  if rest.is_empty() { return [[]] }
  group = groups.first() else return []
  var found = endings_of(rest, kind, groups[1..])
  if not group.goes_on.has(kind) { return found }

  for ending in group.endings {
    later = after_part(rest, ending.form) else continue
    first = Part { form: ending.form, meaning: ending.meaning, job: :ending }
    add_each(edit found, first, endings_of(later, group.makes else kind, groups[1..]))
  }

  found
}

// Puts `first` in front of each run, and adds those that haven't been found yet.
fn add_each(edit found: List<List<Part>>, first: Part, runs: [List<Part>]) {
  claim every run: List<Part> {
    found.has(run) == (old found.has(run) or (run.first() == first and runs.has(run[1..])))
  }

  claim if are_distinct(old found) { are_distinct(found) }

  for run in runs {
    longer = [first] + run
    if not found.has(longer) { found.push(longer) }
  }
}
