// Finds every way that a dictionary can build a word.
import unicode
import ./dictionary { Affix, Dictionary, Group, Kind }
import ./parts { Form, Job, Part, Reading, adds_up_to, after_part }

// The dictionary allows prefixes, a stem that it lists, perhaps a copy of that, and then endings.
// Every part has to have a meaning that the dictionary gives it. `outcome` is the kind of word that
// results after all the endings.
pub spec fn is_allowed(reading: [Part], dictionary: Dictionary) -> Bool {
  claim if result {
    every part in reading { part.meaning is not none }
  }

  // No part borrows a meaning from another job, and none is on the wrong side of the one stem.
  claim if result {
    every part in reading { is_listed(part, dictionary.groups, dictionary) }
  }

  claim if result { is_well_formed(reading) }

  any outcome: Kind { can_begin(reading, outcome, dictionary.groups, dictionary) }
}

// Each group of prefixes in turn gives the next part, or is passed over if the word doesn't need
// it.
spec fn can_begin(parts: [Part], outcome: Kind, groups: [Group], dictionary: Dictionary) -> Bool {
  claim if result {
    every part in parts { part.meaning is not none }
  }

  claim if result {
    every part in parts { is_listed(part, groups, dictionary) }
  }

  claim if result { is_well_formed(parts) }

  next = parts.first() else return false
  group = groups.first() else return starts_with_stem(parts, outcome, dictionary)
  goes_on = group.side == :prefix and group.goes_on.has(outcome)
  (not (goes_on and group.is_required) and can_begin(parts, outcome, groups[1..], dictionary))
    or (goes_on
      and is_among(next, group.affixes, :prefix)
      and can_begin(parts[1..], outcome, groups[1..], dictionary))
}

spec fn starts_with_stem(parts: [Part], outcome: Kind, dictionary: Dictionary) -> Bool {
  stem = parts.first() else return false
  senses = dictionary.stems.get(stem.form) else return false
  stem.job == :stem and any sense in senses {
    stem.meaning == sense.meaning
      and can_follow_stem(parts[1..], stem.form, sense.kind, outcome, dictionary)
  }
}

// The stem may come once more before the endings, if doubling has a meaning for its own kind.
spec fn can_follow_stem(
  parts: [Part],
  stem: Form,
  kind: Kind,
  outcome: Kind,
  dictionary: Dictionary,
) -> Bool {
  can_follow(parts, kind, outcome, dictionary.groups)
    or (dictionary.doubling.get(kind) is some(meaning)
      and parts.first() == Part { form: stem, meaning, job: :stem_copy }
      and can_follow(parts[1..], kind, outcome, dictionary.groups))
}

// The same goes for each group of endings, by the word's kind at that point.
spec fn can_follow(endings: [Part], kind: Kind, outcome: Kind, groups: [Group]) -> Bool {
  claim if result {
    every part in endings {
      part.meaning is not none and part.job == :ending and is_in_a_group(part, groups)
    }
  }

  group = groups.first() else return endings.is_empty() and kind == outcome
  goes_on = group.side == :ending and group.goes_on.has(kind)
  (not (goes_on and group.is_required) and can_follow(endings, kind, outcome, groups[1..]))
    or (goes_on
      and endings.first() is some(next)
      and is_among(next, group.affixes, :ending)
      and can_follow(endings[1..], group.makes else kind, outcome, groups[1..]))
}

spec fn is_among(part: Part, affixes: [Affix], job: Job) -> Bool {
  any affix in affixes {
    part == Part { form: affix.form, meaning: affix.meaning, job }
  }
}

// Whether the dictionary gives the part this meaning in this job, with its prefixes from `groups`.
spec fn is_listed(part: Part, groups: [Group], dictionary: Dictionary) -> Bool {
  match part.job {
    :prefix => is_in_a_group(part, groups)
    :stem => dictionary.stems.get(part.form) is some(senses)
      and any sense in senses { part.meaning == sense.meaning }
    :stem_copy => any kind: Kind { part.meaning == dictionary.doubling.get(kind) }
    :ending => is_in_a_group(part, dictionary.groups)
  }
}

spec fn is_in_a_group(part: Part, groups: [Group]) -> Bool {
  any group in groups { is_among(part, group.affixes, group.side.job) }
}

// Any prefixes, then one stem, then at most one whole copy of it, and then any endings.
spec fn is_well_formed(parts: [Part]) -> Bool {
  parts.size > 0
    and parts[0].job is :prefix | :stem
    and parts[parts.size - 1].job != :prefix
    and every at in 1..parts.size {
      (previous, part) = (parts[at - 1], parts[at])
      match part.job {
        :prefix | :stem => previous.job == :prefix
        :stem_copy => previous.job == :stem and previous.form == part.form
        :ending => previous.job != :prefix
      }
    }
}

// Whether the dictionary builds the word in this way, and in no other.
pub spec fn is_only_reading(reading: Reading, word: Str, dictionary: Dictionary) -> Bool {
  every other: Reading {
    (adds_up_to(other, word) and is_allowed(other, dictionary)) == (other == reading)
  }
}

spec fn are_distinct(readings: [Reading]) -> Bool {
  every later in 0..readings.size {
    every earlier in 0..later { readings[earlier] != readings[later] }
  }
}

// Each reading is listed once. Those whose stems have more letters come first, and then those whose
// stems start earlier.
pub fn readings_of(word: Str, dictionary: Dictionary) -> List<Reading> {
  claim every reading: Reading {
    result.has(reading) == (adds_up_to(reading, word) and is_allowed(reading, dictionary))
  }

  claim are_distinct(result)
  claim every at in 1..result.size {
    (first, second) = (result[at - 1], result[at])
    count_letters(first, :stem) > count_letters(second, :stem)
      or (count_letters(first, :stem) == count_letters(second, :stem)
        and count_letters(first, :prefix) <= count_letters(second, :prefix))
  }

  var found = with_prefixes(word, Kind.all, dictionary.groups, dictionary)
  found.sort_by(reading => (-count_letters(reading, :stem), count_letters(reading, :prefix)))
  found
}

// How many letters are in the parts that have this job. An accent or a hyphen isn't one.
fn count_letters(reading: [Part], job: Job) -> Int {
  reading.sum(part => {
    if part.job != job { return 0 }
    unicode.grapheme_count(part.form) - part.form.bytes.count(byte => byte == '-')
  })
}

// The readings that take their prefixes from `groups`, and end up as one of the `outcomes`.
fn with_prefixes(
  word: Str,
  outcomes: [Kind],
  groups: [Group],
  dictionary: Dictionary,
) -> List<Reading> {
  claim every reading: Reading {
    result.has(reading)
      == (adds_up_to(reading, word)
        and any outcome in outcomes { can_begin(reading, outcome, groups, dictionary) })
  }

  claim are_distinct(result)

  group = groups.first() else return without_prefixes(word, outcomes, dictionary)
  if group.side != :prefix {
    return with_prefixes(word, outcomes, groups[1..], dictionary)
  }

  excused = outcomes.filter(kind => not group.is_required or not group.goes_on.has(kind))
  fitting = outcomes.filter(kind => group.goes_on.has(kind))
  var found = with_prefixes(word, excused, groups[1..], dictionary)
  spec passed_over = found
  for at, prefix in group.affixes {
    invariant every reading: Reading {
      found.has(reading)
        == (passed_over.has(reading)
          or (reading.first() is some(next)
            and is_among(next, group.affixes[..at], :prefix)
            and adds_up_to(reading, word)
            and any outcome in fitting {
              can_begin(reading[1..], outcome, groups[1..], dictionary)
            }))
    }

    rest = after_part(word, prefix.form) else continue
    first = Part { form: prefix.form, meaning: prefix.meaning, job: :prefix }
    add_each(edit found, first, with_prefixes(rest, fitting, groups[1..], dictionary))
  }

  found
}

fn without_prefixes(word: Str, outcomes: [Kind], dictionary: Dictionary) -> List<Reading> {
  claim every reading: Reading {
    result.has(reading)
      == (adds_up_to(reading, word)
        and any outcome in outcomes { starts_with_stem(reading, outcome, dictionary) })
  }

  claim are_distinct(result)

  var found = List<Reading>()
  for size in reverse 1..=word.size {
    invariant every reading: Reading {
      found.has(reading)
        == (adds_up_to(reading, word)
          and any outcome in outcomes { starts_with_stem(reading, outcome, dictionary) }
          and reading[0].form.size > size)
    }

    found += readings_with_stem(word, size, outcomes, dictionary)
  }

  found
}

// The readings whose stem is the word's first `size` bytes.
fn readings_with_stem(
  word: Str,
  size: Int,
  outcomes: [Kind],
  dictionary: Dictionary,
) -> List<Reading> {
  claim every reading: Reading {
    result.has(reading)
      == (adds_up_to(reading, word)
        and any outcome in outcomes { starts_with_stem(reading, outcome, dictionary) }
        and reading[0].form.size == size)
  }

  claim are_distinct(result)

  form = Form.of(word.slice(0, size) else return []) else return []
  senses = dictionary.stems.get(form) else return []
  rest = after_part(word, form) else return []

  var found = List<Reading>()
  for at, sense in senses {
    invariant every reading: Reading {
      found.has(reading) == any earlier in senses[..at] {
        reading.first() == Part { form, meaning: earlier.meaning, job: :stem }
          and adds_up_to(reading[1..], rest)
          and any outcome in outcomes {
            can_follow_stem(reading[1..], form, earlier.kind, outcome, dictionary)
          }
      }
    }

    stem = Part { form, meaning: sense.meaning, job: :stem }
    add_each(edit found, stem, after_stem(rest, form, sense.kind, outcomes, dictionary))
  }

  found
}

// Every way that `rest` can follow this stem, with or without a copy of it.
fn after_stem(
  rest: Str,
  stem: Form,
  kind: Kind,
  outcomes: [Kind],
  dictionary: Dictionary,
) -> List<List<Part>> {
  claim every run: List<Part> {
    result.has(run)
      == (adds_up_to(run, rest)
        and any outcome in outcomes { can_follow_stem(run, stem, kind, outcome, dictionary) })
  }

  var found = endings_of(rest, kind, outcomes, dictionary.groups)
  meaning = dictionary.doubling.get(kind) else return found
  later = after_part(rest, stem) else return found
  repeated = Part { form: stem, meaning, job: :stem_copy }
  add_each(edit found, repeated, endings_of(later, kind, outcomes, dictionary.groups))
  found
}

// Every run of endings that spells `rest`, can follow a word of this kind, and leaves it as one of
// the `outcomes`.
pub fn endings_of(rest: Str, kind: Kind, outcomes: [Kind], groups: [Group]) -> List<List<Part>> {
  claim every run: List<Part> {
    result.has(run)
      == (adds_up_to(run, rest)
        and any outcome in outcomes { can_follow(run, kind, outcome, groups) })
  }

  group = groups.first() else return if rest.is_empty() and outcomes.has(kind) { [[]] } else { [] }
  goes_on = group.side == :ending and group.goes_on.has(kind)
  var found = List<List<Part>>()
  if not goes_on or not group.is_required { found = endings_of(rest, kind, outcomes, groups[1..]) }
  if not goes_on or rest.is_empty() { return found }

  spec passed_over = found
  for at, ending in group.affixes {
    invariant every run: List<Part> {
      found.has(run)
        == (passed_over.has(run)
          or (run.first() is some(next)
            and is_among(next, group.affixes[..at], :ending)
            and adds_up_to(run, rest)
            and any outcome in outcomes {
              can_follow(run[1..], group.makes else kind, outcome, groups[1..])
            }))
    }

    later = after_part(rest, ending.form) else continue
    first = Part { form: ending.form, meaning: ending.meaning, job: :ending }
    add_each(edit found, first, endings_of(later, group.makes else kind, outcomes, groups[1..]))
  }

  found
}

// Puts `first` in front of each run, and adds those that haven't been found yet.
fn add_each(edit found: List<List<Part>>, first: Part, runs: [List<Part>]) {
  claim every run: List<Part> {
    found.has(run) == (old found.has(run) or (run.first() == first and runs.has(run[1..])))
  }

  claim if are_distinct(old found) { are_distinct(found) }

  for run in runs {
    longer = [first] + run
    if not found.has(longer) { found.push(longer) }
  }
}
