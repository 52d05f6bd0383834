// Where a word can be cut, and which cuts would leave only one part that the dictionary lacks.
import unicode
import ./dictionary { Dictionary, Kind, Sense }
import ./parts { Form, Job, Part }
import ./readings { endings_of, readings_of }

// A letter with its accents, and the byte where it starts. A hyphen goes with the letter after it.
pub data Letter { key start: Int, text: Text }

pub fn letters_of(word: Str) -> List<Letter> {
  var letters = List<Letter>(), start = 0
  for grapheme in unicode.graphemes(word) {
    if edit letters.last() is some(last) and last.text == "-" {
      last.text += grapheme
    } else {
      letters.push(Letter { start, text: grapheme })
    }

    start += grapheme.size
  }

  letters
}

// The parts of a word that's cut before each letter that starts at one of these bytes.
pub fn cut_at(word: Str, cuts: [Int]) -> List<Form> {
  var pieces: List<Text> = [""]
  for letter in letters_of(word) {
    if cuts.has(letter.start) {
      pieces.push(Text(letter.text.trim_prefix("-")))
    } else {
      pieces[pieces.size - 1] += letter.text
    }
  }

  pieces.filter_map(piece => Form.of(piece))
}

// The cuts that give these parts, which have to spell the word.
pub fn cuts_between(forms: [Form], word: Str) -> List<Int> {
  var cuts = List<Int>(), end = 0
  for form in forms {
    if end > 0 { cuts.push(end) }
    if word.get(end) == '-' { end += 1 }
    end += form.size
  }

  cuts
}

// A part of a word that's being cut, before it has a meaning.
pub data Segment { form: Form, job: Job }

// Gives each form its job, by where it is from the one at `stem`.
pub fn segments_around(forms: [Form], stem: Int, has_copy: Bool = false) -> List<Segment> {
  claim result.size == forms.size
  claim every at, segment in result {
    segment.form == forms[at]
      and (segment.job == :prefix) == (at < stem)
      and (segment.job == :stem) == (at == stem)
      and if segment.job == :stem_copy { at == stem + 1 and forms[at] == forms[stem] }
  }

  List.filled_by(forms.size, at => Segment {
    form: forms[at],
    job: match at - stem {
      _ if at < stem => :prefix
      0 => :stem
      1 if has_copy and forms[at] == forms[stem] => :stem_copy
      else => :ending
    },
  })
}

// A way to cut a word in which only the part at `gap` is new. It has no meanings, since it's only
// a hint for a person.
pub data Split { segments: List<Segment>, gap: Int }

// Those that leave the least unexplained come first. No group counts as required here, since the
// missing part may be the one that it needs.
pub fn likely_splits(word: Str, take dictionary: Dictionary) -> List<Split> {
  for edit group in dictionary.groups { group.is_required = false }
  edges = letters_of(word).map(letter => letter.start) + [word.size]
  candidates = missing_stems(word, edges, dictionary)
    + missing_endings(word, edges, dictionary)
    + missing_prefixes(word, edges, dictionary)

  var found = List<Split>()
  for split in candidates {
    if split.segments.size > 1 and not found.has(split) { found.push(split) }
  }

  found.sorted_by(split => (split.segments[split.gap].form.char_count(), split.segments.size))
}

// Reads the word as if any of its letters could be a stem, of any kind.
fn missing_stems(word: Str, edges: [Int], dictionary: Dictionary) -> List<Split> {
  // The prefixes can't reach further than each group's longest, with a hyphen after it.
  reach = dictionary.groups
    .filter(group => group.side == :prefix)
    .sum(group => group.affixes.map(prefix => prefix.form.size + 1).max() else 0)

  var trial = Dictionary { groups: dictionary.groups, doubling: dictionary.doubling }
  senses = Kind.all.map(kind => Sense { meaning: "any", kind })
  for at, start in edges {
    if start > reach { break }
    for end in edges[at + 1..] { trial.stems[between(word, start, end)] = copy senses }
  }

  readings_of(word, trial).map(reading => Split {
    segments: segments_of(reading),
    gap: reading.count(part => part.job == :prefix),
  })
}

// The missing ending may change the word's kind, so the prefixes and the endings after it may be
// for any kind of word.
fn missing_endings(word: Str, edges: [Int], take dictionary: Dictionary) -> List<Split> {
  for edit group in dictionary.groups {
    if group.side == :prefix { group.goes_on = Kind.all }
  }

  tails = edges.map(edge => {
    rest = between(word, edge, word.size)
    Kind.all.flat_map(kind => endings_of(rest, kind, Kind.all, dictionary.groups))
  })

  var found = List<Split>()
  for at, start in edges {
    for head in readings_of(between(word, 0, start), dictionary) {
      for later in at + 1..edges.size {
        gap = Form.of(between(word, start, edges[later])) else continue
        found += tails[later].map(tail => split_around(head, gap, :ending, tail))
      }
    }
  }

  found
}

// The word has to have a reading once the missing prefix is taken out.
fn missing_prefixes(word: Str, edges: [Int], dictionary: Dictionary) -> List<Split> {
  var found = List<Split>()
  if dictionary.roles(:prefix).is_empty() { return found }
  for at, end in edges {
    rest = between(word, end, word.size)
    tails = readings_of(rest, dictionary)
    if tails.is_empty() { continue }
    for start in edges[..at] {
      gap = Form.of(between(word, start, end)) else continue
      for whole in readings_of("{between(word, 0, start)}{rest}", dictionary) {
        for cut in 0..whole.size {
          if tails.has(whole[cut..]) {
            found.push(split_around(whole[..cut], gap, :prefix, whole[cut..]))
          }
        }
      }
    }
  }

  found
}

fn split_around(head: [Part], form: Form, job: Job, tail: [Part]) -> Split {
  Split {
    segments: segments_of(head) + [Segment { form, job }] + segments_of(tail),
    gap: head.size,
  }
}

fn segments_of(parts: [Part]) -> List<Segment> {
  parts.map(part => Segment { form: part.form, job: part.job })
}

fn between(word: Str, start: Int, end: Int) -> Str {
  (word.slice(start, end) else panic("a cut is between two letters")).trim_prefix("-")
}
