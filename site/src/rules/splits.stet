// Where a word can be cut, and which cuts would leave only one part that the dictionary lacks.
import unicode
import ./dictionary { Dictionary, Kind }
import ./parts { Form, Job, Reading }
import ./readings { endings_of, readings_of }

// A letter with its accents, and the byte where it starts. A hyphen goes with the letter after it.
pub data Letter { key start: Int, text: Text }

pub fn letters_of(word: Str) -> List<Letter> {
  var letters = List<Letter>(), start = 0
  for grapheme in unicode.graphemes(word) {
    if edit letters.last() is some(last) and last.text == "-" {
      last.text += grapheme
    } else {
      letters.push(Letter { start, text: grapheme })
    }

    start += grapheme.size
  }

  letters
}

// The parts of a word that's cut before each letter that starts at one of these bytes.
pub fn cut_at(word: Str, cuts: [Int]) -> List<Form> {
  var pieces: List<Text> = [""]
  for letter in letters_of(word) {
    if cuts.has(letter.start) {
      pieces.push(Text(letter.text.trim_prefix("-")))
    } else {
      pieces[pieces.size - 1] += letter.text
    }
  }

  pieces.filter_map(piece => Form.of(piece))
}

// The cuts that give these parts, which have to spell the word.
pub fn cuts_between(forms: [Form], word: Str) -> List<Int> {
  var cuts = List<Int>(), end = 0
  for form in forms {
    if end > 0 { cuts.push(end) }
    if word.get(end) == '-' { end += 1 }
    end += form.size
  }

  cuts
}

// A part of a word that's being cut, before it has a meaning.
pub data Segment { form: Form, job: Job }

// Gives each form its job, by where it is from the one at `stem`.
pub fn segments_around(forms: [Form], stem: Int, has_copy: Bool = false) -> List<Segment> {
  claim result.size == forms.size
  claim every at, segment in result {
    segment.form == forms[at]
      and (segment.job == :prefix) == (at < stem)
      and (segment.job == :stem) == (at == stem)
      and if segment.job == :stem_copy { at == stem + 1 and forms[at] == forms[stem] }
  }

  List.filled_by(forms.size, at => Segment {
    form: forms[at],
    job: match at - stem {
      _ if at < stem => :prefix
      0 => :stem
      1 if has_copy and forms[at] == forms[stem] => :stem_copy
      else => :ending
    },
  })
}

// A way to cut a word in which only the part at `gap` is new. It has no meanings, since it's only
// a hint for a person.
pub data Split { forms: List<Form>, gap: Int }

// Those that leave the least unexplained come first.
pub fn likely_splits(word: Str, dictionary: Dictionary) -> List<Split> {
  edges = letters_of(word).map(letter => letter.start) + [word.size]
  tails = edges.map(edge => endings_from(word, edge, dictionary))

  var found = List<Split>()
  for at, start in edges {
    for head in heads_up_to(word, start, dictionary) {
      for later in at + 1..edges.size {
        for tail in tails[later] {
          gap = Form.of(between(word, start, edges[later])) else continue
          split = Split { forms: head + [gap] + tail, gap: head.size }
          if split.forms.size > 1 and not found.has(split) { found.push(split) }
        }
      }
    }
  }

  found.sorted_by(split => (split.forms[split.gap].char_count(), split.forms.size))
}

fn between(word: Str, start: Int, end: Int) -> Str {
  (word.slice(start, end) else panic("a cut is between two letters")).trim_prefix("-")
}

fn heads_up_to(word: Str, end: Int, dictionary: Dictionary) -> List<List<Form>> {
  if end == 0 { [[]] } else { readings_of(between(word, 0, end), dictionary).map(forms_of) }
}

// What the missing part does is unknown, so the endings after it may be for any kind of word.
fn endings_from(word: Str, start: Int, dictionary: Dictionary) -> List<List<Form>> {
  rest = between(word, start, word.size)
  Kind.all.flat_map(kind => endings_of(rest, kind, Kind.all, dictionary.groups).map(forms_of))
}

pub fn forms_of(reading: Reading) -> List<Form> { reading.map(part => part.form) }
