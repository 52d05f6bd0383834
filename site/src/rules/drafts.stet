// A reading that a person is putting together by hand, with any parts that it adds to the
// dictionary.
import ./dictionary { Dictionary, Entry, Role }
import ./parts { Form, Job, Meaning, Part, Reading, read_meaning }
import ./readings { readings_of }
import ./splits { Segment, cut_at, cuts_between, letters_of, segments_around }
import ./words { Word }

// `meaning` is as it's typed. `role` is where the part goes in the dictionary, if it's new.
pub data Piece { form: Form, job: Job, meaning: Text = "", role: Role? = none }

pub data Draft { spelling: Form, pieces: List<Piece> = [] }

// Starts from the word's confirmed reading, or else from the hyphens that were typed in it.
pub fn Draft.new(word: Word, dictionary: Dictionary) -> Draft {
  var draft = Draft { spelling: word.spelling }
  if word.confirmed is some(reading) {
    draft.pieces =
      reading.map(part => Piece { form: part.form, job: part.job, meaning: part.meaning else "" })
  } else {
    hyphens = letters_of(word.spelling).filter(letter => letter.text.starts_with("-"))
    forms = cut_at(word.spelling, hyphens.map(letter => letter.start))
    draft.split_into(segments_around(forms, 0), dictionary)
  }

  draft
}

fn Draft.forms(self) -> List<Form> { @pieces.map(piece => piece.form) }

pub fn Draft.cuts(self) -> List<Int> { cuts_between(@forms(), @spelling) }

// Where the stem is among the pieces. That's the first, until a person chooses another.
fn Draft.stem(self) -> Int { @pieces.find_where(piece => piece.job == :stem) else 0 }

fn Draft.has_copy(self) -> Bool { @pieces.any(piece => piece.job == :stem_copy) }

// The stem stays with its first letter, and a copy stays one while both are whole.
pub fn Draft.toggle_cut(edit self, start: Int, dictionary: Dictionary) {
  cuts = @cuts()
  toggled = if cuts.has(start) { cuts.filter(cut => cut != start) } else { cuts + [start] }
  forms = cut_at(@spelling, toggled)
  stem_start = if @stem() == 0 { 0 } else { cuts[@stem() - 1] }
  stem = cuts_between(forms, @spelling).count(cut => cut <= stem_start)
  has_copy = @has_copy() and forms.get(stem) == @pieces[@stem()].form
  @split_into(segments_around(forms, stem, has_copy), dictionary)
}

pub fn Draft.choose_stem(edit self, at: Int, dictionary: Dictionary) {
  @split_into(segments_around(@forms(), at, @has_copy() and at == @stem()), dictionary)
}

// Whether this piece repeats the stem, right after it.
pub fn Draft.can_be_copy(self, at: Int) -> Bool {
  at == @stem() + 1 and @pieces[at].form == @pieces[@stem()].form
}

pub fn Draft.set_has_copy(edit self, has_copy: Bool, dictionary: Dictionary) {
  @split_into(segments_around(@forms(), @stem(), has_copy), dictionary)
}

// A piece that's still there, with the same job, keeps what was typed for it.
pub fn Draft.split_into(edit self, segments: [Segment], dictionary: Dictionary) {
  // Nothing is guessed. Each piece is new, or had this job at this very place in the word.
  spec old_forms = old @pieces.map(piece => piece.form)
  spec new_forms = segments.map(segment => segment.form)
  claim @pieces.size == segments.size
  claim every at, piece in @pieces {
    piece.form == segments[at].form
      and piece.job == segments[at].job
      and (piece == new_piece(segments[at], @pieces[..at].last(), dictionary)
        or any was, before in old @pieces {
          piece == before and bytes_in(old_forms[..was]) == bytes_in(new_forms[..at])
        })
  }

  forms = segments.map(segment => segment.form)
  var pieces = List<Piece>()
  for at, segment in segments {
    piece =
      @piece_at(bytes_in(forms[..at]), segment) else new_piece(segment, pieces.last(), dictionary)
    pieces.push(piece)
  }

  @pieces = pieces
}

fn Draft.piece_at(self, start: Int, wanted: Segment) -> Piece? {
  forms = @forms()
  for at, piece in @pieces {
    if piece.form == wanted.form and piece.job == wanted.job and bytes_in(forms[..at]) == start {
      return piece
    }
  }

  none
}

// Hyphens aren't counted, since a cut takes one away.
fn bytes_in(forms: [Form]) -> Int { forms.sum(form => form.bytes.count(byte => byte != '-')) }

// A meaning is only filled in if it's the one meaning that the dictionary has for the form in this
// job. A copy's goes by its stem, which is the `previous` piece.
fn new_piece(segment: Segment, previous: Piece?, dictionary: Dictionary) -> Piece {
  claim result.form == segment.form and result.job == segment.job and result.role is none
  claim result.meaning == ""
    or if segment.job == :stem_copy {
      previous is some(stem) and result.meaning == stem.meaning_of_copy(dictionary)
    } else {
      dictionary.look_up(segment.form, segment.job).map(entry => Text(entry.meaning))
        == [result.meaning]
    }

  Segment { form, job } = segment
  if job == :stem_copy and previous is some(stem) {
    return Piece { form, job, meaning: stem.meaning_of_copy(dictionary) }
  }

  [entry] = dictionary.look_up(form, job) else return Piece { form, job }
  Piece { form, job, meaning: entry.meaning }
}

// What doubling this stem means. It's blank until the stem's kind leaves just one answer.
fn Piece.meaning_of_copy(self, dictionary: Dictionary) -> Text {
  var roles = dictionary.entries_for(@part()).map(entry => entry.role)
  if @is_new(dictionary) and @role is some(chosen) { roles.push(chosen) }

  var meanings = List<Meaning>()
  for role in roles {
    :stem(kind) = role else continue
    meaning = dictionary.doubling.get(kind) else continue
    if not meanings.has(meaning) { meanings.push(meaning) }
  }

  if meanings is [only] { only } else { "" }
}

// Takes what a person has typed or chosen for a piece. Explaining the stem may change its kind, so
// its copy is looked up again, unless that has been given some other meaning.
pub fn Draft.explain(edit self, at: Int, meaning: Str, role: Role?, dictionary: Dictionary) {
  looked_up = @pieces[at].meaning_of_copy(dictionary)
  @pieces[at].meaning = meaning
  @pieces[at].role = role
  if @pieces.get(at + 1) is some(next) and next.job == :stem_copy and next.meaning == looked_up {
    @pieces[at + 1].meaning = @pieces[at].meaning_of_copy(dictionary)
  }
}

// A piece with no meaning stays unknown.
fn Piece.part(self) -> Part {
  Part { form: @form, meaning: read_meaning(@meaning), job: @job }
}

pub fn Draft.reading(self) -> Reading {
  claim result.size == @pieces.size
  claim every at, piece in @pieces {
    result[at].form == piece.form
      and result[at].job == piece.job
      and if piece.meaning == "" { result[at].meaning is none }
  }

  @pieces.map(piece => piece.part())
}

// Whether this piece has a meaning that the dictionary doesn't give it. A copy needs no entry.
pub fn Piece.is_new(self, dictionary: Dictionary) -> Bool {
  part = @part()
  @job != :stem_copy and part.meaning is not none and dictionary.entries_for(part).is_empty()
}

// The entries to add for the new pieces. It's none until each of them has been given a role.
pub fn Draft.additions(self, dictionary: Dictionary) -> List<Entry>? {
  var entries = List<Entry>()
  for piece in @pieces {
    if not piece.is_new(dictionary) { continue }
    entries.push(Entry {
      form: piece.form,
      meaning: try piece.part().meaning,
      role: try piece.role,
    })
  }

  entries
}

// Whether the dictionary couldn't build this reading, even once it had all of the parts.
pub fn Draft.is_out_of_order(self, dictionary: Dictionary) -> Bool {
  reading = @reading()
  if reading.any(part => part.meaning is none) { return false }
  var extended = copy dictionary
  extended.add_missing(@additions(dictionary) else return false)
  not readings_of(@spelling, extended).has(reading)
}
