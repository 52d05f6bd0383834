// A reading that a person is putting together by hand, with any parts that it adds to the
// dictionary.
import ./dictionary { Dictionary, Entry, Role }
import ./parts { Form, Job, Part, Reading, read_meaning }
import ./readings { readings_of }
import ./splits { cut_at, cuts_between, forms_of, letters_of }
import ./words { Word }

// `meaning` is as it's typed. `role` is where the part goes in the dictionary, if it's new.
pub data Piece { form: Form, job: Job, meaning: Text = "", role: Role? = none }

pub data Draft { spelling: Form, pieces: List<Piece> = [] }

// Starts from the word's confirmed reading, or else from the hyphens that were typed in it.
pub fn Draft.new(word: Word, dictionary: Dictionary) -> Draft {
  var draft = Draft { spelling: word.spelling }
  if word.confirmed is some(reading) {
    draft.pieces =
      reading.map(part => Piece { form: part.form, job: part.job, meaning: part.meaning else "" })
  } else {
    hyphens = letters_of(word.spelling).filter(letter => letter.text.starts_with("-"))
    draft.split_into(cut_at(word.spelling, hyphens.map(letter => letter.start)), dictionary)
  }

  draft
}

pub fn Draft.cuts(self) -> List<Int> { cuts_between(forms_of(@reading()), @spelling) }

pub fn Draft.toggle_cut(edit self, start: Int, dictionary: Dictionary) {
  cuts = @cuts()
  toggled = if cuts.has(start) { cuts.filter(cut => cut != start) } else { cuts + [start] }
  @split_into(cut_at(@spelling, toggled), dictionary)
}

// A piece that's still there keeps what was typed for it.
pub fn Draft.split_into(edit self, forms: [Form], dictionary: Dictionary) {
  // Nothing is guessed. Each piece is new, or was at this very place in the word.
  spec old_forms = old @pieces.map(piece => piece.form)
  claim @pieces.size == forms.size
  claim every at, piece in @pieces {
    piece.form == forms[at]
      and (piece == new_piece(forms[at], job_at(at), dictionary) or any was, before in old @pieces {
        piece == before and bytes_in(old_forms[..was]) == bytes_in(forms[..at])
      })
  }

  @pieces = List.filled_by(forms.size, at => {
    @piece_at(bytes_in(forms[..at]), forms[at]) else new_piece(forms[at], job_at(at), dictionary)
  })
}

fn Draft.piece_at(self, start: Int, form: Form) -> Piece? {
  forms = @pieces.map(piece => piece.form)
  for at, piece in @pieces {
    if piece.form == form and bytes_in(forms[..at]) == start { return piece }
  }

  none
}

// Hyphens aren't counted, since a cut takes one away.
fn bytes_in(forms: [Form]) -> Int { forms.sum(form => form.bytes.count(byte => byte != '-')) }

fn job_at(at: Int) -> Job {
  if at == 0 { :stem } else { :ending }
}

// A meaning is only filled in if it's the one meaning that the dictionary has for the form.
fn new_piece(form: Form, job: Job, dictionary: Dictionary) -> Piece {
  claim result.form == form
  claim result.meaning == ""
    or dictionary.look_up(form, job).map(entry => Text(entry.meaning)) == [result.meaning]

  [entry] = dictionary.look_up(form, job) else return Piece { form, job }
  Piece { form, job, meaning: entry.meaning }
}

// A piece with no meaning stays unknown.
fn Piece.part(self) -> Part {
  Part { form: @form, meaning: read_meaning(@meaning), job: @job }
}

pub fn Draft.reading(self) -> Reading {
  claim result.size == @pieces.size
  claim every at, piece in @pieces {
    result[at].form == piece.form and if piece.meaning == "" { result[at].meaning is none }
  }

  @pieces.map(piece => piece.part())
}

// Whether this piece has a meaning that the dictionary doesn't give it.
pub fn Piece.is_new(self, dictionary: Dictionary) -> Bool {
  part = @part()
  part.meaning is not none and dictionary.entries_for(part).is_empty()
}

// The entries to add for the new pieces. It's none until each of them has been given a role.
pub fn Draft.additions(self, dictionary: Dictionary) -> List<Entry>? {
  var entries = List<Entry>()
  for piece in @pieces {
    if not piece.is_new(dictionary) { continue }
    entries.push(Entry {
      form: piece.form,
      meaning: try piece.part().meaning,
      role: try piece.role,
    })
  }

  entries
}

// Whether the dictionary couldn't build this reading, even once it had all of the parts.
pub fn Draft.is_out_of_order(self, dictionary: Dictionary) -> Bool {
  reading = @reading()
  if reading.any(part => part.meaning is none) { return false }
  var extended = copy dictionary
  extended.add_missing(@additions(dictionary) else return false)
  not readings_of(@spelling, extended).has(reading)
}
