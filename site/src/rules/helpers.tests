// What the rules' tests share.
import ./dictionary { Entry, Role }
import ./lines { Line }
import ./marks { Marks }
import ./parts { Form, Meaning, Part }

pub fn entry(form: Form, meaning: Meaning, role: Role) -> Entry { Entry { form, meaning, role } }

// As in I-walk~KEEP.ON-PAST.
pub fn glossed(reading: [Part]) -> Text {
  reading.map(part => part.job.with_sign(part.label())).join("")
}

// A line in which each word is confirmed as a single part with the meaning that's given, or left
// unconfirmed if that's ".".
pub fn confirmed_line(text: Str, meanings: [Str], marks: Marks = Marks {}) -> Line {
  var line = Line(1, text, marks)
  for at, meaning in meanings {
    part = Part { form: line.words[at].spelling, meaning: Meaning.of(meaning), job: :stem }
    if meaning != "." { line.words[at].confirm([part]) }
  }

  line
}

// The meanings that such a line has now, written in the same way.
pub fn meanings_in(line: Line) -> Text {
  line.words
    .map(word => Text(if word.confirmed is some(parts) { parts[0].label() } else { "." }))
    .join(" ")
}
