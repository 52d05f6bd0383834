// A story as plain text, whose columns line up in a fixed-width font.
import unicode { display_width, pad_end }
import ./glossed_story { GlossedLine }
import ./glosses { Gloss }
import ./handouts { Handout, unchosen_symbol }
import ./parts { Part }

const row_width = 72
const indent = "    "

// A part over its meaning, with both padded to `width`. The column starts a new row unless there's
// `room` left, which for a word's first part is enough for all of it.
data Column { form: Text, meaning: Text, width: Size, room: Size }

pub fn write(handout: Handout, shows_parts: Bool) -> Text {
  var blocks: List<Text> = [([handout.title] + handout.details).join("\n")]
  for line in handout.lines { blocks.push(line_block(line, shows_parts)) }

  if shows_parts and not handout.key.is_empty() {
    blocks.push(handout.key.map(((short, long)) => "{short} = {long}").join("\n"))
  }

  blocks.join("\n\n") + "\n"
}

fn line_block(line: GlossedLine, shows_parts: Bool) -> Text {
  var rows: List<Text> = [pad_end("{line.number} ", indent.size) + line.text.trim()]
  if shows_parts {
    for columns in wrap(line.words.flat_map(columns_of), row_width) {
      rows.push(indent + columns.map(column => column.form).join("").trim_end())
      rows.push(indent + columns.map(column => column.meaning).join("").trim_end())
    }
  }

  if not line.translation.is_blank() { rows.push("{indent}‘{line.translation.trim()}’") }
  rows.join("\n")
}

fn columns_of(word: Gloss) -> List<Column> {
  // Each part has a column of its own, with its own meaning in it.
  claim result.size == word.parts.size
  claim every at, part in word.parts { result[at].shows(part) }

  var columns = List<Column>()
  for at, part in word.parts {
    invariant columns.size == at and every done in 0..at { columns[done].shows(word.parts[done]) }

    is_last = at == word.parts.size - 1
    symbol = if is_last and word.status == :to_choose { unchosen_symbol } else { "" }
    (form, meaning) = (part.job.with_sign(part.form), "{part.job.with_sign(part.label())}{symbol}")
    width = max(display_width(form), display_width(meaning)) + if is_last { 2 } else { 0 }
    columns.push(Column {
      form: pad_end(form, width),
      meaning: pad_end(meaning, width),
      width,
      room: width,
    })
  }

  columns[0].room = columns.sum(column => column.width)
  columns
}

spec fn Column.shows(self, part: Part) -> Bool {
  (before, after) = (part.job.before, part.job.after)
  @form.starts_with("{before}{part.form}{after}")
    and @meaning.starts_with("{before}{part.label()}{after}")
}

fn wrap(columns: [Column], width: Int) -> List<List<Column>> {
  // Rows only break between columns, and none is dropped, repeated or moved.
  claim result.flat_map(row => row) == columns

  var rows = List<List<Column>>(), row = List<Column>(), used = 0
  for at, column in columns {
    invariant rows.flat_map(done => done) + row == columns[..at]

    if not row.is_empty() and used + column.room > width {
      rows.push(replace(edit row, []))
      used = 0
    }

    row.push(column)
    used += column.width
  }

  if not row.is_empty() { rows.push(row) }
  rows
}
