// A dictionary's entries as the rows of a spreadsheet.
import csv
import unicode
import ./dictionary { Dictionary, Entry, Kind, Role }
import ./parts { read_form, read_meaning }
import ./tokens { spelling_of }

const headings: List<Text> = ["part", "meaning", "type", "note"]

// `problems` has a sentence for each row that's left out.
pub data WordList { entries: List<Entry> = [], problems: List<Text> = [] }

type BadRow { why: Text }

// A part has no hyphen here, since a spreadsheet would take an ending's for a formula. Excel needs
// the U+FEFF at the start to show letters such as ŋ.
pub fn write(dictionary: Dictionary) -> Text {
  var sheet = csv.Writer.for_people(',')
  sheet.write_row(headings)
  for entry in dictionary.entries() {
    sheet.write_row([entry.form, entry.meaning, entry.role.label(), entry.note])
  }

  "\u{feff}{sheet.take_text()}"
}

// Reads a CSV file, or the rows that a spreadsheet copies, with or without their headings.
pub fn read_rows(text: Str, dictionary: Dictionary) -> WordList {
  // A note's punctuation can mislead the guess, and a spreadsheet copies quotes just as they are.
  ways: List<(csv.Separator, csv.QuoteMode)> = [
    (',', :allow_stray), ('\t', :allow_stray), ('\t', :off),
  ]
  guess = (csv.guess_separator(text), csv.QuoteMode.allow_stray)
  var best = read_as(text, guess.0, guess.1, dictionary)
  for (separator, quotes) in ways.filter(way => way != guess and text.has(way.0)) {
    list = read_as(text, separator, quotes, dictionary)
    if list.entries.size > best.entries.size { best = list }
  }

  best
}

fn read_as(
  text: Str,
  separator: csv.Separator,
  quotes: csv.QuoteMode,
  dictionary: Dictionary,
) -> WordList {
  repaired = csv.repair(text, separator, csv.Leniency { quotes })
  rows = csv.rows(repaired, separator) catch error {
    return WordList { problems: ["The rows can't be read: {error}"] }
  }

  var list = WordList {}
  for at, row in rows {
    cells = List.filled_by(
      headings.size,
      column => csv.unescape_formula(unicode.trim(row.get(column) else "")),
    )
    is_heading = at == 0 and unicode.lower(cells[2]) == headings[2]
    if is_heading and not are_in_order(cells) {
      return WordList { problems: ["The columns have to be in this order: {headings.join(", ")}."] }
    }

    if is_heading or cells.all(cell => cell == "") { continue }
    entry = read_entry(cells, dictionary) catch bad {
      list.problems.push("“{cells[0]}” {bad.why}")
      continue
    }

    list.entries.push(entry)
  }

  list
}

// A heading may have some other name, such as "English", but not another column's.
fn are_in_order(found: [Text]) -> Bool {
  for at, heading in found {
    if headings.find(unicode.lower(heading)) is some(column) and column != at { return false }
  }

  true
}

fn read_entry(cells: [Text], dictionary: Dictionary) -> Entry {
  form = read_form(cells[0]) else fail BadRow { why: "isn't one word." }
  meaning = read_meaning(cells[1]) else fail BadRow { why: "has no meaning." }
  if cells[2] == "" { fail BadRow { why: "has no type." } }
  role = read_role(cells[2], dictionary) else fail BadRow {
    why: "has the type “{cells[2]}”, which isn't a kind of word or a group's name.",
  }

  // A stem may end in a hyphen, as word lists often write a verb's. So a hyphen can't tell a stem
  // from a prefix, if the type could be either's.
  (written, job) = (spelling_of(cells[0]), role.job())
  if job == :stem and written.ends_with("-") and names_prefix_group(cells[2], dictionary) {
    fail BadRow {
      why: "could be a prefix or a stem. Add “prefix” to the type for a prefix, or drop the hyphen for a stem.",
    }
  }

  if job != :ending and written.starts_with("-") {
    fail BadRow { why: "is written as an ending, but its type is a {job.label}'s." }
  }

  if job == :ending and written.ends_with("-") {
    fail BadRow { why: "is written as a prefix, but its type is an ending's." }
  }

  Entry { form, meaning, role, note: cells[3] }
}

fn read_role(cell: Str, dictionary: Dictionary) -> Role? {
  name = unicode.lower(cell)
  if kind_named(name) is some(kind) { return :stem(kind) }

  // The type that's exported comes first, since another group may be called "Person prefix".
  at = dictionary.groups.find_where(group => unicode.equals_no_case(group.role().label(), name))
  dictionary.groups[try (at else dictionary.find_group(name))].role()
}

fn names_prefix_group(cell: Str, dictionary: Dictionary) -> Bool {
  dictionary.find_group(cell) is some(at) and dictionary.groups[at].side == :prefix
}

table kind_named(name: Str) -> Kind? {
  "noun" or "n"                             => :noun
  "pronoun" or "pro"                        => :pronoun
  "describing word" or "adjective" or "adj" => :describing
  "verb" or "v"                             => :verb
  "other word" or "other"                   => :other
  else                                      => none
}
