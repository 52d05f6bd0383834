import ./dictionary { Group, Side }
import ./northern { northern }
import ./sample

test "a dictionary's entries read back from its spreadsheet" {
  var dictionary = sample.sovemi()
  dictionary.add(Entry { form: "'ni", meaning: "=1SG", role: :ending("Last"), note: "a, \"b\"; c" })
  expect read_rows(write(dictionary), dictionary) == WordList { entries: dictionary.entries() }
}

test "rows that are pasted from a spreadsheet need no headings" {
  expect read_rows("Zira\tsnatch up\tV\n\t\t\n-nua\tunder\tcase\n", sample.sovemi()) == WordList {
    entries: [
      Entry { form: "zira", meaning: "snatch.up", role: :stem(:verb) },
      Entry { form: "nua", meaning: "under", role: :ending("Case") },
    ],
  }
}

test "a row that lacks something is left out, and nothing is guessed for it" {
  list = read_rows("a b,x,noun\nzira,,verb\nzira,x,\nnua,x,Place\n-nua,x,noun\n", sample.sovemi())
  expect list.entries.is_empty()
  expect list.problems == [
    "“a b” isn't one word.",
    "“zira” has no meaning.",
    "“zira” has no type.",
    "“nua” has the type “Place”, which isn't a kind of word or a group's name.",
    "“-nua” is written as an ending, but its type is a stem's.",
  ]
}

test "any text can be read" (text: Text) { _ = read_rows(text, sample.sovemi()) }

test "a note's punctuation doesn't stop a spreadsheet's rows from being read" {
  note = each("grab, take, steal, nick, pinch", "as in \"zira luve\"", "\"quickly\", they say")
  expect read_rows("zira\tsnatch\tverb\t{note}\n", sample.sovemi())
    == WordList { entries: [Entry { form: "zira", meaning: "snatch", role: :stem(:verb), note }] }
}

const marks = ["a", " b", ", c", ";", "|", " \"d\"", "6\"", "'"]
type Mark = Int where 0 <= it < marks.size

test "pasted rows are read whatever punctuation is in their notes" (notes: List<List<Mark>>) {
  entries = notes.map(note => Entry {
    form: "zira",
    meaning: "snatch",
    role: :stem(:verb),
    note: note.map(mark => Text(marks[mark])).join("").trim(),
  })

  // A spreadsheet copies a cell as it is, unless it has a tab or a line break in it.
  rows = entries.map(entry => "zira\tsnatch\tverb\t{entry.note}\n").join("")
  pasted = read_rows(rows, Dictionary {})
  expect pasted.problems.is_empty() and pasted.entries.size == entries.size
  for at, entry in entries {
    // A note in quotes can't be told from one that the spreadsheet has quoted, nor a ' before a
    // number from the one that Export puts there.
    if not entry.note.starts_with("\"") {
      expect pasted.entries[at] == Entry { ..entry, note: csv.unescape_formula(entry.note) }
    }
  }
}

test "a list whose headings are in another order isn't read back to front" {
  expect read_rows("Meaning,Part,Type\ndog,dovu,noun\n", sample.sovemi()).entries.is_empty()
}

test "in whatever order the columns are, no cell is taken for another column's" (ranks: [u8; 4]) {
  order = [0, 1, 2, 3].sorted_by(column => ranks[column])
  rows = [["Part", "Meaning", "Type", "Note"], ["dovu", "dog", "noun", "tame"]]
  text = rows.map(row => order.map(column => row[column]).join(",")).join("\n")
  dog = Entry { form: "dovu", meaning: "dog", role: :stem(:noun), note: "tame" }
  list = read_rows(text, Dictionary {})
  if order == [0, 1, 2, 3] {
    expect list == WordList { entries: [dog] }
  } else {
    expect list.entries.is_empty() and not list.problems.is_empty()
  }
}

test "a prefix or an ending is left out if it has a hyphen on the wrong side" {
  rows = "bi-,x,Case\nbi\u{2011},x,Case\n-bi-,x,Case\n-ku,x,Object\n-ku-,x,Object prefix\n"
  expect read_rows(rows, northern()) == WordList {
    problems: [
      "“bi-” is written as a prefix, but its type is an ending's.",
      "“bi\u{2011}” is written as a prefix, but its type is an ending's.",
      "“-bi-” is written as a prefix, but its type is an ending's.",
      "“-ku” is written as an ending, but its type is a prefix's.",
      "“-ku-” is written as an ending, but its type is a prefix's.",
    ],
  }
}

fn with_group(name: Str, side: Side) -> Dictionary {
  Dictionary { groups: [Group { name, side, goes_on: [:verb] }] }
}

test "a part that ends in a hyphen is left out if its type is both a kind and a prefix group" {
  (group, kind) = each(("Pronoun", "Pronoun"), ("Pronoun", "PRONOUN"), ("Adj", "adj"))
  part = each("ŋa-", "ŋa\u{2011}", "-ŋa-")
  expect read_rows("{part},I,{kind}", with_group(group, :prefix)) == WordList {
    problems: [
      "“{part}” could be a prefix or a stem. Add “prefix” to the type for a prefix, or drop the hyphen for a stem.",
    ],
  }
}

test "such a row is read once it can only mean one thing" {
  (row, side, role) = each(
    ("ŋa-,I,Pronoun prefix", Side.prefix, Role.prefix("Pronoun")),
    ("ŋa,I,Pronoun", Side.prefix, Role.stem(:pronoun)),
    ("ŋa-,I,pro", Side.prefix, Role.stem(:pronoun)),
    ("ŋa-,I,Pronoun", Side.ending, Role.stem(:pronoun)),
  )
  expect read_rows(row, with_group("Pronoun", side))
    == WordList { entries: [Entry { form: "ŋa", meaning: "I", role }] }
}

test "a type can't put a part on the other side from its group" {
  expect read_rows(each("ku,x,Case prefix", "ku,x,Person ending"), northern()).entries == []
}

test "an export reads back whatever its groups are called" (sides: [Side; 6]) {
  var dictionary = Dictionary {}
  for at, name in ["A", "A prefix", "A ending", "a prefix prefix", "Verb", "prefix"] {
    group = Group { name, side: sides[at], goes_on: [:verb] }
    dictionary.save_group(none, group)
    dictionary.add(Entry { form: "ta", meaning: "x", role: group.role() })
  }

  expect read_rows(write(dictionary), dictionary) == WordList { entries: dictionary.entries() }
}
