const fire = Entry { form: "hano", meaning: "fire", role: :stem(:noun) }
const cook = Entry { form: "hano", meaning: "cook", role: :stem(:verb), note: "on coals" }
const past = Entry { form: "ta", meaning: "PAST", role: :ending("Time") }

fn with_entries(entries: [Entry]) -> Dictionary {
  var dictionary = Dictionary { groups: [Group { name: "Time", goes_on: [:verb] }] }
  for entry in entries { dictionary.add(entry) }
  dictionary
}

test "entries are listed as they were added, with the stems first" {
  expect with_entries([past, fire, cook]).entries() == [fire, cook, past]
}

test "an entry isn't added twice, even with another note" {
  var dictionary = with_entries([fire, past])
  expect dictionary.add(Entry { ..each(fire, past), note: "again" }) fails :already_there
  expect dictionary.entries() == [fire, past]
}

test "an ending needs a group" {
  var dictionary = Dictionary {}
  expect dictionary.add(past) fails :no_such_group
}

test "removing one sense of a stem leaves the others" {
  var dictionary = with_entries([fire, cook, past])
  dictionary.remove(fire)
  expect dictionary.entries() == [cook, past]
  dictionary.remove(cook)
  dictionary.remove(past)
  expect dictionary == with_entries([])
}

test "a group keeps its endings when it's renamed, but can't take another's name" {
  var dictionary = with_entries([past])
  dictionary.save_group(none, Group { name: "Case", goes_on: [:pronoun, :noun] })
  expect dictionary.save_group("Time", Group { name: "case", goes_on: [:verb] }) fails :name_taken
  expect dictionary.save_group(none, Group {
    name: "TIME",
    side: each(Side.all),
    goes_on: [:verb],
  }) fails :name_taken

  dictionary.save_group("Time", Group { name: "Tense", goes_on: [:verb], makes: :noun })
  expect dictionary.entries() == [Entry { ..past, role: :ending("Tense") }]
  expect dictionary.groups.map(group => group.description())
    == ["On verbs, making nouns", "On nouns and pronouns"]
}

test "an entry that's changed keeps its place among those that are spelled the same" {
  entries = [fire, cook, Entry { ..fire, meaning: "ash" }, past, Entry { ..past, meaning: "THEN" }]
  before = each(entries)
  after = each(
    before,
    Entry { ..before, note: "mended" },
    Entry { ..before, meaning: "new" },
    Entry { ..before, role: if before.is_stem() { :stem(:other) } else { before.role } },
  )
  var dictionary = with_entries(entries)
  dictionary.replace(before, after)
  expect dictionary.entries() == entries.map(entry => if entry == before { after } else { entry })
}

test "a prefix can't go in a group of endings" {
  var dictionary = with_entries([])
  expect dictionary.add(Entry { ..past, role: :prefix("Time") }) fails :no_such_group
}
