import test_tabs { BrowserTab, css, role }
import ./helpers {
  add_entry, choose_word, confirm_line, glosses, has_padlock, look_up, meanings, move_group,
  only_download, open_copy, open_hano_language, open_northern, open_page, pick, row, start_language,
}

with test_tabs

test "a word's prefixes are shown before its stem, each with its meaning" {
  tab = open_northern("Ŋaniisata ŋa-ni-isa-ta tayenta ŋamofuzuli")
  expect glosses(tab, 1) == [
    "ŋa-ni-isa-ta: I-him-see-PAST (one reading)",
    "ŋa-ni-isa-ta: I-him-see-PAST (one reading)",
    "ta-yen-ta: they-walk-PAST (one reading)",
    "ŋa-mofu-zu-li: I-full-become-NOW (one reading)",
  ]
  expect row(tab, 1, ".form") == "ŋa- ni- isa -ta ŋa- ni- isa -ta ta- yen -ta ŋa- mofu -zu -li"
  expect tab.texts(css(".line .part:not(.added) .form")) == ["isa", "isa", "yen", "mofu"]

  tab.type("Line 1", "niŋaisata ŋatayenta ŋaomi ŋamofu ŋata")
  expect meanings(tab, 1) == "? ? ? ? ?"
}

fn chain(tab: BrowserTab) -> Text { tab.texts(css(".chain h3, .stem strong")).join(", ") }

test "prefix groups are above the stem, and no group moves across it" {
  tab = open_northern("ŋaniisata niŋaisata")
  tab.click("Part order")
  expect chain(tab) == "Person, Object, The stem, Verb maker, Case, Time"
  expect tab.texts(css(".chain .form"))[..4] == ["ŋa-", "ta-", "ni-", "-zu"]
  move_group(tab, "prefixes", 1, "down down down")
  move_group(tab, "endings", 2, "up up up")
  expect chain(tab) == "Object, Person, The stem, Case, Verb maker, Time"
  tab.click("Story")
  expect meanings(tab, 1) == "? him I see PAST"
}

test "a group's side is chosen when it's made, and its name is its own on both sides" {
  tab = open_northern("")
  tab.click("Part order")
  tab.click("New group")
  tab.type("Name", "case")
  tab.type("They turn the word into", "verb")
  tab.type("It holds", "prefixes")
  expect not tab.is_visible("They turn the word into")
  tab.click("nouns")
  tab.click("Save")
  expect tab.texts(role(:alert)) == ["Another group has that name."]
  tab.type("Name", "Class")
  tab.click("Save")
  expect chain(tab) == "Person, Object, Class, The stem, Verb maker, Case, Time"
  expect tab.texts(css(".about small"))[2] == "On nouns" and tab.is_visible("No prefixes yet")

  tab.click("Change Class")
  expect not tab.is_visible("It holds")
  tab.click("Cancel")
  tab.click("Undo")
  expect chain(tab) == "Person, Object, The stem, Verb maker, Case, Time"
}

test "a prefix is added, found, changed and deleted in the dictionary" {
  tab = open_northern("wuyenta")
  tab.click("Dictionary")
  tab.click("New prefix")
  expect tab.texts(css("dialog option"))
    == ["Which group of prefixes?", "Person prefix", "Object prefix"]
  tab.type("Spelling", "Wu-")
  tab.type("Short meaning", "we")
  tab.type("Type of prefix", "Person prefix")
  tab.click("Save")
  expect tab.is_visible("7 stems, 4 prefixes and 5 endings")
  expect look_up(tab, "wu-") == ["wu-|we|Person prefix||0"]

  tab.click("Change wu-, we")
  tab.type("Short meaning", "us")
  tab.type("Type of prefix", "Object prefix")
  tab.click("Save")
  expect look_up(tab, "wu-") == ["wu-|us|Object prefix||0"]
  tab.click("Change wu-, us")
  tab.click("Delete")
  tab.click("Story")
  expect meanings(tab, 1) == "?"
}

test "a new language has no prefix group, and the form says where to make one" {
  tab = open_page()
  start_language(tab, "Ours")
  tab.click("Dictionary")
  tab.click("New prefix")
  expect tab.is_visible("There's no prefix group yet. Make one in Part order.")
}

test "prefixes are imported, counted, explained in the key and exported" {
  tab = open_northern("wunomeli tayenli")
  tab.click("Dictionary")
  tab.click("Import")
  tab.type(
    "Rows",
    "wu-,we,Person,you and I\nyi,you,Person prefix\nnome-,sleep,verb\nbi-,from,Case\n-ku,us,Object",
  )
  expect tab.texts(css(".summary li")) == [
    "“bi-” is written as a prefix, but its type is an ending's.",
    "“-ku” is written as an ending, but its type is a prefix's.",
  ]
  tab.click("Add to the dictionary")
  expect tab.is_visible("8 stems, 5 prefixes and 5 endings")

  tab.click("Story")
  confirm_line(tab, 1)
  tab.click("Print")
  expect tab.texts(css(".printed-line .form")) == ["wu-", "nome", "-li", "ta-", "yen", "-li"]
  expect tab.texts(css(".key dt, .key dd")) == ["we", "you and I"]

  tab.click("Dictionary")
  expect look_up(tab, "wu-") == ["wu-|we|Person prefix|you and I|1"]
  expect look_up(tab, "ta").sorted()
    == ["-ta|PAST|Time ending||0", "-ta|at|Case ending||0", "ta-|they|Person prefix||1"]

  tab.click("Export")
  file = only_download(tab)
  tab.click("Import")
  tab.type("Rows", file.text())
  expect tab.texts(css(".summary strong")) == ["0 new, 18 already there, 0 left out"]
}

test "an imported row that could be a prefix or a stem is left out, with its reason" {
  tab = open_hano_language("")
  tab.click("Part order")
  tab.click("New group")
  tab.type("Name", "Pronoun")
  tab.type("It holds", "prefixes")
  tab.click("verbs")
  tab.click("Save")
  tab.click("Dictionary")
  tab.click("Import")
  tab.type("Rows", "ŋa-,I,Pronoun\nwu-,we,Pronoun prefix\nŋayu,I,Pronoun\nnome-,sleep,verb")
  expect tab.texts(css(".summary strong, .summary li")) == [
    "3 new, 0 already there, 1 left out",
    "“ŋa-” could be a prefix or a stem. Add “prefix” to the type for a prefix, or drop the hyphen for a stem.",
  ]
  tab.click("Add to the dictionary")
  expect look_up(tab, "ŋa") == ["ŋayu|I|pronoun||0"]
  expect look_up(tab, "wu") == ["wu-|we|Pronoun prefix||0"]
  expect look_up(tab, "nome") == ["nome|sleep|verb||0"]
}

// The page saved this before it had prefixes. Its ŋayenta was cut and confirmed by hand.
const earlier_copy: Str = embed "rules/third_version.json"

test "an earlier reading keeps its first part as its stem, until the prefix is chosen" {
  tab = open_page()
  open_copy(tab, earlier_copy)
  expect row(tab, 1, ".form") == "ŋa -yen -ta koko hano -ta"
  expect meanings(tab, 1) == "I walk PAST ? fire at"

  tab.click("Part order")
  expect tab.is_visible("No stem is doubled") and tab.count(css(".badge")) == 0
  tab.click("New group")
  tab.type("Name", "Person")
  tab.type("It holds", "prefixes")
  tab.click("verbs")
  tab.click("Save")
  tab.click("Dictionary")
  add_entry(tab, "prefix", "ŋa", "I", "Person prefix")
  tab.click("Story")
  expect row(tab, 1, ".form") == "ŋa -yen -ta koko hano -ta" and has_padlock(tab, 1)

  choose_word(tab, 1, 1)
  expect tab.texts(css(".choice .form")) == ["ŋa", "-yen", "-ta", "ŋa-", "yen", "-ta"]

  // The two are spoken alike, so a screen reader is also told what each part is.
  second = css(".choice[aria-pressed=false]")
  expect tab.attribute(second, "aria-description") == "Person prefix + verb + Time ending"
  tab.click(second)
  expect row(tab, 1, ".form") == "ŋa- yen -ta koko hano -ta" and not has_padlock(tab, 1)
}

test "a letter with an accent counts once, so of two stems of four letters the earlier is first" {
  tab = open_page()
  tab.click("Dictionary")
  tab.click("Import")
  tab.type("Rows", "tala,water,noun\nlama\u{331},sing,verb\nma\u{331},by,Case")
  tab.click("Add to the dictionary")
  pick(tab, "Stories", "New story")
  tab.type("Line 1", "talama\u{331}")
  expect glosses(tab, 1) == ["tala-ma\u{331}: water-by (to choose)"]
  choose_word(tab, 1, 1)
  expect tab.texts(css(".choice .meaning")) == ["water", "by", "they", "sing"]
}
