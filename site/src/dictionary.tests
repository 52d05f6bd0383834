import test_tabs { css, role, wait }
import ./helpers {
  add_entry, choose_word, look_up, meanings, only_download, open_page, pick, start_language,
  statuses,
}

with test_tabs

test "the dictionary lists its entries, with their confirmed uses in every story" {
  tab = open_page()
  tab.click("Dictionary")
  expect tab.is_visible("21 stems, 3 prefixes and 18 endings")
  expect look_up(tab, "-ta") == ["-ta|at|Case ending||0", "-ta|PAST|Time ending|it has happened|3"]
  expect look_up(tab, "kova") == ["kova|camp|noun|also home|0"]
}

test "a changed meaning reaches every word but the confirmed ones" {
  tab = open_page()
  tab.click("Dictionary")
  _ = look_up(tab, "omi")
  tab.click("Change omi, grandmother")
  expect tab.has_text(role(:dialog), "This is in 1 confirmed word.")
  tab.type("Short meaning", "old woman")
  tab.click("Save")
  tab.click("Story")
  expect meanings(tab, 1) == "grandmother child two with river to walk away PAST"
  expect meanings(tab, 2) == "old.woman DOER fish many cook PAST"

  tips = [1, 2].map(
    word => tab.attribute(css(".line:first-child .word:nth-child({word}) .marker"), "data-tip")
      else ""
  )
  expect tips == ["Confirmed, though the dictionary differs", "Confirmed"]

  choose_word(tab, 1, 1)
  expect tab.is_visible(
    "The dictionary doesn't give this reading. It stays, because it was confirmed."
  )
  tab.click("Read as omi: old.woman")
  expect meanings(tab, 1).starts_with("old.woman child")
}

test "deleting an entry makes its words unknown, but for the confirmed ones" {
  tab = open_page()
  tab.click("Dictionary")
  _ = look_up(tab, "pela")
  tab.click("Change pela, child")
  tab.click("Delete")
  tab.click("Story")
  expect meanings(tab, 1) == "grandmother child two with river to walk away PAST"
  expect meanings(tab, 4) == "walk this.way ORDER ? say PAST"
}

test "a new, longer stem is offered first, but not for a confirmed word" {
  tab = open_page()
  tab.type("Line 6", "sefasu")
  tab.click("Dictionary")
  add_entry(tab, "stem", "Sefasu", "pelican", "noun")
  tab.click("Story")
  choose_word(tab, 6, 1)
  expect tab.texts(css(".choice .meaning")) == ["pelican", "river", "to"]
  expect meanings(tab, 1) == "grandmother child two with river to walk away PAST"

  // It's also the one that's shown, once no sefasu is confirmed as anything else.
  expect (meanings(tab, 6), statuses(tab, 6)) == ("river to", "to_choose")
  for story in ["A long walk", "The dog and the fish"] {
    pick(tab, "Stories", story)
    tab.type("Line 1", "")
  }

  expect (meanings(tab, 6), statuses(tab, 6)) == ("pelican", "to_choose")
}

test "an entry that's incomplete or already there is refused, with the reason" {
  (form, meaning, kind, reason) = each(
    ("two words", "x", "noun", "Spell the stem as one word, with no spaces."),
    ("zira", "?", "verb", "Give it a short meaning."),
    ("zira", "snatch", "What kind of word?", "Choose its type."),
    ("Omi", "grandmother", "noun", "That's already in the dictionary."),
  )
  tab = open_page()
  tab.click("Dictionary")
  add_entry(tab, "stem", form, meaning, kind)
  expect tab.texts(role(:alert)) == [reason]
  tab.click("Cancel")
  expect tab.is_visible("21 stems, 3 prefixes and 18 endings")
}

test "an ending is added to the group that's chosen" {
  tab = open_page()
  tab.click("Dictionary")
  tab.click("New ending")
  tab.type("Spelling", "-nua")
  tab.type("Short meaning", "under")
  tab.type("Type of ending", "Case ending")
  tab.type("Longer note", "or inside")
  tab.click("Save")
  expect look_up(tab, "nua") == ["-nua|under|Case ending|or inside|0"]
}

test "pasted rows are counted before they're added" {
  tab = open_page()
  tab.click("Dictionary")
  tab.click("Import")
  expect tab.is_disabled("Add to the dictionary")
  tab.type(
    "Rows",
    "zira,snatch,verb\nzira,snatch,verb\nomi,grandmother,n\nomi,grandmother,n\nnua,under,Case\nxi,,noun",
  )
  expect tab.texts(css(".summary strong")) == ["2 new, 3 already there, 1 left out"]
  expect tab.texts(css(".summary li")) == ["“xi” has no meaning."]
  tab.click("Add to the dictionary")
  expect tab.is_visible("Added 2 entries.")
    and tab.is_visible("22 stems, 3 prefixes and 19 endings")
}

test "an exported list is imported into another language, but for the groups that it lacks" {
  tab = open_page()
  tab.click("Dictionary")
  tab.click("Export")
  file = only_download(tab)
  expect file.name == "Sovemi-invented-dictionary.csv"
  tab.add_file(file.name, "text/csv", file.body)
  tab.add_file("old.csv", "text/csv", [0xe4, ',', 'x'])

  start_language(tab, "Ours")
  tab.click("Dictionary")
  expect tab.is_visible("0 stems, 0 prefixes and 0 endings")
  tab.click("Import")
  tab.type(css("input[type=file]"), "old.csv")
  wait(1s)
  expect tab.has_text(role(:alert), "CSV UTF-8")
  tab.type(css("input[type=file]"), file.name)
  wait(1s)
  expect tab.texts(css(".summary strong")) == ["34 new, 0 already there, 8 left out"]
}

test "each type that Import lists gives that type, even if a group is named after a kind of word" {
  tab = open_page()
  tab.click("Part order")
  tab.click("Change Time")
  tab.type("Name", "Verb")
  tab.click("Save")
  tab.click("Dictionary")
  tab.click("Import")
  (_, listed) = tab.texts(css("dialog label small"))[0].cut_text("one of these: ")
  types = (listed else "").trim_suffix(".").split_text(", ").list()
  tab.type("Rows", types.map(name => "xi,new,{name}").join("\n"))
  expect tab.texts(css(".summary strong")) == ["14 new, 0 already there, 0 left out"]
}

test "mending a note doesn't change which reading a story shows" {
  tab = open_page()
  tab.click("Dictionary")
  _ = look_up(tab, "hano")
  tab.click("Change hano, cook")
  tab.type("Longer note", "on hot coals")
  tab.click("Save")
  tab.click("Story")
  expect meanings(tab, 2) == "grandmother DOER fish many cook PAST"
}

test "Import gives its reasons for six rows that are left out, and counts the rest" {
  tab = open_page()
  tab.click("Dictionary")
  tab.click("Import")
  tab.paste("Rows", "abcdefgh".char_list().map(form => "{form},,noun").join("\n"))
  expect tab.texts(css(".summary strong")) == ["0 new, 0 already there, 8 left out"]
  expect tab.texts(css(".summary li"))
    == "abcdef".char_list().map(form => "“{form}” has no meaning.") + ["And 2 more."]
  tab.click("Cancel")
  expect tab.is_visible("21 stems, 3 prefixes and 18 endings")
}
