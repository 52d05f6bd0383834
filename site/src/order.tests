import test_tabs { BrowserTab, css, role }
import ./helpers { meanings, move_group, open_page }

with test_tabs

fn open_order() -> BrowserTab {
  tab = open_page()
  tab.click("Part order")
  tab
}

fn try_word(tab: BrowserTab, word: Str) -> Text {
  tab.type("Try a word", word)
  tab.texts(css(".trial .meaning")).join(" ")
}

test "each group says where it goes, and lists its endings" {
  tab = open_order()
  expect tab.texts(css(".about small")) == [
    "On verbs",
    "On verbs",
    "On nouns",
    "On nouns and pronouns",
    "On nouns and describing words, making verbs",
    "On nouns, pronouns and describing words",
    "On verbs",
    "On verbs",
    "On any word",
  ]
  expect tab.texts(css(".chain li:nth-child(2) .form")) == ["ni-", "-va", "-lem"]
  expect tab.is_visible("2 ways to build it")
}

test "moving a group changes what can be built, but no confirmed word" {
  tab = open_order()
  expect (try_word(tab, "yendota"), try_word(tab, "yentado")) == ("walk away PAST", "")
  move_group(tab, "endings", 6, "up")
  expect tab.texts(css("h3"))[6..8] == ["Time", "Direction"]
  expect (try_word(tab, "yendota"), try_word(tab, "yentado")) == ("", "walk PAST away")

  tab.click("Story")
  expect meanings(tab, 1) == "grandmother child two with river to walk away PAST"
  expect meanings(tab, 4) == "? child two say PAST"
}

test "a group is changed, and then deleted with its endings" {
  tab = open_order()
  tab.click("Change Size")
  tab.click("nouns")
  tab.click("verbs")
  tab.type("They turn the word into", "noun")
  tab.click("Save")
  expect (try_word(tab, "dovuki"), try_word(tab, "yenkisu")) == ("", "walk little to")
  tab.click("Change Size")
  tab.click("Delete, with 2 endings")
  expect try_word(tab, "yenkisu") == "" and tab.is_visible("This word can't be built.")
}

test "a new group needs a name of its own and a kind of word" {
  tab = open_order()
  tab.click("New group")
  tab.click("Save")
  expect tab.texts(role(:alert)) == ["Give the group a name."]
  tab.type("Name", "time")
  tab.click("Save")
  expect tab.texts(role(:alert)) == ["Tick at least one kind of word."]
  tab.click("verbs")
  tab.click("Save")
  expect tab.texts(role(:alert)) == ["Another group has that name."]
  tab.type("Name", "Question")
  tab.click("Save")
  expect tab.texts(css("h3")).last() == "Question"
}
