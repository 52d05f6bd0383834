import test_tabs { BrowserTab, css, role }
import ./helpers { choose_word, look_up, meanings, open_northern, open_page, row, statuses }

with test_tabs

// Line 6 becomes this one word, which is then opened.
fn open_word(word: Str) -> BrowserTab {
  tab = open_page()
  tab.type("Line 6", word)
  choose_word(tab, 6, 1)
  tab
}

test "a missing stem is added in place, and then works in other words" {
  tab = open_word("Zirata")
  tab.click("Cut as zira-ta")
  expect tab.is_focused("Meaning of zira")
  expect (tab.value("Meaning of zira"), tab.value("Meaning of -ta")) == ("", "")
  tab.type("Meaning of zira", "snatch up")
  tab.click("PAST (Time ending)")
  tab.type("Type of zira", "verb")
  expect meanings(tab, 6) == "?"
  tab.click("Add and confirm")

  expect tab.is_visible("Added zira to the dictionary.")
  expect (meanings(tab, 6), statuses(tab, 6)) == ("snatch.up PAST", "confirmed")
  expect meanings(tab, 3) == "dog little DOER fish big snatch.up PAST tree to run away PAST"
  expect statuses(tab, 3) == "one_reading one_reading one_reading one_reading one_reading"
}

test "a new stem and a new ending are added together" {
  tab = open_word("zirana")
  tab.click("Cut after zira")
  tab.type("Meaning of zira", "snatch")
  tab.type("Meaning of -na", "MIGHT")
  tab.type("Type of zira", "verb")
  tab.click("Add and confirm")
  expect tab.texts(role(:alert)) == ["Choose where each new part goes in the dictionary."]
  expect meanings(tab, 6) == "?"

  tab.type("Type of -na", "Time ending")
  tab.click("Add and confirm")
  tab.type("Line 6", "yenna dovuna")
  expect meanings(tab, 6) == "walk MIGHT ?"
}

test "a part that's left blank stays unknown, and can be explained later" {
  tab = open_word("belanua")
  expect tab.is_disabled("Confirm")
  tab.click("Cut as bela-nua")
  tab.click("Confirm")
  expect (row(tab, 6, ".form"), meanings(tab, 6), statuses(tab, 6))
    == ("bela -nua", "tree ?", "unknown")

  tab.click("Split it or explain it yourself")
  tab.type("Meaning of -nua", "under")
  tab.type("Type of -nua", "Case ending")
  tab.click("Add and confirm")
  expect (meanings(tab, 6), statuses(tab, 6)) == ("tree under", "confirmed")
}

test "a name can be explained without going into the dictionary" {
  tab = open_word("Adane Ada")
  tab.click("Cut as ada-ne")
  tab.type("Meaning of ada", "Ada")
  tab.click("Add new parts to the dictionary")
  tab.click("Confirm")
  expect meanings(tab, 6) == "Ada DOER ?"
}

test "parts that break the part order get a warning" {
  tab = open_word("zirali")
  tab.click("Cut as zira-li")
  tab.type("Meaning of zira", "snatch")
  tab.type("Type of zira", "noun")
  expect tab.count(css(".builder .warning")) == 1
  tab.type("Type of zira", "verb")
  expect tab.count(css(".builder .warning")) == 0
}

test "a form that's left half filled changes nothing, and doesn't follow to the next word" {
  tab = open_word("xata")
  tab.type("Meaning of xata", "something")
  choose_word(tab, 3, 3)
  expect tab.value("Meaning of zirata") == ""
  expect meanings(tab, 6) == "?"
}

test "an ending that's cut off doesn't get the meaning of an earlier one that's spelled the same" {
  tab = open_word("hanotazuta")
  tab.click("Cut after hano")
  tab.click("Cut after hanota")
  tab.click("at (Case ending)")
  tab.click("Cut after hanotazu")
  tab.click("Confirm")
  expect meanings(tab, 6) == "? at become ?"
}

test "a part that ends in a colon can be changed in the dictionary once it's been added" {
  tab = open_word("wa:su")
  tab.click("Cut as wa:-su")
  tab.type("Meaning of wa:", "cave")
  tab.type("Type of wa:", "noun")
  tab.click("Add and confirm")
  tab.click("Dictionary")
  _ = look_up(tab, "cave")
  tab.click("Change wa:, cave")
  tab.type("Longer note", "a shelter")
  tab.click("Save")
  expect tab.texts(role(:alert)) == []
  expect look_up(tab, "cave") == ["wa:|cave|noun|a shelter|1"]
}

test "the piece that's marked as the stem decides which are prefixes, and how they're looked up" {
  tab = open_northern("tazira")
  choose_word(tab, 1, 1)
  tab.click("Cut after ta")
  expect tab.is_checked("Stem: ta")
  tab.type("Meaning of -zira", "typed")
  tab.click("Stem: zira")
  expect (tab.value("Meaning of ta-"), tab.value("Meaning of zira")) == ("they", "")
  tab.click("Stem: ta")
  expect (tab.value("Meaning of ta"), tab.value("Meaning of -zira")) == ("", "")
  tab.click("Stem: zira")
  tab.click("Confirm")
  expect (row(tab, 1, ".form"), meanings(tab, 1)) == ("ta- zira", "they ?")

  tab.click("Split it or explain it yourself")
  expect tab.is_checked("Stem: zira") and tab.value("Meaning of ta-") == "they"
}

test "a piece that repeats the stem can be marked as its copy, which adds no entry" {
  tab = open_northern("zirazirali zirazira")
  choose_word(tab, 1, 1)
  tab.click("Cut after zira")
  expect not tab.is_visible("Copy of the stem")
  tab.click("Cut after zirazira")
  tab.click("Copy of the stem")
  tab.type("Meaning of zira", "snatch")
  expect tab.value("Meaning of ~zira") == ""
  tab.type("Type of zira", "verb")
  expect tab.value("Meaning of ~zira") == "KEEP.ON" and tab.count(css(".builder .warning")) == 0
  tab.click("MANY (doubled noun)")
  expect tab.count(css(".builder .warning")) == 1 and tab.count(css(".builder select")) == 1
  tab.click("KEEP.ON (doubled verb)")
  tab.click("Add and confirm")
  expect tab.is_visible("Added zira to the dictionary.")
  expect meanings(tab, 1) == "snatch KEEP.ON NOW snatch KEEP.ON"
}

test "a missing prefix is suggested and added in place, and then works in other words" {
  tab = open_northern("wuyenli wuisata")
  choose_word(tab, 1, 1)
  expect tab.texts(css(".hint .missing")) == ["wu-", "wuyen"]
  tab.click("Cut as wu-yen-li")
  expect tab.is_focused("Meaning of wu-")
  tab.type("Meaning of wu-", "we")
  expect tab.texts(css(".builder option"))[1..] == ["Person prefix", "Object prefix"]
  tab.type("Type of wu-", "Person prefix")
  tab.click("Add and confirm")
  expect tab.is_visible("Added wu- to the dictionary.")
  expect (meanings(tab, 1), statuses(tab, 1))
    == ("we walk NOW we see PAST", "confirmed one_reading")
}

test "a piece's type is asked under its meaning, and mending a cut takes a piece's fields away" {
  tab = open_northern("wuyen")
  choose_word(tab, 1, 1)
  tab.click("Cut as wu-yen")
  tab.type("Meaning of wu-", "we")
  (meaning, role_field) = (tab.bounding_box("Meaning of wu-"), tab.bounding_box("Type of wu-"))
  expect (role_field.x, role_field.width) == (meaning.x, meaning.width)
  tab.click("Cut after wu")
  expect tab.texts(css(".piece")) == ["wuyen"] and tab.value("Meaning of wuyen") == ""
}
