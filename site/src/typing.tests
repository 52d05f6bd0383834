// Typing key by key, where it matters where the caret is.
import test_tabs { BrowserTab }
import ./helpers { choose_word, meanings, open_page, start_language, statuses }

with test_tabs

fn press_each(tab: BrowserTab, keys: Str) {
  for key in keys.words() { tab.press(key) }
}

test "a letter's button types at the caret" {
  tab = open_page()
  tab.type("Line 2", "eli omi")
  tab.press("home")
  tab.click("ŋ")
  tab.press("end")
  tab.click("ŋ")
  tab.press("o")
  expect (tab.value("Line 2"), meanings(tab, 2)) == ("ŋeli omiŋo", "we grandmother too")
}

test "a new language has buttons for its letters in the dictionary too" {
  tab = open_page()
  start_language(tab, "Ours")
  tab.click("Dictionary")
  tab.click("New stem")
  tab.type("Spelling", "a")
  tab.click("ṉ")
  tab.press("a")
  expect tab.value("Spelling") == "aṉa"
}

test "of two identical words, the one that isn't deleted keeps its reading" {
  tab = open_page()
  tab.type("Line 2", "hano hano")
  choose_word(tab, 2, 1)
  tab.click("Read as hano: cook")
  choose_word(tab, 2, 2)
  tab.click("Read as hano: fire")
  tab.press_in("Line 2", "home")
  press_each(tab, "delete delete delete delete delete o m i space")
  expect (tab.value("Line 2"), meanings(tab, 2)) == ("omi hano", "grandmother fire")
  expect statuses(tab, 2) == "one_reading confirmed"
}

test "Shift and Enter break a line in two" {
  tab = open_page()
  tab.press_in("Line 1", "home")
  press_each(tab, "right right right shift+enter")
  expect (tab.value("Line 1"), tab.value("Line 2")) == ("Omi", "pelavami sefasu yendota.")
  expect statuses(tab, 2) == "confirmed confirmed confirmed"

  tab.press("shift+enter")
  expect tab.value("Line 2") == "pelavami sefasu yendota."
}
