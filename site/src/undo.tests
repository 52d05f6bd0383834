import test_tabs { wait }
import ./helpers { choose_word, meanings, open_page, pick, sentences, statuses }

with test_tabs

test "a burst of typing is one step, and undoing it brings back the confirmed readings" {
  tab = open_page()
  expect tab.is_disabled("Undo") and tab.is_disabled("Redo")
  for typed in ["P", "Pe", "Pela"] { tab.type("Line 1", typed) }
  tab.click("Undo")
  expect statuses(tab, 1) == "confirmed confirmed confirmed confirmed" and tab.is_disabled("Undo")
  tab.click("Redo")
  expect tab.value("Line 1") == "Pela"
}

test "adding a part and confirming its word are undone together" {
  tab = open_page()
  tab.type("Line 6", "Zira zira")
  choose_word(tab, 6, 1)
  tab.type("Meaning of zira", "snatch")
  tab.type("Type of zira", "verb")
  tab.click("Add and confirm")
  expect meanings(tab, 6) == "snatch snatch"
  tab.press("ctrl+z")
  expect meanings(tab, 6) == "? ?"
}

test "a press that changes nothing isn't a step" {
  tab = open_page()
  choose_word(tab, 1, 1)
  tab.click("Read as omi: grandmother")
  expect tab.is_disabled("Undo")
}

test "Undo goes back to the story that it changes, even one that was deleted" {
  tab = open_page()
  before = sentences(tab)
  pick(tab, "More for line 2", "Delete this line")
  pick(tab, "Stories", "Delete this story")
  tab.click("Delete")
  tab.click("Undo")
  pick(tab, "Stories", "Waiting out the rain")
  tab.click("Dictionary")
  tab.click("Undo")
  expect sentences(tab) == before
}

test "Undo can't erase another tab's work" {
  (first, second) = (open_page(), open_page())
  first.type("Line 1", "Omi")
  wait(1s)
  second.type("Line 2", "Pela")
  wait(1s)
  expect first.is_disabled("Undo")
  second.click("Undo")
  wait(1s)
  expect sentences(first)[..2] == ["Omi", "Omine luvelem hanota."]
}

test "Ctrl+Z in another line brings back a deleted sentence with its confirmed readings" {
  tab = open_page()
  tab.press_in("Line 1", "ctrl+a")
  tab.press("backspace")
  tab.click("Line 2")
  tab.press("ctrl+z")
  expect tab.value("Line 1") == "Omi pelavami sefasu yendota."
  expect statuses(tab, 1) == "confirmed confirmed confirmed confirmed"
}

test "Ctrl+Z doesn't put back again what the Undo button has put back" {
  tab = open_page()
  tab.press_in("Line 1", "ctrl+a")
  tab.press("backspace")
  tab.click("Undo")
  tab.press_in("Line 1", "ctrl+z")
  expect tab.value("Line 1") == "Omi pelavami sefasu yendota."
}
