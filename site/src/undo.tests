import test_tabs { BrowserTab, wait }
import ./helpers {
  choose_word, confirm, delete_story, meanings, open_new_story, open_page, pick, press_keys,
  sentences, statuses, type_keys,
}

with test_tabs

test "a burst of typing is one step, and undoing it brings back the confirmed readings" {
  tab = open_page()
  expect tab.is_disabled("Undo") and tab.is_disabled("Redo")
  tab.press_in("Line 1", "ctrl+a")
  type_keys(tab, "Pela")
  tab.click("Undo")
  expect statuses(tab, 1) == "confirmed confirmed confirmed confirmed" and tab.is_disabled("Undo")
  tab.click("Redo")
  expect tab.value("Line 1") == "Pela"
}

test "adding a part and confirming its word are undone together" {
  tab = open_page()
  tab.type("Line 6", "Zira zira")
  choose_word(tab, 6, 1)
  tab.type("Meaning of zira", "snatch")
  tab.type("Type of zira", "verb")
  tab.click("Add and confirm")
  expect meanings(tab, 6) == "snatch snatch"
  tab.press("ctrl+z")
  expect meanings(tab, 6) == "? ?"
}

test "a press that changes nothing isn't a step" {
  tab = open_page()
  confirm(tab, 1, 1, "omi: grandmother")
  expect tab.is_disabled("Undo")
}

test "Undo goes back to the story that it changes, even one that was deleted" {
  tab = open_page()
  before = sentences(tab)
  pick(tab, "More for line 2", "Delete this line")
  delete_story(tab)
  tab.click("Undo")
  pick(tab, "Stories", "Waiting out the rain")
  tab.click("Dictionary")
  tab.click("Undo")
  expect sentences(tab) == before
}

test "Undo can't erase another tab's work" {
  (first, second) = (open_page(), open_page())
  first.type("Line 1", "Omi")
  wait(1s)
  second.type("Line 2", "Pela")
  wait(1s)
  expect first.is_disabled("Undo")
  second.click("Undo")
  wait(1s)
  expect sentences(first)[..2] == ["Omi", "Omine luvelem hanota."]
}

test "Ctrl+Z in another line brings back a deleted sentence with its confirmed readings" {
  tab = open_page()
  tab.press_in("Line 1", "ctrl+a")
  tab.press("backspace")
  tab.click("Line 2")
  tab.press("ctrl+z")
  expect tab.value("Line 1") == "Omi pelavami sefasu yendota."
  expect statuses(tab, 1) == "confirmed confirmed confirmed confirmed"
}

test "Ctrl+Z doesn't put back again what the Undo button has put back" {
  tab = open_page()
  tab.press_in("Line 1", "ctrl+a")
  tab.press("backspace")
  tab.click("Undo")
  tab.press_in("Line 1", "ctrl+z")
  expect tab.value("Line 1") == "Omi pelavami sefasu yendota."
}

const fields = ["Title", "Told by", "Notes", "Line 1", "Translation of line 1"]

// All that these tests can change of the story.
fn story(tab: BrowserTab) -> (List<Text>, List<Text>, Text) {
  (fields.map(field => tab.value(field)), sentences(tab), statuses(tab, 1))
}

type Undoing = button | keys_there | keys_elsewhere

test "every way to undo goes back through the same stories, and skips nothing that was erased" {
  set_time_limit(120s)
  way = each(Undoing.all)
  tab = open_page()
  for field in fields {
    var earlier = List<(List<Text>, List<Text>, Text)>()
    tab.press_in(field, "ctrl+end")
    for keys in ["space k o", "backspace backspace a", "ctrl+a o m i"] {
      earlier.push(story(tab))
      press_keys(tab, keys)
    }

    for expected in earlier.reversed() {
      latest = story(tab)
      undo(tab, way, field)
      expect story(tab) == expected
      tab.press_in(field, "ctrl+shift+z")
      expect story(tab) == latest
      undo(tab, way, field)
    }
  }
}

fn undo(tab: BrowserTab, way: Undoing, field: Str) {
  match way {
    :button => tab.click("Undo")
    :keys_there => tab.press_in(field, "ctrl+z")
    :keys_elsewhere => tab.press_in("Line 2", "ctrl+z")
  }
}

test "Ctrl+Z in the form for adding parts doesn't reach into the story" {
  tab = open_page()
  tab.press_in("Line 1", "ctrl+a")
  tab.press("x")
  choose_word(tab, 1, 1)
  tab.press_in("Meaning of x", "k")
  press_keys(tab, "ctrl+z", times: 2)
  expect (tab.value("Line 1"), tab.value("Meaning of x")) == ("x", "")
}

test "Ctrl+Y in a line brings back what Ctrl+Z took out of it" {
  tab = open_new_story("omi")
  tab.press("ctrl+z")
  expect tab.value("Line 1") == "" and tab.is_focused("Line 1")
  tab.press("ctrl+y")
  expect tab.value("Line 1") == "omi"
}
