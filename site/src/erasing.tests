// Erasing and typing beside a confirmed word, and how long an erased word's reading is remembered.
import test_tabs { BrowserTab, css, wait }
import ./helpers {
  confirm, cook_past, copy_as_text, delete_story, fire_at, glosses, open_new_story, open_page, pick,
  press_keys, reload_once_saved, type_keys,
}

with test_tabs

// What's read out for each hanota in a line.
fn hanotas(tab: BrowserTab, line: Int = 1) -> List<Text> {
  glosses(tab, line).filter(gloss => gloss.starts_with("hano-ta"))
}

test "backspacing up to a word leaves it as it was, and the erased twin can be typed again" {
  set_time_limit(120s)
  is_confirmed = each(true, false)
  tab = open_new_story("hanota nomeli, hanota luvelem")
  confirm(tab, 1, 1, fire_at)
  if is_confirmed { confirm(tab, 1, 3, cook_past) }
  tab.press_in("Line 1", "home")
  press_keys(tab, "right", times: 15)
  press_keys(tab, "backspace", times: 15)
  kept = "{cook_past} ({if is_confirmed { "confirmed" } else { "to choose" }})"
  expect (tab.value("Line 1"), hanotas(tab)) == ("hanota luvelem", [kept])

  tab.press("end")
  type_keys(tab, ", hanota nomeli")

  // An unconfirmed word shows the usual reading, which the new word has just changed.
  both = [if is_confirmed { kept } else { "{fire_at} (to choose)" }, "{fire_at} (confirmed)"]
  expect hanotas(tab) == both
  reload_once_saved(tab)
  expect hanotas(tab) == both
}

test "a word keeps its reading when the words after it are erased with Delete" {
  set_time_limit(120s)
  tab = open_new_story("omi hanota nomeli, hanota")
  confirm(tab, 1, 2, fire_at)
  tab.press_in("Line 1", "home")
  press_keys(tab, "right", times: 10)
  press_keys(tab, "delete", times: 15)
  expect (tab.value("Line 1"), hanotas(tab)) == ("omi hanota", ["{fire_at} (confirmed)"])
}

test "a word keeps its reading when the words before it are selected and typed over" {
  set_time_limit(120s)
  tab = open_new_story("hanota nomeli, hanota luvelem")
  confirm(tab, 1, 3, fire_at)
  tab.press_in("Line 1", "home")
  press_keys(tab, "shift+right", times: 15)
  type_keys(tab, "omi ")
  expect (tab.value("Line 1"), hanotas(tab)) == ("omi hanota luvelem", ["{fire_at} (confirmed)"])
}

test "what replaces a selection is a new word, even if it starts as the selection did" {
  is_pasted = each(true, false)
  tab = open_new_story("hano hanota")
  confirm(tab, 1, 2, fire_at)
  tab.press_in("Line 1", "ctrl+a")
  if is_pasted { tab.paste("Line 1", "hanota") } else { type_keys(tab, "hanota") }
  expect glosses(tab, 1) == ["{fire_at} (confirmed)"]
}

// Takes three steps for Undo, in the open story.
fn type_confirm_and_erase(tab: BrowserTab) {
  tab.type("Line 1", "hanota")
  confirm(tab, 1, 1, fire_at)
  tab.press_in("Line 1", "end")
  press_keys(tab, "backspace", times: 6)
}

test "a confirmation that was undone doesn't come back on a word that's typed" {
  set_time_limit(120s)
  tab = open_page()
  pick(tab, "Stories", "New story")
  type_confirm_and_erase(tab)
  press_keys(tab, "ctrl+z", times: 3)
  type_keys(tab, "Omine luvelem hanota.")
  expect hanotas(tab) == ["{cook_past} (to choose)"]
  tab.click("Print")
  expect copy_as_text(tab).contains("†")
  pick(tab, "Stories", "The dog and the fish")
  expect hanotas(tab, 2) == ["{cook_past} (to choose)"]
}

test "Redo brings back a confirmation that was undone" {
  tab = open_page()
  pick(tab, "Stories", "New story")
  type_confirm_and_erase(tab)
  press_keys(tab, "ctrl+z", times: 3)
  press_keys(tab, "ctrl+shift+z", times: 2)
  expect hanotas(tab) == ["{fire_at} (confirmed)"]
}

test "a confirmation that was undone doesn't reach another story" {
  tab = open_page()
  pick(tab, "Stories", "New story")
  tab.type("Title", "A")
  pick(tab, "Stories", "New story")
  type_confirm_and_erase(tab)
  press_keys(tab, "ctrl+z", times: 4)
  type_keys(tab, "hanota")
  expect (tab.value("Title"), hanotas(tab)) == ("A", ["{cook_past} (to choose)"])
}

type Undoing = keys | buttons

fn undo_and_redo(tab: BrowserTab, way: Undoing, undone: Int, redone: Int) {
  for _ in 0..undone {
    if way == :keys { tab.press("ctrl+z") } else { tab.click("Undo") }
  }

  for _ in 0..redone {
    if way == :keys { tab.press("ctrl+shift+z") } else { tab.click("Redo") }
  }

  if way == :buttons { tab.focus("Line 1") }
}

test "wherever Undo and Redo leave the story, nothing that's then typed is confirmed" {
  set_time_limit(120s)
  way = each(Undoing.all)

  // The rest is typed, confirmed and erased, so each of those steps can be undone.
  (start, rest): (Str, Str) = each(("", "hanota"), ("omi ", "hanota"), ("omi hanot", "a"))
  tab = open_page()
  for undone in 1..=3 {
    for redone in 0..=undone {
      pick(tab, "Stories", "New story")
      tab.type("Line 1", start)
      tab.focus("Title")
      tab.type("Line 1", "{start}{rest}")
      confirm(tab, 1, if start == "" { 1 } else { 2 }, fire_at)
      tab.type("Line 1", start)
      undo_and_redo(tab, way, undone, redone)

      (line, confirmed) = (tab.value("Line 1"), tab.count(css(".word[data-status=confirmed]")))
      tab.type("Line 1", if line == start { "{start}{rest}" } else { "{line} hanota" })
      expect tab.count(css(".word[data-status=confirmed]")) == confirmed
    }
  }
}

test "Undo and Redo forget an erased word, but not one that's run into its neighbor" {
  set_time_limit(120s)
  tab = open_new_story("hanota nomeli hanota")
  confirm(tab, 1, 1, fire_at)
  confirm(tab, 1, 3, cook_past)
  tab.press_in("Line 1", "home")
  press_keys(tab, "delete", times: 7)
  press_keys(tab, "right", times: 6)
  tab.press("delete")
  undo_and_redo(tab, :keys, 1, 1)
  expect tab.value("Line 1") == "nomelihanota"

  tab.press("home")
  press_keys(tab, "right", times: 6)
  type_keys(tab, " hanota ")
  expect hanotas(tab) == ["{cook_past} (to choose)", "{cook_past} (confirmed)"]
}

test "a Redo with nothing to redo doesn't forget an erased word" {
  tab = open_new_story("hanota")
  confirm(tab, 1, 1, fire_at)
  tab.type("Line 1", "")
  tab.press("ctrl+shift+z")
  tab.type("Line 1", "hanota")
  expect hanotas(tab) == ["{fire_at} (confirmed)"]
}

test "an erased word's reading doesn't reach the next story when another tab deletes its own" {
  tab = open_page()
  tab.type("Line 1", "")
  pick(tab, "Stories", "New story")
  type_confirm_and_erase(tab)
  wait(1s)
  other = open_page()
  delete_story(other)
  wait(1s)
  type_keys(tab, "hanota")
  expect (tab.value("Title"), hanotas(tab)) == ("The dog and the fish", ["{cook_past} (to choose)"])
}

test "an erased word is forgotten when another tab changes its line, even by a capital" {
  tab = open_new_story("omi hanota")
  confirm(tab, 1, 2, fire_at)
  tab.press_in("Line 1", "end")
  tab.press("backspace")
  wait(1s)
  open_page().type("Line 1", "Omi hanot")
  wait(1s)
  tab.press("end")
  tab.press("a")
  expect (tab.value("Line 1"), hanotas(tab)) == ("Omi hanota", ["{cook_past} (to choose)"])
}

test "a word keeps its reading when letters of several bytes are erased and typed in front of it" {
  set_time_limit(120s)
  tab = open_new_story("ŋeli hanotaŋo, ŋeli hanotaŋo")
  confirm(tab, 1, 2, "hano-ta-ŋo: fire-at-too")
  confirm(tab, 1, 4, "hano-ta-ŋo: cook-PAST-too")
  tab.press_in("Line 1", "home")
  press_keys(tab, "right", times: 20)
  press_keys(tab, "backspace", times: 20)
  tab.key_down("shift")
  tab.click("ŋ")
  tab.key_up("shift")
  type_keys(tab, "eli ")
  expect (tab.value("Line 1"), hanotas(tab))
    == ("Ŋeli hanotaŋo", ["hano-ta-ŋo: cook-PAST-too (confirmed)"])
}
