import test_tabs { css, role, wait }
import ./helpers { meanings, open_page, reload_once_saved, row }

with test_tabs

test "the first visit shows a glossed sample that says it's invented" {
  tab = open_page()
  expect tab.is_visible("Sovemi is an invented language.")
  expect row(tab, 1, ".form") == "omi pela -va -mi sefa -su yen -do -ta"
  expect meanings(tab, 1) == "grandmother child two with river to walk away PAST"
}

test "the glosses follow the typing" {
  tab = open_page()
  for (typed, expected) in [
    ("Dov", "?"), ("Dovu", "dog"), ("Dovul", "?"), ("Dovulem!", "dog many"),
  ] {
    tab.type("Line 2", typed)
    expect meanings(tab, 2) == expected
  }
}

test "Enter leads from a sentence to its translation, and on to a new line" {
  tab = open_page()
  tab.press_in("Line 6", "enter")
  expect tab.is_focused("Translation of line 6")
  tab.press("enter")
  expect tab.is_focused("Line 7")
  tab.press_in("Translation of line 1", "enter")
  expect tab.is_focused("Line 2") and tab.count(css(".line")) == 7
}

test "pasted rows become lines" {
  tab = open_page()
  tab.click("Add a line")
  tab.paste("Line 7", "Omi nomeli.\n\nDovu rusili.\n")
  expect (tab.value("Line 7"), tab.value("Line 8")) == ("Omi nomeli.", "Dovu rusili.")
  expect meanings(tab, 8) == "dog run NOW" and tab.is_focused("Line 8")
}

test "rows that are pasted in front of a sentence don't take its translation" {
  tab = open_page()
  tab.press_in("Line 2", "home")
  tab.paste("Line 2", "Dovu rusili.\n")
  expect (tab.value("Line 2"), tab.value("Line 3")) == ("Dovu rusili.", "Omine luvelem hanota.")
  expect tab.value("Translation of line 2") == ""
  expect tab.value("Translation of line 3") == "Grandmother cooked the fish."
}

test "a story is still there after a reload" {
  tab = open_page()
  tab.type("Title", "Thief")
  tab.type("Told by", "Ada")
  tab.type("Notes", "For everyone")
  tab.type("Line 6", "Omi nomeli.")
  tab.type("Translation of line 6", "Grandmother is asleep.")
  reload_once_saved(tab)
  expect ["Title", "Told by", "Notes"].map(field => tab.value(field))
    == ["Thief", "Ada", "For everyone"]
  expect meanings(tab, 6) == "grandmother sleep NOW"
  expect tab.value("Translation of line 6") == "Grandmother is asleep."
}

test "a save that fails is reported, and the writing stays on the screen" {
  tab = open_page()
  wait(1s)
  expect tab.count(role(:alert)) == 0
  tab.set_storage_full(true)
  tab.type("Line 1", "Omi")
  wait(1s)
  expect tab.has_text(css("body"), "save") and tab.count(role(:alert)) == 1
  expect meanings(tab, 1) == "grandmother"
}

test "whatever is pressed or typed, every part has one meaning" {
  set_time_limit(120s)
  tab = open_page()
  for _ in 0..8 {
    tab.run_random_steps(10)
    wait(1s)
    parts = tab.texts(css(".part")).size
    expect tab.texts(css(".part > .form")).size == parts
    expect tab.texts(css(".part > .meaning")).count(text => text != "") == parts
  }
}
