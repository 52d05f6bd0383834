// Typing key by key, where it matters where the caret is.
import test_tabs
import ./helpers {
  confirm, cook_past, fire_at, meanings, open_page, press_keys, start_language, statuses,
}

with test_tabs

test "a letter's button types at the caret" {
  tab = open_page()
  tab.type("Line 2", "eli omi")
  tab.press("home")
  tab.click("ŋ")
  tab.press("end")
  tab.click("ŋ")
  tab.press("o")
  expect (tab.value("Line 2"), meanings(tab, 2)) == ("ŋeli omiŋo", "we grandmother too")
}

test "a new language has buttons for its letters in the dictionary too" {
  tab = open_page()
  start_language(tab, "Ours")
  tab.click("Dictionary")
  tab.click("New stem")
  tab.type("Spelling", "a")
  tab.click("ṉ")
  tab.press("a")
  expect tab.value("Spelling") == "aṉa"
}

test "of two identical words, the one that isn't deleted keeps its reading" {
  tab = open_page()
  tab.type("Line 2", "hano hano")
  confirm(tab, 2, 1, "hano: cook")
  confirm(tab, 2, 2, "hano: fire")
  tab.press_in("Line 2", "home")
  press_keys(tab, "delete delete delete delete delete o m i space")
  expect (tab.value("Line 2"), meanings(tab, 2)) == ("omi hano", "grandmother fire")
  expect statuses(tab, 2) == "one_reading confirmed"
}

test "Shift and Enter break a line in two" {
  tab = open_page()
  tab.press_in("Line 1", "home")
  press_keys(tab, "right right right shift+enter")
  expect (tab.value("Line 1"), tab.value("Line 2")) == ("Omi", "pelavami sefasu yendota.")
  expect statuses(tab, 2) == "confirmed confirmed confirmed"

  tab.press("shift+enter")
  expect tab.value("Line 2") == "pelavami sefasu yendota."
}

test "typing goes on from the place where a line was broken" {
  tab = open_page()
  tab.press_in("Line 1", "home")
  press_keys(tab, "right right right shift+enter k o space")
  expect tab.value("Line 2") == "ko pelavami sefasu yendota."
}

test "two identical words keep their own readings when the line is selected and typed again" {
  tab = open_page()
  tab.type("Line 2", "hanota hanota")
  confirm(tab, 2, 1, fire_at)
  confirm(tab, 2, 2, cook_past)
  tab.press_in("Line 2", "ctrl+a")
  press_keys(tab, "h a n o t a")
  expect (tab.value("Line 2"), statuses(tab, 2)) == ("hanota", "to_choose")
  press_keys(tab, "space h a n o t a")
  expect (meanings(tab, 2), statuses(tab, 2)) == ("fire at cook PAST", "confirmed confirmed")
}

test "a reading that Undo has brought back isn't also given to the next twin that's typed" {
  tab = open_page()
  tab.type("Line 2", "hano")
  confirm(tab, 2, 1, "hano: fire")
  tab.press_in("Line 2", "end")
  press_keys(tab, "backspace ctrl+z end space h a n o")
  expect (tab.value("Line 2"), statuses(tab, 2)) == ("hano hano", "confirmed to_choose")
}

test "a letter's button types into the translation, if that's where the caret is" {
  tab = open_page()
  tab.type("Translation of line 1", "She went to ")
  tab.click("ŋ")
  expect tab.value("Line 1") == "Omi pelavami sefasu yendota."
  expect tab.value("Translation of line 1") == "She went to ŋ"
}

test "wherever the letters' buttons show, they change the field with the caret and no other" {
  set_time_limit(120s)
  is_in_dialog = each(false, true)
  fields: List<Text> = if is_in_dialog {
    ["Spelling", "Short meaning", "Longer note"]
  } else {
    ["Line 1", "Translation of line 1"]
  }

  tab = open_page()
  if is_in_dialog {
    tab.click("Dictionary")
    tab.click("New stem")
  }

  for chosen in fields {
    for field in fields { tab.type(field, "ao") }
    tab.press_in(chosen, "home")
    tab.press("right")
    tab.click("ŋ")
    expect tab.is_focused(chosen)
    for field in fields {
      expect tab.value(field) == if field == chosen { "aŋo" } else { "ao" }
    }
  }
}

test "a letter's button that's pressed by the keyboard types into the sentence" {
  tab = open_page()
  tab.type("Line 1", "omi")

  // The click moves this test to Chromium. The simulated browser can't give these buttons the
  // focus.
  tab.click("ŋ")
  press_keys(tab, "tab tab tab tab enter")
  expect tab.value("Line 1") == "omiŋŋ" and tab.is_focused("Line 1")
}

test "wherever rows are pasted, the translation stays with its sentence and the caret in its place" {
  set_time_limit(120s)
  tab = open_page()
  sentence = "omi isa"
  for caret in [0, 3, 4, 7] {
    for pasted in ["ko\nko ", "omi\n\nko\nko"] {
      tab.type("Line 1", sentence)
      tab.press("home")
      press_keys(tab, "right", times: caret)
      tab.paste("Line 1", pasted)
      tab.press("x")

      // A row loses the spaces at its ends.
      (head, tail) = (sentence.first_bytes(caret), sentence.last_bytes(sentence.size - caret))
      typed = "{head}{if tail == "" { pasted.trim() } else { pasted }}x{tail}"
      rows = typed.lines().filter(row => row != "")
      for at, row in rows {
        is_translated = at == if caret == 0 { rows.size - 1 } else { 0 }
        expect tab.value("Line {at + 1}") == row
        expect (tab.value("Translation of line {at + 1}") != "") == is_translated
      }

      for _ in 0..2 { tab.click("Undo") }
    }
  }
}
