// Which reading an unconfirmed word shows, once others of its spelling have been confirmed.
import test_tabs { BrowserTab, css, wait }
import ./helpers {
  add_hano_language, choose_word, confirm, confirm_line, cook_past, copy_as_text, delete_story,
  fire_at, meanings, open_hano_language, open_page, pick, progress, reload_once_saved,
  save_and_open_copy, statuses,
}

with test_tabs

// Story A has cook-PAST twice and fire-at once. Story B is open, and has nothing confirmed.
fn open_two_stories() -> BrowserTab {
  tab = open_hano_language("hanota hanota hanota")
  tab.type("Title", "A")
  for at, reading in [cook_past, cook_past, fire_at] { confirm(tab, 1, at + 1, reading) }
  pick(tab, "Stories", "New story")
  tab.type("Title", "B")
  tab.type("Line 1", "“Hanota!” kota")
  tab
}

// The panel's meanings and counts, from the top down.
fn panel(tab: BrowserTab) -> Text { tab.texts(css(".choice .meaning, .choice .times")).join(" ") }

fn meanings_in(tab: BrowserTab, story: Str) -> Text {
  pick(tab, "Stories", story)
  meanings(tab, 1)
}

test "a word follows the one that's confirmed, and is still to choose" {
  tab = open_hano_language("hanota kovasu hanota")
  expect meanings(tab, 1) == "fire at camp to fire at"
  confirm(tab, 1, 1, cook_past)
  expect meanings(tab, 1) == "cook PAST camp to cook PAST"
  expect tab.texts(css(".word:nth-child(3) .marker")) == ["2"]
  expect progress(tab) == "1 confirmed, 0 one reading, 2 to choose, 0 unknown"
  tab.click("Undo")
  expect meanings(tab, 1) == "fire at camp to fire at"
}

fn expect_b_to_follow_a(tab: BrowserTab) {
  expect meanings_in(tab, "A") == "cook PAST cook PAST fire at"
  expect meanings_in(tab, "B") == "cook PAST stone at"
  expect statuses(tab, 1) == "to_choose one_reading"
  choose_word(tab, 1, 1)
  expect panel(tab) == "fire at Confirmed once cook PAST Confirmed 2 times"

  tab.click("Print")
  expect tab.texts(css(".printed-word .typed")) == ["“Hanota!”†", "kota"]
  expect tab.texts(css(".printed-word .meaning")) == ["cook", "PAST", "stone", "at"]
  expect copy_as_text(tab).lines()[3..6]
    == ["1   “Hanota!” kota", "    hano-ta     ko   -ta", "    cook-PAST†  stone-at"]
  tab.click("Story")
}

test "another story's choices count, on paper too, after a reload and in a saved copy" {
  tab = open_two_stories()
  expect_b_to_follow_a(tab)

  reload_once_saved(tab)
  expect_b_to_follow_a(tab)

  save_and_open_copy(tab)
  expect_b_to_follow_a(tab)
}

test "the panel counts a reading as it's chosen, and nothing in it moves" {
  tab = open_hano_language("hanota")
  choose_word(tab, 1, 1)
  expect panel(tab) == "fire at cook PAST"
  places = tab.bounding_boxes(css(".choice"))

  tab.click("Read as {cook_past}")
  expect panel(tab) == "fire at cook PAST Confirmed once"
  expect tab.attribute("Read as {cook_past}", "aria-description")
    == "verb + Time ending. Confirmed once"
  tab.click("Read as {fire_at}")
  expect panel(tab) == "fire at Confirmed once cook PAST"
  expect tab.bounding_boxes(css(".choice")) == places
}

test "a reading that has left the dictionary is only counted and shown where it's confirmed" {
  tab = open_two_stories()
  tab.click("Dictionary")
  tab.click("Change hano, cook")
  tab.click("Delete")
  tab.click("Story")
  choose_word(tab, 1, 1)
  expect (meanings(tab, 1), panel(tab)) == ("fire at stone at", "fire at Confirmed once")
  expect meanings_in(tab, "A") == "cook PAST cook PAST fire at"
  choose_word(tab, 1, 1)
  expect panel(tab) == "cook PAST Confirmed 2 times fire at Confirmed once"
}

test "the words follow when one is unconfirmed, when a story is deleted, and after Undo" {
  tab = open_two_stories()
  pick(tab, "Stories", "A")
  choose_word(tab, 1, 1)
  tab.click("Unconfirm")
  expect meanings(tab, 1) == "fire at cook PAST fire at"
  expect meanings_in(tab, "B") == "fire at stone at"
  tab.click("Undo")
  expect meanings_in(tab, "B") == "cook PAST stone at"

  pick(tab, "Stories", "A")
  delete_story(tab)
  expect tab.value("Title") == "B" and meanings(tab, 1) == "fire at stone at"
  tab.click("Undo")
  expect meanings_in(tab, "B") == "cook PAST stone at"
}

test "the words follow when a confirmed word is erased, or its line is deleted" {
  tab = open_hano_language("hanota")
  confirm(tab, 1, 1, cook_past)
  tab.click("Add a line")
  tab.type("Line 2", "hanota")
  expect meanings(tab, 2) == "cook PAST"
  tab.type("Line 1", "hanot")
  expect meanings(tab, 2) == "fire at"
  tab.type("Line 1", "hanota")
  expect meanings(tab, 2) == "cook PAST"

  pick(tab, "More for line 1", "Delete this line")
  expect meanings(tab, 1) == "fire at"
  tab.click("Undo")
  expect meanings(tab, 2) == "cook PAST"
}

test "the usual reading confirms nothing, and doesn't reach Try a word or another language" {
  tab = open_two_stories()
  confirm_line(tab, 1)
  expect (meanings(tab, 1), statuses(tab, 1)) == ("cook PAST stone at", "to_choose confirmed")

  tab.click("Part order")
  tab.type("Try a word", "hanota")
  expect tab.texts(css(".trial .meaning")) == ["fire", "at", "cook", "PAST"]

  tab.click("Story")
  add_hano_language(tab)
  tab.type("Line 1", "hanota")
  expect meanings(tab, 1) == "fire at"
}

test "only a word of the same spelling follows, and a hyphen makes another" {
  tab = open_hano_language("kovasu kovasu kovata kova-su")
  confirm(tab, 1, 1, "ko-va-su: stone-two-to")
  expect meanings(tab, 1) == "stone two to stone two to camp at camp to"
  expect statuses(tab, 1) == "confirmed to_choose to_choose to_choose"
}

test "what two tabs confirm at once in their own stories counts in both" {
  first = open_hano_language("hanota hanota hanota")
  confirm(first, 1, 1, fire_at)
  wait(1s)
  second = open_page()
  pick(second, "Stories", "New story")
  second.type("Line 1", "hanota hanota")
  wait(1s)

  // Either of these alone would only make a tie.
  confirm(first, 1, 2, cook_past)
  confirm(second, 1, 1, cook_past)
  wait(1s)
  expect meanings(first, 1) == "fire at cook PAST cook PAST"
  expect meanings(second, 1) == "cook PAST cook PAST"
}
