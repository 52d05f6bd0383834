import test_tabs { css }
import ./helpers {
  choose_word, confirm, confirm_line, fire_at, meanings, open_page, progress, statuses,
}

with test_tabs

test "the sample's words are counted by status" {
  tab = open_page()
  expect progress(tab) == "4 confirmed, 15 one reading, 3 to choose, 1 unknown"
  expect statuses(tab, 3) == "one_reading one_reading unknown one_reading one_reading"
  expect tab.texts(css(".line:nth-child(2) .marker")) == ["2"]
}

test "the meter's bars are in proportion to the counts" {
  bars = open_page().bounding_boxes(css(".meter span"))
  expect bars.map(bar => (bar.width / bars[3].width).round()) == [4.0, 15.0, 3.0, 1.0]
}

test "choosing a reading confirms that word alone" {
  tab = open_page()
  choose_word(tab, 5, 3)
  expect tab.texts(css(".choice small")) == [
    "verb + Time ending",
    "cook: to cook on coals",
    "PAST: it has happened",
    "noun + Case ending",
  ]
  tab.click("Read as hano-ta: fire-at")
  tab.click("Read as hano-ta: fire-at")
  expect tab.texts(css(".choice[aria-pressed=true] .meaning")) == ["fire", "at"]
  expect meanings(tab, 5) == "dog little full become PAST fire at sleep PAST"
  expect meanings(tab, 2) == "grandmother DOER fish many fire at"
  expect statuses(tab, 2) == "one_reading one_reading to_choose"
  expect progress(tab) == "5 confirmed, 15 one reading, 2 to choose, 1 unknown"

  tab.click("Unconfirm")
  expect statuses(tab, 5) == "one_reading one_reading to_choose one_reading"
}

test "a reading can be used for the same word elsewhere in the story" {
  tab = open_page()
  confirm(tab, 5, 3, fire_at)
  tab.click("Use for 1 more in this story")
  expect meanings(tab, 2) == "grandmother DOER fish many fire at"
  expect statuses(tab, 2) == "one_reading one_reading confirmed"
  expect tab.texts(css(".word-panel .row button")) == ["Unconfirm"]
}

test "a confirmed word keeps its reading while its line is edited" {
  tab = open_page()
  confirm(tab, 2, 3, fire_at)
  tab.type("Line 2", "Dovu hanot")
  expect tab.count(css(".word-panel")) == 0
  tab.type("Line 2", "Dovu hanota nometa.")
  expect meanings(tab, 2) == "dog fire at sleep PAST"
  expect statuses(tab, 2) == "one_reading confirmed one_reading"
}

test "Next goes round the words that need a person" {
  tab = open_page()
  for expected in ["hanota", "zirata", "hanota", "kovasu", "hanota"] {
    tab.click("Next word to check")
    expect tab.texts(css(".word-panel h2")) == [expected]
  }

  for line in [2, 3, 5, 6] { tab.type("Line {line}", "Omi") }
  expect tab.is_disabled("Next word to check")
}

test "the keys move among a line's words, into the readings and back" {
  tab = open_page()
  tab.press_in("Line 2", "tab")
  tab.press("right")
  tab.press("right")
  tab.press("enter")
  expect tab.is_focused(css(".word-panel"))
  tab.press("escape")
  expect tab.is_focused(css(".line:nth-child(2) .word:nth-child(3)"))
  expect tab.count(css(".word-panel")) == 0
}

test "a line's plain words are confirmed at once, and the others are left" {
  tab = open_page()
  tab.type("Line 2", "Omi hanota zira dovune")
  confirm_line(tab, 2)
  expect statuses(tab, 2) == "confirmed to_choose unknown confirmed"
}
