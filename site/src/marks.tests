// Apostrophes and colons, as letters and as punctuation.
import json
import test_tabs { BrowserTab, wait }
import ./helpers {
  choose_word, meanings, open_copy, open_page, pick, sentences, statuses, wait_until_open,
}

with test_tabs

// The second version saved this language, which has ko, ko', 'ko, wa and wa:, and no boxes.
const earlier_copy: Str = embed "rules/second_version.json"

test "a word with a mark doesn't get the meaning of the word without it" {
  tab = open_earlier_copy()
  shown = ["'ko", "wa:", "‘Omi ko’ yenta."].map(text => {
    tab.type("Line 2", text)
    meanings(tab, 2)
  })

  expect shown == ["sand", "water", "? egg walk PAST"]
}

fn confirm_line(tab: BrowserTab, line: Int) {
  pick(tab, "More for line {line}", "Confirm the words with one reading")
}

test "speech in single quotes keeps its confirmed readings when it's split over two lines" {
  tab = open_page()
  pick(tab, "Stories", "New story")
  tab.type("Line 1", "‘Yenpeya. Omi pela’ selata.")
  confirm_line(tab, 1)
  pick(tab, "More for line 1", "Split into sentences")
  expect sentences(tab) == ["‘Yenpeya.", "Omi pela’ selata."]
  expect meanings(tab, 2) == "grandmother child say PAST"
  expect (statuses(tab, 1), statuses(tab, 2)) == ("confirmed", "confirmed confirmed confirmed")

  tab.click("Add a line")
  tab.type("Line 3", "'Omi 'yenpeya' selata pela' ko")
  expect meanings(tab, 3) == "grandmother walk this.way ORDER say PAST child stone"
}

// Opens the earlier language as the second version kept it in the browser.
fn open_earlier_records() -> BrowserTab {
  tab = open_page()
  saved = json.parse(earlier_copy)
  story = saved.at("stories").item(0).json()
  wait(1s)
  tab.store_file("stories/s", `{"language_id":"l","position":0,"story":` + story + "}")
  tab.store_file("languages/l", saved.at("language").json())
  tab.reload()
  wait_until_open(tab)
  pick(tab, "Languages", "Ours")
  tab
}

fn open_earlier_copy() -> BrowserTab {
  tab = open_page()
  open_copy(tab, earlier_copy)
  tab
}

fn save_and_open_copy(tab: BrowserTab) {
  pick(tab, "Languages", "Save or open a copy")
  tab.click("Save a copy")
  tab.click("Done")
  [file] = tab.downloads() else panic("one file was downloaded")
  open_copy(tab, file.text())
}

fn expect_earlier_work(tab: BrowserTab) {
  expect [1, 2, 3].map(line => (meanings(tab, line), statuses(tab, line))) == [
    ("grandmother egg walk PAST", "confirmed confirmed confirmed"),
    ("grandmother water sand", "confirmed one_reading one_reading"),
    ("walk PAST grandmother stone walk PAST", "confirmed confirmed confirmed confirmed"),
  ]
}

test "earlier work opens with every confirmed reading, and its other words follow the rule" {
  tab = if each(true, false) { open_earlier_copy() } else { open_earlier_records() }
  expect_earlier_work(tab)
  tab.type("Title", "Eggs")
  expect_earlier_work(tab)
  save_and_open_copy(tab)
  expect tab.is_visible("Opened Ours (2), with 1 story.")
  expect_earlier_work(tab)
}

test "in earlier work, a word is confirmed as it's shown, and only that is a step for Undo" {
  tab = open_earlier_records()
  choose_word(tab, 2, 1)
  tab.click("Read as omi: grandmother")
  expect tab.is_disabled("Undo")
  choose_word(tab, 2, 3)
  tab.click("Read as 'ko: sand")
  expect statuses(tab, 2) == "confirmed one_reading confirmed"
  tab.click("Undo")
  expect_earlier_work(tab)
}

test "editing or splitting earlier work only unconfirms the words that are now spelled differently" {
  tab = open_earlier_copy()
  pick(tab, "More for line 3", "Split into sentences")
  expect (meanings(tab, 3), statuses(tab, 4)) == ("?", "confirmed confirmed")
  tab.click("Undo")
  expect_earlier_work(tab)

  tab.type("Line 1", "‘Omi!” ko' yenta")
  expect statuses(tab, 1) == "unknown confirmed confirmed"
  tab.type("Line 1", "“Omi!” ko' yenta")
  expect_earlier_work(tab)
}
