// Apostrophes and colons, as letters and as punctuation.
import json
import test_tabs { BrowserTab, css, role, wait }
import ./helpers {
  choose_word, confirm, confirm_line, language_key, meanings, open_copy, open_new_story, open_page,
  pick, reload, reload_once_saved, save_and_open_copy, saved_text, sentences, statuses,
}

with test_tabs

// The second version saved this language, which has ko, ko', 'ko, wa and wa:, and no boxes.
const earlier_copy: Str = embed "rules/second_version.json"

test "a word with a mark doesn't get the meaning of the word without it" {
  tab = open_earlier_copy()
  shown = ["'ko", "wa:", "‘Omi ko’ yenta."].map(text => {
    tab.type("Line 2", text)
    meanings(tab, 2)
  })

  expect shown == ["sand", "water", "? egg walk PAST"]
}

test "speech in single quotes keeps its confirmed readings when it's split over two lines" {
  tab = open_new_story("‘Yenpeya. Omi pela’ selata.")
  confirm_line(tab, 1)
  pick(tab, "More for line 1", "Split into sentences")
  expect sentences(tab) == ["‘Yenpeya.", "Omi pela’ selata."]
  expect meanings(tab, 2) == "grandmother child say PAST"
  expect (statuses(tab, 1), statuses(tab, 2)) == ("confirmed", "confirmed confirmed confirmed")

  tab.click("Add a line")
  tab.type("Line 3", "'Omi 'yenpeya' selata pela' ko")
  expect meanings(tab, 3) == "grandmother walk this.way ORDER say PAST child stone"
}

// Opens the earlier language as the second version kept it in the browser.
fn open_earlier_records() -> BrowserTab {
  tab = open_page()
  saved = json.parse(earlier_copy)
  story = saved.at("stories").item(0).json()
  wait(1s)
  tab.store_file("stories/s", `{"language_id":"l","position":0,"story":` + story + "}")
  tab.store_file("languages/l", saved.at("language").json())
  reload(tab)
  pick(tab, "Languages", "Ours")
  tab
}

fn open_earlier_copy() -> BrowserTab {
  tab = open_page()
  open_copy(tab, earlier_copy)
  tab
}

fn expect_earlier_work(tab: BrowserTab) {
  expect [1, 2, 3].map(line => (meanings(tab, line), statuses(tab, line))) == [
    ("grandmother egg walk PAST", "confirmed confirmed confirmed"),
    ("grandmother water sand", "confirmed one_reading one_reading"),
    ("walk PAST grandmother stone walk PAST", "confirmed confirmed confirmed confirmed"),
  ]
}

test "earlier work opens with every confirmed reading, and its other words follow the rule" {
  tab = if each(true, false) { open_earlier_copy() } else { open_earlier_records() }
  expect boxes(tab) == (true, true)
  expect_earlier_work(tab)
  tab.type("Title", "Eggs")
  expect_earlier_work(tab)
  save_and_open_copy(tab)
  expect tab.is_visible("Opened Ours (2), with 1 story.")
  expect_earlier_work(tab)
}

test "in earlier work, a word is confirmed as it's shown, and only that is a step for Undo" {
  tab = open_earlier_records()
  confirm(tab, 2, 1, "omi: grandmother")
  expect tab.is_disabled("Undo")
  confirm(tab, 2, 3, "'ko: sand")
  expect statuses(tab, 2) == "confirmed one_reading confirmed"
  tab.click("Undo")
  expect_earlier_work(tab)
}

test "editing or splitting earlier work only unconfirms the words that the rule respells" {
  tab = open_earlier_copy()
  pick(tab, "More for line 3", "Split into sentences")
  expect (meanings(tab, 3), statuses(tab, 4)) == ("?", "confirmed confirmed")
  tab.click("Undo")
  expect_earlier_work(tab)

  tab.type("Line 1", "‘Omi!” ko' yenta")
  expect statuses(tab, 1) == "unknown confirmed confirmed"
  tab.type("Line 1", "“Omi!” ko' yenta")
  expect_earlier_work(tab)
}

const apostrophe = "An apostrophe is a letter"
const colon = "A colon is a letter"

fn ticks(tab: BrowserTab) -> (Bool, Bool) { (tab.is_checked(apostrophe), tab.is_checked(colon)) }

fn boxes(tab: BrowserTab) -> (Bool, Bool) {
  pick(tab, "Languages", "Language settings")
  saved = ticks(tab)
  tab.click("Cancel")
  saved
}

fn toggle(tab: BrowserTab, box: Str) {
  pick(tab, "Languages", "Language settings")
  tab.click(box)
  tab.click("Save")
}

fn import_rows(tab: BrowserTab, rows: Str) {
  tab.click("Dictionary")
  tab.click("Import")
  tab.type("Rows", rows.replace(" ", "\n"))
  tab.click("Add to the dictionary")
  tab.click("Story")
}

// Starts a language, after a click on each of these boxes.
fn open_my_language(clicked: [Str] = []) -> BrowserTab {
  tab = open_page()
  pick(tab, "Languages", "New language")
  tab.type("Name of the language", "Mine")
  for box in clicked { tab.click(box) }
  tab.click("Start")
  import_rows(
    tab,
    "omi,grandmother,n ko,stone,n ko',egg,n 'ko,sand,n wa:,water,n wa,go,v yen,walk,v ta,PAST,Time",
  )
  tab
}

fn typed(tab: BrowserTab, text: Str) -> Text {
  tab.type("Line 1", text)
  meanings(tab, 1)
}

test "the sample has neither box ticked, and a new language has the apostrophe" {
  tab = open_page()
  expect boxes(tab) == (false, false)
  pick(tab, "Languages", "New language")
  expect ticks(tab) == (true, false)
  expect tab.has_text(role(:dialog), "With the apostrophe ticked, speech goes in “double quotes”.")
}

test "a ticked apostrophe is a letter at either end of a word" {
  tab = open_my_language()
  expect typed(tab, "'ko ‘ko ko’ ko") == "sand sand egg stone"
  expect typed(tab, "“Omi ko’ yenta,”") == "grandmother egg walk PAST"
  expect typed(tab, "‘Omi ko’ yenta.") == "? egg walk PAST"
}

test "an unticked apostrophe is only a letter inside a word" {
  tab = open_my_language([apostrophe])
  expect typed(tab, "'ko ‘ko ko’ ko \u{2bc}ko") == "stone stone stone stone sand"
  expect typed(tab, "ko'ko") == "?"
}

// What each story shows on the screen, and then in print.
fn shown_in(tab: BrowserTab, titles: [Str]) -> List<Text> {
  titles.flat_map(title => {
    pick(tab, "Stories", title)
    on_screen = meanings(tab, 1)
    tab.click("Print")
    [on_screen, tab.texts(css(".printed-line .meaning")).join(" ")]
  })
}

test "ticking a box reaches every story at once, and is one step for Undo" {
  set_time_limit(120s)
  tab = open_my_language()
  titles = ["One", "Two"]
  for title in titles {
    pick(tab, "Stories", "New story")
    tab.type("Title", title)
    expect typed(tab, "wa: yenta") == "go walk PAST"
  }

  toggle(tab, colon)
  expect meanings(tab, 1) == "water walk PAST"
  expect shown_in(tab, titles) == List.filled(4, Text("water walk PAST"))
  tab.click("Undo")
  expect boxes(tab) == (true, false)
  expect shown_in(tab, titles) == List.filled(4, Text("go walk PAST"))
}

test "a box can't be changed while that would respell a confirmed word, in any story" {
  set_time_limit(120s)
  tab = open_my_language()
  tab.type("Title", "Eggs")
  tab.paste("Line 1", "Yenta\nOmi ko'")
  confirm_line(tab, 2)
  pick(tab, "Stories", "New story")
  toggle(tab, apostrophe)
  expect tab.texts(css("[role=alert] li")) == ["ko' in “Eggs”, line 2"]
  expect ticks(tab) == (true, false)
  tab.click("Cancel")
  expect boxes(tab) == (true, false)
  pick(tab, "Stories", "Eggs")
  expect (meanings(tab, 2), statuses(tab, 2)) == ("grandmother egg", "confirmed confirmed")

  choose_word(tab, 2, 2)
  tab.click("Unconfirm")
  toggle(tab, apostrophe)
  expect (meanings(tab, 2), statuses(tab, 2)) == ("grandmother stone", "confirmed one_reading")
}

test "a refusal names five words and counts the rest, and saves none of the form" {
  set_time_limit(120s)
  (rest, more): (Str, List<Text>) = each(("", []), (" wa: omi:", ["And 2 more."]))
  tab = open_my_language()
  tab.paste("Line 1", "wa: ko: ko omi:\n:yen yenta:{rest}")
  for line in [1, 2] { confirm_line(tab, line) }
  key = language_key(tab)
  before = saved_text(tab, key)

  pick(tab, "Languages", "Language settings")
  tab.type("Name of the language", "Theirs")
  tab.click(colon)
  tab.click("Save")
  named = [("wa", 1), ("ko", 1), ("omi", 1), ("yen", 2), ("yenta", 2)]
  expect tab.texts(css("[role=alert] li"))
    == named.map(((word, line)) => "{word} in “Untitled story”, line {line}") + more
  expect saved_text(tab, key) == before
}

test "a copy keeps its boxes unticked, although its dictionary has both marks" {
  tab = open_my_language([apostrophe])
  save_and_open_copy(tab)
  expect tab.is_visible("Opened Mine (2), with 0 stories.") and boxes(tab) == (false, false)
}

test "an earlier language's boxes don't follow later changes to its dictionary" {
  tab = open_earlier_records()
  tab.click("Dictionary")
  tab.click("Change wa:, water")
  tab.click("Delete")
  reload_once_saved(tab)
  expect boxes(tab) == (true, true) and meanings(tab, 2) == "grandmother ? sand"
}

test "changing a box keeps the earlier readings of words that the other box spells differently" {
  tab = open_earlier_records()
  toggle(tab, colon)
  expect meanings(tab, 2) == "grandmother go sand"
  tab.type("Title", "Eggs")
  toggle(tab, colon)
  expect_earlier_work(tab)
}

test "one tab's box and another's writing, at the same moment, are both kept" {
  writer = open_my_language()
  writer.paste("Line 1", "Omi\nYenta")
  wait(1s)
  other = open_page()
  pick(other, "Languages", "Language settings")
  other.click(colon)

  confirm_line(writer, 1)
  writer.type("Line 2", "wa:")
  other.click("Save")
  wait(1s)
  for tab in [writer, other] {
    expect (statuses(tab, 1), meanings(tab, 2)) == ("confirmed", "water")
  }
}

test "only an unknown word with a ticked mark at one end points to the settings" {
  tab = open_my_language()
  pointer = css(".word-panel button", text: "Language settings")
  tab.type("Line 1", "“‘Omi ko’ yenta’. ko'ko \u{2bc}omi zira: zira!’")
  pointing = [1, 2, 3, 4, 5, 6, 7].filter(word => {
    choose_word(tab, 1, word)
    tab.count(pointer) == 1
  })

  expect pointing == [1, 3]
  choose_word(tab, 1, 1)
  tab.click(pointer)
  tab.click(colon)
  tab.click("Save")
  choose_word(tab, 1, 6)
  expect tab.is_visible(pointer)
}

test "an earlier word follows the rule as soon as it's unconfirmed" {
  tab = open_earlier_copy()
  choose_word(tab, 1, 1)
  tab.click("Unconfirm")
  expect (meanings(tab, 1), statuses(tab, 1)) == ("? egg walk PAST", "unknown confirmed confirmed")
  tab.click("Undo")
  expect_earlier_work(tab)
}
