// Apostrophes and colons, as letters and as punctuation.
import test_tabs { BrowserTab }
import ./helpers { meanings, open_copy, open_page, pick, sentences, statuses }

with test_tabs

// The second version saved this language, which has ko, ko', 'ko, wa and wa:, and no boxes.
const earlier_copy: Str = embed "rules/second_version.json"

test "a word with a mark doesn't get the meaning of the word without it" {
  tab = open_page()
  open_copy(tab, earlier_copy)
  shown = ["'ko", "wa:", "‘Omi ko’ yenta."].map(text => {
    tab.type("Line 2", text)
    meanings(tab, 2)
  })

  expect shown == ["sand", "water", "? egg walk PAST"]
}

fn confirm_line(tab: BrowserTab, line: Int) {
  pick(tab, "More for line {line}", "Confirm the words with one reading")
}

test "speech in single quotes keeps its confirmed readings when it's split over two lines" {
  tab = open_page()
  pick(tab, "Stories", "New story")
  tab.type("Line 1", "‘Yenpeya. Omi pela’ selata.")
  confirm_line(tab, 1)
  pick(tab, "More for line 1", "Split into sentences")
  expect sentences(tab) == ["‘Yenpeya.", "Omi pela’ selata."]
  expect meanings(tab, 2) == "grandmother child say PAST"
  expect (statuses(tab, 1), statuses(tab, 2)) == ("confirmed", "confirmed confirmed confirmed")

  tab.click("Add a line")
  tab.type("Line 3", "'Omi 'yenpeya' selata pela' ko")
  expect meanings(tab, 3) == "grandmother walk this.way ORDER say PAST child stone"
}
