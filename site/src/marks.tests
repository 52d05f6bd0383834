// Apostrophes and colons, as letters and as punctuation.
import test_tabs
import ./helpers { meanings, open_copy, open_page }

with test_tabs

// The second version saved this language, which has ko, ko', 'ko, wa and wa:, and no boxes.
const earlier_copy: Str = embed "rules/second_version.json"

test "a word with a mark doesn't get the meaning of the word without it" {
  tab = open_page()
  open_copy(tab, earlier_copy)
  shown = ["'ko", "wa:", "‘Omi ko’ yenta."].map(text => {
    tab.type("Line 2", text)
    meanings(tab, 2)
  })

  expect shown == ["sand", "water", "? egg walk PAST"]
}
