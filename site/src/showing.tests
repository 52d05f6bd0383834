// No claim says what a view draws, so these read the glosses back from each place that shows them.
import test_tabs { css }
import ./helpers { copy_as_text, meanings, open_page, printed, row, statuses }

with test_tabs

// Words that the dictionary can't build, of the sorts that it might be tempting to guess at.
const unknown_words = [
  "Zirabelo",
  "1967",
  "x",
  "om",
  "omii",
  "ómi",
  "ta",
  "dovuneva",
  "omi-omi",
  "zirabolemzudotaŋo",
  "dovukivazupesokedovukivazupesoke",
  "zirabelonuashevikomarudelafisunokevalimoratesuzibanolukeveshomiradulapekosani",
]

test "an unknown word has only a question mark, on the screen, on paper and in plain text" {
  word = each(unknown_words)
  spelling = word.lower_ascii()
  tab = open_page()
  tab.type("Line 1", "Dovune {word} isata.")
  expect row(tab, 1, ".form") == "dovu -ne {spelling} isa -ta"
  expect meanings(tab, 1) == "dog DOER ? see PAST"
  expect statuses(tab, 1) == "one_reading unknown one_reading"
  expect tab.attribute(css(".line:first-child .word:nth-child(2)"), "aria-label")
    == "{spelling}: ? (unknown)"

  tab.click("Print")
  expect printed(tab, 1, ".form") == "dovu -ne {spelling} isa -ta"
  expect printed(tab, 1, ".meaning") == "dog DOER ? see PAST"

  block = copy_as_text(tab).split_text("\n\n").list()[1].lines()
  meaning_rows = block[1..block.size - 1].chunks(2).list().map(pair => Text(pair[1]))
  expect meaning_rows.join("").replace(" ", "") == "dog-DOER?see-PAST"
}
