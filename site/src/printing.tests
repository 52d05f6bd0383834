import test_tabs { BrowserTab, css, wait }
import ./helpers { confirm, copy_as_text, fire_at, meanings, only_download, open_page, printed }

with test_tabs

test "the printout has the story, its glosses and a key, and says that it's invented" {
  tab = open_page()
  confirm(tab, 5, 3, fire_at)
  tab.type("Notes", "For everyone")
  tab.click("Print")
  expect tab.texts(css(".printout header p")) == [
    "In Sovemi, an invented language. This is a sample, not a community's story.",
    "Told by Nobody (it was made up for this page)",
    "For everyone",
  ]
  expect printed(tab, 2, ".typed") == "Omine luvelem hanota.†"
  expect printed(tab, 5, ".typed") == "Dovuki mofuzuta, hanota nometa."
  expect printed(tab, 5, ".form") == "dovu -ki mofu -zu -ta hano -ta nome -ta"
  expect printed(tab, 5, ".meaning") == "dog little full become PAST fire at sleep PAST"
  expect printed(tab, 5, ".free") == "The little dog filled up, and slept by the fire."
  expect tab.texts(css(".key dt")) == ["DOER", "ORDER", "PAST", "WILL", "this.way", "?", "†"]
}

test "a reading copy leaves out the parts, and blank lines are never printed" {
  tab = open_page()
  tab.type("Line 6", "")
  tab.click("Print")
  tab.click("Parts and meanings")
  expect tab.texts(css(".count")) == ["1", "2", "3", "4", "5"]
  expect printed(tab, 4, "p") == "“Yenpeya!” pelava selata. “Come here!” said the two children."
  expect tab.count(css(".meaning")) == 0 and tab.count(css(".key")) == 0
  expect copy_as_text(tab).contains("2   Omine luvelem hanota.\n    ‘Grandmother cooked")
}

// Each meaning starts where its part does, directly beneath it, and the parts take several rows.
fn expect_aligned(tab: BrowserTab, within: Str) {
  forms = tab.bounding_boxes(css("{within} .form"))
  meanings = tab.bounding_boxes(css("{within} .meaning"))
  expect forms.size == 28 and meanings.size == 28
  for at, form in forms {
    expect (meanings[at].x - form.x).abs() < 0.5
    expect (meanings[at].y - (form.y + form.height)).abs() < 0.5
    expect meanings.count(other => other.overlaps(meanings[at])) == 1
  }

  expect forms[27].y > forms[0].y
  expect not tab.overflows_horizontally(css("html"))
}

test "parts and meanings wrap together, on the screen and on paper" {
  tab = open_page()
  tab.type("Line 1", "Omibolemneŋo ".repeat(2) + "dovukivazupesoke omibolemzudotaŋo pelakivami")
  for width in [1100, 700, 340] {
    tab.resize(width, 800)
    tab.set_printing(false)
    expect_aligned(tab, ".line:first-child")
    tab.set_printing(true)
    expect not tab.is_visible("Line 1") and not tab.is_visible("Undo")
    if width < 1100 { expect_aligned(tab, ".printed-line:first-of-type") }
  }
}

test "a prefix and a copy wrap together with their meanings too" {
  tab = open_page()
  tab.type("Line 1", "ŋanikapikapidotaŋo ".repeat(4))
  for width in [700, 340] {
    tab.resize(width, 800)
    tab.set_printing(false)
    expect_aligned(tab, ".line:first-child")
    tab.set_printing(true)
    expect_aligned(tab, ".printed-line:first-of-type")
  }

  expect printed(tab, 1, ".form").starts_with("ŋa- ni- kapi ~kapi -do -ta -ŋo ŋa-")
  expect printed(tab, 1, ".meaning").starts_with("I it catch KEEP.ON away PAST too I")
}

// Past 30 lines, the editor skips those that are far off the screen. test/sheets.mjs checks where
// such a story breaks across sheets of paper.
test "a long story's lines are all aligned, checked and printed" {
  set_time_limit(120s)
  wide = "Omibolemneŋo ".repeat(2) + "dovukivazupesoke omibolemzudotaŋo pelakivami"
  tab = open_page()
  tab.click("Add a line")
  tab.paste("Line 7", "Omi nomeli.\n".repeat(32) + "{wide}\nHanota zira.")
  expect tab.count(css(".long > .line")) == 40 and tab.is_focused("Line 40")
  for width in [1100, 340] {
    tab.resize(width, 800)
    tab.click("Line 1")
    tab.click("Line 40")
    wait(1s)
    expect_aligned(tab, ".line:nth-child(39)")
  }

  confirm(tab, 40, 1, fire_at)
  expect meanings(tab, 40) == "fire at ?"

  tab.click("Line 1")
  tab.set_printing(true)
  expect tab.texts(css(".count")) == List.filled_by(40, at => "{at + 1}")
  expect printed(tab, 20, ".meaning") == "grandmother sleep NOW"
  expect printed(tab, 40, ".meaning") == "fire at ?"
  expect_aligned(tab, ".printed-line:nth-of-type(39)")
}

test "the story is copied and downloaded as aligned text" {
  tab = open_page()
  tab.click("Print")
  tab.click("Copy as text")
  tab.click("Download")
  file = only_download(tab)
  expect file.name == "The-dog-and-the-fish.txt" and tab.copied() == file.text()
  expect file.text().lines()[1].contains("an invented language")
  expect file.text().lines()[4..7] == [
    "1   Omi pelavami sefasu yendota.",
    "    omi          pela -va -mi    sefa -su  yen -do  -ta",
    "    grandmother  child-two-with  river-to  walk-away-PAST",
  ]
}

test "the sample's dictionary is called invented on paper too" {
  tab = open_page()
  tab.click("Dictionary")
  tab.set_printing(true)
  expect tab.is_visible("Sovemi is an invented language.")
}

test "a line with only a translation is printed, and a title with no letters gives untitled.txt" {
  tab = open_page()
  tab.type("Line 2", "")
  tab.type("Title", "?!")
  tab.click("Print")
  expect tab.texts(css(".count")) == ["1", "2", "3", "4", "5", "6"]
  expect tab.texts(css(".printed-line:nth-of-type(2)")) == ["2 Grandmother cooked the fish."]
  tab.click("Download")
  file = only_download(tab)
  expect file.name == "untitled.txt"
  expect file.text().split_text("\n\n").list()[2].lines().map(row => row.trim())
    == ["2", "‘Grandmother cooked the fish.’"]
}
