import test_tabs { css }
import ./helpers { open_page, pick }

with test_tabs

test "every screen fits a phone" {
  tab = open_page()
  tab.resize(360, 700)
  tab.type("Title", "A story whose title is much too long to fit in the bar")
  tab.type("Line 2", "x".repeat(90))
  for screen in ["Dictionary", "Part order", "Print", "Story"] {
    tab.click(screen)
    expect not tab.overflows_horizontally(css("html"))
  }
}

test "the word panel doesn't cover the word that it's about" {
  tab = open_page()
  tab.resize(360, 700)
  tab.click(css(".line:nth-child(3) .word:nth-child(3)"))
  word = tab.bounding_box(css(".word[aria-expanded=true]"))
  expect word.y >= 0.0 and not word.overlaps(tab.bounding_box(css(".sheet")))
  tab.click("Next")
  expect tab.texts(css(".word-panel h2")) == ["hanota"]
}

test "another story opens at its top" {
  tab = open_page()
  tab.resize(900, 400)
  tab.click("Line 6")
  pick(tab, "Stories", "Waiting out the rain")
  expect tab.bounding_box("Title").y > 0.0
}
