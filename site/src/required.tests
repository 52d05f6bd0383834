import test_tabs { BrowserTab, css }
import ./helpers { confirm, glosses, has_padlock, meanings, open_northern, save_and_open_copy }

with test_tabs

fn tick_required(tab: BrowserTab, group: Str) {
  tab.click("Part order")
  tab.click("Change {group}")
  tab.click("Required")
  tab.click("Save")
}

test "a required prefix rules out the readings without it, but for a confirmed one" {
  tab = open_northern("yenta hanota ŋahanota mofu mofuzuli yenta")
  confirm(tab, 1, 1, "yen-ta: walk-PAST")
  before = glosses(tab, 1)
  expect before[1] == "hano-ta: fire-at (to choose)"

  tick_required(tab, "Person")
  expect tab.texts(css(".about:has(.badge) h3, .badge")) == ["Person", "Required"]
  tab.click("Story")
  expect has_padlock(tab, 1)
    and glosses(tab, 1) == [
      "yen-ta: walk-PAST (confirmed)",
      "hano-ta: fire-at (one reading)",
      "ŋa-hano-ta: I-cook-PAST (one reading)",
      "mofu: full (one reading)",
      "mofuzuli: ? (unknown)",
      "yenta: ? (unknown)",
    ]

  tab.click("Undo")
  expect tab.count(css(".badge")) == 0
  tab.click("Story")
  expect glosses(tab, 1) == before and not has_padlock(tab, 1)
}

test "a required ending goes by the word's kind at that point, and travels in a copy" {
  tab = open_northern("ko kozuli")
  tick_required(tab, "Case")
  tab.click("Story")
  expect meanings(tab, 1) == "? stone become NOW"

  save_and_open_copy(tab)
  expect meanings(tab, 1) == "? stone become NOW"

  // The box shows what's saved, so a second press clears it.
  tick_required(tab, "Case")
  tab.click("Story")
  expect meanings(tab, 1) == "stone stone become NOW"
}
