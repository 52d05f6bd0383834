import test_tabs { BrowserTab, css, role }
import ./helpers {
  choose_word, confirm, copy_as_text, glosses, has_padlock, meanings, open_northern, open_page,
  pick, reload_once_saved, row, save_and_open_copy, set_doubling,
}

with test_tabs

test "a doubled stem's copy is a part of its own, with the meaning for the stem's kind" {
  tab = open_northern("koko ko-kota ŋayenyenta kokozuli hanohano")
  expect glosses(tab, 1)[..4] == [
    "ko~ko: stone~MANY (one reading)",
    "ko~ko-ta: stone~MANY-at (one reading)",
    "ŋa-yen~yen-ta: I-walk~KEEP.ON-PAST (one reading)",
    "ko~ko-zu-li: stone~MANY-become-NOW (one reading)",
  ]
  choose_word(tab, 1, 5)
  expect tab.texts(css(".choice .meaning")) == ["fire", "MANY", "cook", "KEEP.ON"]
  expect tab.texts(css(".choice small")) == ["noun + its copy", "verb + its copy"]

  tab.type("Line 1", "mofumofu kokoko yentayenta koomi")
  expect meanings(tab, 1) == "? ? ? ?"
}

test "doubling is given a meaning on Part order, in one step for Undo" {
  tab = open_northern("mofumofu")
  set_doubling(tab, "describing words", "?")
  expect tab.texts(role(:alert)) == ["Give describing words a short meaning, or leave them blank."]
  tab.type("Doubled describing words", " very much ")
  tab.click("Save")
  expect tab.texts(css(".doubling"))
    == ["Doubling means MANY for nouns, very.much for describing words, KEEP.ON for verbs"]
  tab.click("Story")
  expect meanings(tab, 1) == "full very.much"
  tab.click("Undo")
  tab.click("Story")
  expect meanings(tab, 1) == "?"
}

fn expect_kept(tab: BrowserTab) {
  expect row(tab, 1, ".form") == "ŋa- yen ~yen -ta yenyenta ko ~ko"
  expect meanings(tab, 1) == "I walk KEEP.ON PAST ? stone MANY" and has_padlock(tab, 1)
}

test "a confirmed prefix and copy outlast their group and their meaning, a reload and a copy" {
  tab = open_northern("ŋayenyenta yenyenta koko")
  confirm(tab, 1, 1, "ŋa-yen~yen-ta: I-walk~KEEP.ON-PAST")
  set_doubling(tab, "verbs", "")
  tab.click("Change Person")
  tab.click("Delete, with 2 prefixes")
  tab.click("Story")
  expect_kept(tab)

  reload_once_saved(tab)
  expect_kept(tab)

  save_and_open_copy(tab)
  expect_kept(tab)

  tab.click("Print")
  expect copy_as_text(tab).lines()[4..6] == [
    "    ŋa-yen ~yen    -ta    yenyenta  ko   ~ko",
    "    I- walk~KEEP.ON-PAST  ?         stone~MANY",
  ]
}

test "the sample's third story shows prefixes and doubling" {
  tab = open_page()
  pick(tab, "Stories", "A long walk")
  expect [1, 2, 3].flat_map(line => glosses(tab, line)) == [
    "sefa-su: river-to (confirmed)",
    "ŋa-yen~yen-ta: I-walk~KEEP.ON-PAST (confirmed)",
    "luve-bo: fish-big (one reading)",
    "ŋa-ni-kapi-ta: I-it-catch-PAST (one reading)",
    "pela-lem: child-many (one reading)",
    "mofu~mofu: full~VERY (one reading)",
    "ta-nome-li: they-sleep-NOW (one reading)",
  ]
}
