// Takes the steps that README.md shows a newcomer. If these change, change those too.
import test_tabs
import ./helpers { choose_word, confirm, copy_as_text, fire_at, glosses, open_page, pick }

with test_tabs

test "the example in README.md runs as it's shown" {
  tab = open_page()
  pick(tab, "Stories", "New story")
  tab.type("Title", "The thief")
  tab.type("Line 1", "Dovune hanota luve zirali.")
  expect glosses(tab, 1) == [
    "dovu-ne: dog-DOER (one reading)",
    "hano-ta: cook-PAST (to choose)",
    "luve: fish (one reading)",
    "zirali: ? (unknown)",
  ]

  tab.press("enter")
  expect tab.is_focused("Translation of line 1")
  tab.type("Translation of line 1", "The dog is snatching a fish by the fire.")
  confirm(tab, 1, 2, fire_at)
  choose_word(tab, 1, 4)
  tab.click("Cut as zira-li")
  tab.type("Meaning of zira", "snatch")
  tab.type("Type of zira", "verb")
  tab.click("Add and confirm")

  tab.click("Print")
  expect tab.is_visible("Print this story")
  expect copy_as_text(tab).trim() == """
    The thief
    In Sovemi, an invented language. This is a sample, not a community's story.

    1   Dovune hanota luve zirali.
        dovu-ne    hano-ta  luve  zira  -li
        dog -DOER  fire-at  fish  snatch-NOW
        ‘The dog is snatching a fish by the fire.’

    DOER = the one who does something to another
    NOW = it is happening
    """
}
