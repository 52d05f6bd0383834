import test_tabs { BrowserTab, css, role }
import ./helpers { glosses, meanings, open_northern, row }

with test_tabs

test "a word's prefixes are shown before its stem, each with its meaning" {
  tab = open_northern("Ŋaniisata ŋa-ni-isa-ta tayenta ŋamofuzuli")
  expect glosses(tab, 1) == [
    "ŋa-ni-isa-ta: I-him-see-PAST (one reading)",
    "ŋa-ni-isa-ta: I-him-see-PAST (one reading)",
    "ta-yen-ta: they-walk-PAST (one reading)",
    "ŋa-mofu-zu-li: I-full-become-NOW (one reading)",
  ]
  expect row(tab, 1, ".form") == "ŋa- ni- isa -ta ŋa- ni- isa -ta ta- yen -ta ŋa- mofu -zu -li"
  expect tab.texts(css(".line .part:not(.added) .form")) == ["isa", "isa", "yen", "mofu"]

  tab.type("Line 1", "niŋaisata ŋatayenta ŋaomi ŋamofu ŋata")
  expect meanings(tab, 1) == "? ? ? ? ?"
}

fn chain(tab: BrowserTab) -> Text { tab.texts(css(".chain h3, .chain > .stem")).join(", ") }

// Moves the group that's at this place in its side's list, counting from 1.
fn move_group(tab: BrowserTab, side: Str, place: Int, keys: Str) {
  tab.focus(
    css("[aria-label='Groups of {side}'] li:nth-child({place}) button:first-of-type:not(.ghost)")
  )
  for key in "space {keys} space".words() { tab.press(key) }
}

test "prefix groups are above the stem, and no group moves across it" {
  tab = open_northern("ŋaniisata niŋaisata")
  tab.click("Part order")
  expect chain(tab) == "Person, Object, The stem, Verb maker, Case, Time"
  expect tab.texts(css(".chain .form"))[..4] == ["ŋa-", "ta-", "ni-", "-zu"]
  move_group(tab, "prefixes", 1, "down down down")
  move_group(tab, "endings", 2, "up up up")
  expect chain(tab) == "Object, Person, The stem, Case, Verb maker, Time"
  tab.click("Story")
  expect meanings(tab, 1) == "? him I see PAST"
}

test "a group's side is chosen when it's made, and its name is its own on both sides" {
  tab = open_northern("")
  tab.click("Part order")
  tab.click("New group")
  tab.type("Name", "case")
  tab.type("They turn the word into", "verb")
  tab.type("It holds", "prefixes")
  expect not tab.is_visible("They turn the word into")
  tab.click("nouns")
  tab.click("Save")
  expect tab.texts(role(:alert)) == ["Another group has that name."]
  tab.type("Name", "Class")
  tab.click("Save")
  expect chain(tab) == "Person, Object, Class, The stem, Verb maker, Case, Time"
  expect tab.texts(css(".about small"))[2] == "On nouns" and tab.is_visible("No prefixes yet")

  tab.click("Change Class")
  expect not tab.is_visible("It holds")
  tab.click("Cancel")
  tab.click("Undo")
  expect chain(tab) == "Person, Object, The stem, Verb maker, Case, Time"
}
