import test_tabs { BrowserTab, css, role, wait }
import ./helpers {
  choose_word, confirm, delete_language, fire_at, meanings, open_copy, open_page, pick, reload,
  reload_once_saved, save_copy, sentences, start_language, story_key,
}
import ./rules/copies
import ./rules/languages { Language }

with test_tabs

const label = "Sovemi is an invented language."

test "a new language shares nothing with the sample, and isn't called invented" {
  tab = open_page()
  tab.click("Start your own language")
  expect tab.is_disabled("Start")
  tab.type("Name of the language", " Ours ")
  tab.click("Start")
  expect sentences(tab) == [""] and tab.count(css(".notice")) == 0

  tab.type("Line 1", "omi")
  expect meanings(tab, 1) == "?"
  choose_word(tab, 1, 1)
  tab.type("Meaning of omi", "water")
  tab.type("Type of omi", "noun")
  tab.click("Add and confirm")
  reload_once_saved(tab)
  expect meanings(tab, 1) == "water"

  pick(tab, "Languages", "Sovemi")
  expect meanings(tab, 2) == "grandmother DOER fish many cook PAST" and tab.is_visible(label)
}

test "a language can be renamed, but the sample can't" {
  tab = open_page()
  pick(tab, "Languages", "Language settings")
  expect tab.is_disabled("Name of the language")
  tab.click("Cancel")
  start_language(tab, "Ours")
  pick(tab, "Languages", "Language settings")
  tab.type("Name of the language", "Theirs")
  tab.click("Save")
  tab.click("Languages")
  expect tab.texts(role(:menuitemradio)) == ["Sovemi", "Theirs"]
}

test "deleting the only language brings a fresh sample, and can be undone" {
  tab = open_page()
  tab.type("Title", "Mine")
  pick(tab, "Languages", "Delete this language")
  expect tab.has_text(css("dialog"), "Its dictionary and 3 stories will be removed")
  tab.click("Delete")
  expect tab.value("Title") == "The dog and the fish"
  tab.click("Undo")
  expect tab.value("Title") == "Mine"
  tab.click("Languages")
  expect tab.texts(role(:menuitemradio)) == ["Sovemi"]
}

test "a deleted language's stories are erased from the browser" {
  tab = open_page()
  pick(tab, "Stories", "Waiting out the rain")
  wait(1s)
  key = story_key(tab)
  expect tab.stored_file(key) is not none
  delete_language(tab)
  wait(1s)
  expect tab.stored_file(key) is none
}

test "a saved copy opens beside the language that it came from, with its confirmed readings" {
  tab = open_page()
  confirm(tab, 2, 3, fire_at)
  file = save_copy(tab)
  tab.type("Line 2", "Omi")

  expect file.name == "Sovemi.json"
  tab.add_file(file.name, "application/json", file.body)
  pick(tab, "Languages", "Save or open a copy")
  tab.type(css("input[type=file]"), file.name)
  wait(1s)
  expect tab.is_visible("Sovemi (2) is an invented language.") and tab.count(css("dialog")) == 0
  expect meanings(tab, 2) == "grandmother DOER fish many fire at"
  pick(tab, "Languages", "Sovemi")
  expect meanings(tab, 2) == "grandmother"
}

test "a file that isn't a copy changes nothing" {
  tab = open_page()
  tab.add_file("photo.json", "application/json", [255, 0, 1])
  pick(tab, "Languages", "Save or open a copy")
  tab.type(css("input[type=file]"), "photo.json")
  wait(1s)
  expect tab.texts(role(:alert))
    == ["“photo.json” isn't a copy that this page saved, or it's damaged."]
  tab.click("Done")
  expect tab.is_disabled("Undo")
}

test "renaming a language leaves it open, after another was deleted" {
  tab = open_page()
  start_language(tab, "Ours")
  tab.type("Line 1", "omi")
  start_language(tab, "Spare")
  delete_language(tab)
  rename(tab, "Theirs")
  expect sentences(tab) == ["omi"]
}

type ListChange = renamed_here | renamed_elsewhere | added_elsewhere

fn rename(tab: BrowserTab, name: Str) {
  pick(tab, "Languages", "Language settings")
  tab.type("Name of the language", name)
  tab.click("Save")
}

test "however a language came to be open, it stays open when the list changes" {
  is_deleted_here = each(true, false)
  change = each(ListChange.all)
  tab = open_page()
  start_language(tab, "Ours")
  tab.type("Line 1", "omi")
  start_language(tab, "Spare")
  wait(1s)
  other = open_page()
  deleter = if is_deleted_here { tab } else { other }
  delete_language(deleter)
  wait(1s)

  match change {
    :renamed_here => rename(tab, "Theirs")
    :renamed_elsewhere => rename(other, "Theirs")
    :added_elsewhere => start_language(other, "Another")
  }

  wait(1s)
  expect sentences(tab) == ["omi"]
}

test "a rename to another language's name is refused, but a language may keep its own" {
  tab = open_page()
  start_language(tab, "Ours")
  rename(tab, "Sovemi")
  expect tab.texts(role(:alert)) == ["Another language has that name."]
  tab.click("Cancel")

  pick(tab, "Languages", "Language settings")
  tab.type("Special letters", "ə")
  tab.click("Save")
  expect tab.count(css("dialog")) == 0
  tab.type("Line 1", "omi")
  expect tab.texts(css(".letter-keys button")) == ["ə"]
  expect listed_names(tab) == ["Ours", "Sovemi"]
}

fn listed_names(tab: BrowserTab) -> List<Text> {
  tab.click("Languages")
  names = tab.texts(role(:menuitemradio))
  tab.press("escape")
  names
}

type Naming = started | opened | renamed

test "however languages get their names, the menu lists no name twice" {
  set_time_limit(120s)
  naming = each(Naming.all)
  tab = open_page()
  start_language(tab, "Ours")
  for name in ["Ours", "Sovemi", " Ours ", "Sovemi (2)", "Theirs", "Theirs"] {
    match naming {
      :started => start_language(tab, name)
      :opened => open_copy(tab, copies.write(Language(name.trim()), []))
      :renamed => {
        start_language(tab, "Spare")
        rename(tab, name)
        if tab.is_visible("Cancel") { tab.click("Cancel") }
      }
    }

    names = listed_names(tab)
    expect names.filter(listed => names.count(other => other == listed) > 1) == []
  }
}

fn delete_in_another_tab() -> BrowserTab {
  wait(1s)
  other = open_page()
  delete_language(other)
  wait(1s)
  other
}

test "a language's settings close when another tab deletes it" {
  tab = open_page()
  start_language(tab, "Mine")
  pick(tab, "Languages", "Language settings")
  tab.hide()
  _ = delete_in_another_tab()
  tab.show()
  expect tab.count(css("dialog")) == 0

  reload(tab)
  expect listed_names(tab) == ["Sovemi"]
  pick(tab, "Languages", "Language settings")
  expect tab.value("Special letters") == "ŋ"
  expect not tab.is_checked("An apostrophe is a letter")
    and not tab.is_checked("A colon is a letter")
}

// The presses that open each form that can change a language.
const forms: List<List<Text>> = [
  ["Languages", "Language settings"],
  ["'ko: ? (unknown)", "Language settings"],
  ["'ko: ? (unknown)"],
  ["Dictionary", "New stem"],
  ["Dictionary", "New prefix"],
  ["Dictionary", "New ending"],
  ["Dictionary", "Import"],
  ["Part order", "New group"],
  ["Part order", "Change Time"],
  ["Part order", "Change doubling"],
]

test "no form outlasts its language, or comes back with it" {
  set_time_limit(120s)
  presses = each(forms)
  tab = open_page()
  start_language(tab, "Mine")
  tab.type("Line 1", "‘ko")
  for target in presses { tab.click(target) }
  expect tab.count(css("form")) > 0

  other = delete_in_another_tab()
  expect tab.count(css("form")) == 0 and tab.is_visible(label)
  other.click("Undo")
  wait(1s)
  pick(tab, "Languages", "Mine")
  expect tab.count(css("form")) == 0
}

test "a form stays open when another tab deletes a language that it isn't for" {
  item = each("New language", "Language settings")
  tab = open_page()
  start_language(tab, "Mine")
  pick(tab, "Languages", item)
  tab.type("Name of the language", "Ours")
  wait(1s)
  other = open_page()
  if item == "Language settings" { pick(other, "Languages", "Sovemi") }
  delete_language(other)
  wait(1s)
  tab.press_in("Name of the language", "enter")
  expect listed_names(tab).has("Ours") and not listed_names(tab).has("Mine")
}

test "a yes deletes no other language, if another tab has deleted the one that was asked about" {
  tab = open_page()
  tab.press_in("Title", "end")
  tab.press("!")
  start_language(tab, "Mine")
  pick(tab, "Languages", "Delete this language")
  _ = delete_in_another_tab()
  tab.click("Delete")
  reload_once_saved(tab)
  expect listed_names(tab) == ["Sovemi"]
  tab.click("Stories")
  expect tab.texts(role(:menuitemradio))[0] == "The dog and the fish!"
}

test "a special letter that's listed twice gets one button, and a comma gets none" {
  tab = open_page()
  pick(tab, "Languages", "Language settings")
  tab.type("Special letters", "ŋ, ä, ŋ")
  tab.click("Save")
  tab.focus("Line 1")
  expect tab.texts(css(".line:first-child .letter-keys button")) == ["ŋ", "ä"]
}
