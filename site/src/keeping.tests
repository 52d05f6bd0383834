// Every way to change the dictionary, and what it does to the stories that are saved.
import test_tabs { BrowserTab, css, wait }
import ./helpers {
  add_entry, choose_word, confirm, fire_at, language_key, look_up, meanings, move_group, open_page,
  pick, saved_text, set_doubling, statuses, story_key,
}

with test_tabs

type Change =
  | add_stem
  | add_ending
  | change_entry
  | delete_entry
  | import_rows
  | add_group
  | move_group
  | change_group
  | delete_group
  | add_prefix
  | require_group
  | change_doubling

// Most of these change how a confirmed word would be read now.
fn make(tab: BrowserTab, change: Change) {
  is_to_groups = change is :add_group | :move_group | :change_group | :delete_group | :require_group
  tab.click(if is_to_groups { "Part order" } else { "Dictionary" })
  match change {
    :add_stem => add_entry(tab, "stem", "hanota", "new", "noun")
    :add_ending => add_entry(tab, "ending", "vami", "new", "Case ending")
    :change_entry => {
      _ = look_up(tab, "hano")
      tab.click("Change hano, fire")
      tab.type("Short meaning", "flame")
      tab.click("Save")
    }
    :delete_entry => {
      _ = look_up(tab, "hano")
      tab.click("Change hano, fire")
      tab.click("Delete")
    }
    :import_rows => {
      tab.click("Import")
      tab.type("Rows", "hanota,ash,noun\nomi,elder,noun\nta,THEN,Time")
      tab.click("Add to the dictionary")
    }
    :add_group => {
      tab.click("New group")
      tab.type("Name", "Question")
      tab.click("verbs")
      tab.click("Save")
    }
    :move_group => move_group(tab, "endings", 6, "up")
    :change_group => {
      tab.click("Change Case")
      tab.click("nouns")
      tab.click("Save")
    }
    :delete_group => {
      tab.click("Change Case")
      tab.click("Delete, with 5 endings")
    }
    :add_prefix => add_entry(tab, "prefix", "hano", "new", "Person prefix")
    :require_group => {
      tab.click("Change Person")
      tab.click("Required")
      tab.click("Save")
    }
    :change_doubling => set_doubling(tab, "verbs", "")
  }
}

// Opens a story, and returns the key that it's saved under.
fn open_story(tab: BrowserTab, title: Str) -> Text {
  pick(tab, "Stories", title)
  story_key(tab)
}

fn expect_still_confirmed(tab: BrowserTab) {
  expect meanings(tab, 1) == "grandmother child two with river to walk away PAST"
  expect statuses(tab, 1) == "confirmed confirmed confirmed confirmed"
  expect tab.attribute(css(".line:nth-child(5) .word:nth-child(3)"), "aria-label")
    == "hano-ta: fire-at (confirmed)"
}

test "a change to the dictionary, and its Undo, leave every story byte for byte as it was" {
  set_time_limit(120s)
  change = each(Change.all)
  tab = open_page()
  keys = ["A long walk", "Waiting out the rain", "The dog and the fish"].map(
    title => open_story(tab, title)
  )
  confirm(tab, 5, 3, fire_at)
  stories = keys.map(key => saved_text(tab, key))
  language = saved_text(tab, language_key(tab))

  make(tab, change)
  expect saved_text(tab, language_key(tab)) != language
  expect keys.map(key => saved_text(tab, key)) == stories
  tab.click("Story")
  expect_still_confirmed(tab)

  tab.click("Undo")
  expect saved_text(tab, language_key(tab)) == language
  expect keys.map(key => saved_text(tab, key)) == stories
}

test "one tab's import and another's confirming, at the same moment, are both kept" {
  (writer, importer) = (open_page(), open_page())
  confirm(writer, 5, 3, fire_at)
  make(importer, :import_rows)
  wait(1s)
  importer.click("Story")
  for tab in [writer, importer] {
    expect_still_confirmed(tab)
    expect meanings(tab, 2) == "grandmother DOER fish many fire at"
    choose_word(tab, 2, 3)
    expect tab.texts(css(".choice .meaning"))[0] == "ash"
  }
}

test "adding a part in place changes that word, and nothing else that's saved of the stories" {
  tab = open_page()
  (other, open) = (open_story(tab, "Waiting out the rain"), open_story(tab, "The dog and the fish"))
  confirm(tab, 5, 3, fire_at)
  before = [saved_text(tab, other), saved_text(tab, open)]

  choose_word(tab, 2, 3)
  tab.click("Split it or explain it yourself")
  tab.type("Meaning of hanota", "ash")
  tab.type("Type of hanota", "noun")
  tab.click("Add and confirm")
  expect meanings(tab, 2) == "grandmother DOER fish many ash"
  expect_still_confirmed(tab)

  tab.click("Unconfirm")
  expect [saved_text(tab, other), saved_text(tab, open)] == before
}
