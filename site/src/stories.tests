import test_tabs { css, role, wait }
import ./helpers {
  choose_word, delete_story, meanings, open_page, pick, progress, reload, reload_once_saved,
  sentences, statuses,
}

with test_tabs

test "a new story starts empty, and is the one that's open after a reload" {
  tab = open_page()
  choose_word(tab, 1, 1)
  pick(tab, "Stories", "New story")
  expect tab.is_focused("Title") and sentences(tab) == [""]
  expect progress(tab) == "0 confirmed, 0 one reading, 0 to choose, 0 unknown"
  tab.type("Title", "Night")
  reload_once_saved(tab)
  expect tab.value("Title") == "Night"
  tab.click("Stories")
  expect tab.texts(role(:menuitemradio))
    == ["The dog and the fish", "Waiting out the rain", "A long walk", "Night"]
}

test "going to another story closes the word that was open" {
  tab = open_page()
  choose_word(tab, 1, 1)
  pick(tab, "Stories", "Waiting out the rain")
  expect tab.count(css(".word-panel")) == 0 and meanings(tab, 2) == "child many ? run PAST"
}

test "a story is only deleted after a yes, and the last leaves a blank page to write on" {
  tab = open_page()
  pick(tab, "Stories", "Delete this story")
  tab.press("escape")
  for title in ["The dog and the fish", "Waiting out the rain", "A long walk"] {
    expect tab.value("Title") == title
    delete_story(tab)
  }

  tab.type("Line 1", "Omi")
  expect meanings(tab, 1) == "grandmother" and tab.is_focused("Line 1")
}

test "lines are added, split and deleted" {
  tab = open_page()
  pick(tab, "Stories", "Waiting out the rain")
  tab.type("Line 1", "Ŋeline veshbo. Isata!")
  pick(tab, "More for line 1", "Split into sentences")
  pick(tab, "More for line 3", "Delete this line")
  pick(tab, "More for line 1", "Add a line above")
  pick(tab, "More for line 3", "Add a line below")
  expect sentences(tab) == ["", "Ŋeline veshbo.", "Isata!", "", "Dovuke sefata nomeli."]
  expect tab.is_focused("Line 4") and statuses(tab, 3) == "confirmed"
}

test "two tabs keep their own stories open, and see each other's work" {
  (first, second) = (open_page(), open_page())
  pick(second, "Stories", "Waiting out the rain")
  first.type("Line 1", "Omi")
  second.type("Line 1", "Pela")
  wait(1s)
  expect (first.value("Line 1"), second.value("Line 1")) == ("Omi", "Pela")
  pick(second, "Stories", "The dog and the fish")
  expect second.value("Line 1") == "Omi"
}

test "a word that another tab deleted doesn't lend its reading to a different line" {
  (first, second) = (open_page(), open_page())
  first.type("Line 1", "pelavami")
  wait(1s)
  pick(second, "More for line 1", "Delete this line")
  wait(1s)
  first.type("Line 1", "Omi")
  expect statuses(first, 1) == "one_reading"
}

test "a damaged record is reported and left alone" {
  tab = open_page()
  tab.store_file("stories/damaged", "\{oops".bytes)
  tab.type("Line 1", "Omi")
  wait(1s)
  expect tab.texts(role(:alert)) == ["1 saved item couldn't be read. Nothing has been erased."]
  expect tab.stored_file("stories/damaged")?.text() == "\{oops"
}

test "what the first version kept in the browser still opens, and is saved as the new one" {
  tab = open_page()
  senses = `[{"meaning":"old\twoman","kind":"noun"},{"meaning":"?","kind":"verb"}]`
  word = `{"typed":"Omi","spelling":"omi","confirmed":[{"form":"omi","meaning":"gran\nny"}]}`
  line = `{"id":1,"text":"Omi","words":[` + word + "]}"
  tab.store_file("languages/l", `{"name":"Ours","dictionary":{"stems":{"omi":` + senses + "}}}")
  tab.store_file("stories/s", `{"language_id":"l","position":0,"story":{"lines":[` + line + "]}}")
  reload(tab)
  pick(tab, "Languages", "Ours")
  tab.type("Line 1", "Omi omi")
  expect (meanings(tab, 1), statuses(tab, 1)) == ("gran.ny old.woman", "confirmed one_reading")
  wait(1s)
  expect (tab.stored_file("stories/s")?.text() else "").contains(`"stet_version":2`)
}

test "a yes deletes no other story, if another tab has deleted the one that was asked about" {
  tab = open_page()
  pick(tab, "Stories", "Delete this story")
  wait(1s)
  other = open_page()
  delete_story(other)
  wait(1s)
  tab.click("Delete")
  reload_once_saved(tab)
  tab.click("Stories")
  expect tab.texts(role(:menuitemradio)) == ["Waiting out the rain", "A long walk"]
}
