import test_tabs { BrowserTab, TestFile, becomes_true, css, open_tab, wait }
import ./rules/copies
import ./rules/hano_language { hano_dictionary }
import ./rules/languages { Language }
import ./rules/northern { northern }

pub fn open_page() -> BrowserTab {
  tab = open_tab("/")
  wait_until_open(tab)
  tab
}

fn wait_until_open(tab: BrowserTab) { expect becomes_true(5s, () => tab.count(css(".line")) > 0) }

pub fn reload(tab: BrowserTab) {
  tab.reload()
  wait_until_open(tab)
}

pub fn reload_once_saved(tab: BrowserTab) {
  wait(1s)
  reload(tab)
}

// The keys that the open language and the open story are saved under.
pub fn language_key(tab: BrowserTab) -> Text {
  "languages/{tab.stored(:local, "open language") else ""}"
}

pub fn story_key(tab: BrowserTab) -> Text { "stories/{tab.stored(:local, "open story") else ""}" }

pub fn saved_text(tab: BrowserTab, key: Str) -> Text {
  wait(1s)
  (tab.stored_file(key) else panic("{key} is saved")).text()
}

pub fn only_download(tab: BrowserTab) -> TestFile {
  [file] = tab.downloads() else panic("one file was downloaded")
  file
}

// One row of a line's glosses, such as its ".form" or its ".meaning".
pub fn row(tab: BrowserTab, line: Int, kind: Str) -> Text {
  tab.texts(css(".line:nth-child({line}) .part {kind}")).join(" ")
}

pub fn meanings(tab: BrowserTab, line: Int) -> Text { row(tab, line, ".meaning") }

// Opens a word's readings. Both numbers count from 1.
pub fn choose_word(tab: BrowserTab, line: Int, word: Int) {
  tab.click(css(".line:nth-child({line}) .word:nth-child({word})"))
}

pub fn statuses(tab: BrowserTab, line: Int) -> Text {
  words = ".line:nth-child({line}) .word"
  List
    .filled_by(tab.count(css(words)), at => {
      tab.attribute(css("{words}:nth-child({at + 1})"), "data-status") else ""
    })
    .join(" ")
}

pub fn progress(tab: BrowserTab) -> Text { tab.texts(css(".progress li")).join(", ") }

pub fn pick(tab: BrowserTab, menu: Str, item: Str) {
  tab.click(menu)
  tab.click(item)
}

pub fn sentences(tab: BrowserTab) -> List<Text> {
  List.filled_by(tab.count(css(".line")), at => tab.value("Line {at + 1}"))
}

// The dictionary's rows that match a search, with their cells joined by "|".
pub fn look_up(tab: BrowserTab, search: Str) -> List<Text> {
  tab.type(css("input[type=search]"), search)
  wait(1s)
  tab.texts(css("tbody td")).chunks(5).list().map(cells => cells.join("|"))
}

pub fn start_language(tab: BrowserTab, name: Str) {
  pick(tab, "Languages", "New language")
  tab.type("Name of the language", name)
  tab.click("Start")
}

pub fn open_copy(tab: BrowserTab, text: Str) {
  tab.add_file("copy.json", "application/json", text.bytes)
  pick(tab, "Languages", "Save or open a copy")
  tab.type(css("input[type=file]"), "copy.json")
  expect becomes_true(5s, () => tab.count(css("dialog")) == 0)
}

pub fn save_copy(tab: BrowserTab) -> TestFile {
  pick(tab, "Languages", "Save or open a copy")
  tab.click("Save a copy")
  tab.click("Done")
  only_download(tab)
}

pub fn save_and_open_copy(tab: BrowserTab) { open_copy(tab, save_copy(tab).text()) }

pub fn delete_story(tab: BrowserTab) {
  pick(tab, "Stories", "Delete this story")
  tab.click("Delete")
}

pub fn delete_language(tab: BrowserTab) {
  pick(tab, "Languages", "Delete this language")
  tab.click("Delete")
}

// Opens the language that has prefixes, with this as its story's first line.
pub fn open_northern(line: Str) -> BrowserTab {
  tab = open_page()
  open_copy(tab, copies.write(Language { ..Language("Northern"), dictionary: northern() }, []))
  tab.type("Line 1", line)
  tab
}

// Opens the language whose words have several readings, with this as its story's first line.
pub fn open_hano_language(line: Str) -> BrowserTab {
  tab = open_page()
  add_hano_language(tab)
  tab.type("Line 1", line)
  tab
}

pub fn add_hano_language(tab: BrowserTab) {
  open_copy(tab, copies.write(Language { ..Language("Hano"), dictionary: hano_dictionary() }, []))
}

pub fn set_doubling(tab: BrowserTab, kinds: Str, meaning: Str) {
  tab.click("Part order")
  tab.click("Change doubling")
  tab.type("Doubled {kinds}", meaning)
  tab.click("Save")
}

// Whether a word is confirmed, though the dictionary differs. It's on the first line.
pub fn has_padlock(tab: BrowserTab, word: Int) -> Bool {
  tab.count(css(".line:first-child .word:nth-child({word}) [data-tip$=differs]")) == 1
}

// What's read out for each of a line's words, as in "yen-ta: walk-PAST (one reading)".
pub fn glosses(tab: BrowserTab, line: Int) -> List<Text> {
  words = ".line:nth-child({line}) .word"
  List.filled_by(tab.count(css(words)), at => {
    tab.attribute(css("{words}:nth-child({at + 1})"), "aria-label") else ""
  })
}
