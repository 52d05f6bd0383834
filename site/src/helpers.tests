// The steps and questions that the page's tests share. Lines, words and places count from 1.
import test_tabs { BrowserTab, TestFile, becomes_true, css, open_tab, wait }
import ./rules/copies
import ./rules/hano_language { hano_dictionary }
import ./rules/languages { Language }
import ./rules/northern { northern }

// The two readings of hanota, as they're read out.
pub const fire_at = "hano-ta: fire-at"
pub const cook_past = "hano-ta: cook-PAST"

// Opening the page.

pub fn open_page() -> BrowserTab {
  tab = open_tab("/")
  wait_until_open(tab)
  tab
}

fn wait_until_open(tab: BrowserTab) { expect becomes_true(5s, () => tab.count(css(".line")) > 0) }

// Opens a new story in the sample's language, with this as its first line.
pub fn open_new_story(line: Str) -> BrowserTab {
  tab = open_page()
  pick(tab, "Stories", "New story")
  tab.type("Line 1", line)
  tab
}

// Opens the language that has prefixes, with this as its story's first line.
pub fn open_northern(line: Str) -> BrowserTab {
  tab = open_page()
  open_copy(tab, copies.write(Language { ..Language("Northern"), dictionary: northern() }, []))
  tab.type("Line 1", line)
  tab
}

// Opens the language whose words have several readings, with this as its story's first line.
pub fn open_hano_language(line: Str) -> BrowserTab {
  tab = open_page()
  add_hano_language(tab)
  tab.type("Line 1", line)
  tab
}

pub fn add_hano_language(tab: BrowserTab) {
  open_copy(tab, copies.write(Language { ..Language("Hano"), dictionary: hano_dictionary() }, []))
}

pub fn reload(tab: BrowserTab) {
  tab.reload()
  wait_until_open(tab)
}

pub fn reload_once_saved(tab: BrowserTab) {
  wait(1s)
  reload(tab)
}

// Keys and menus.

// `keys` has their names, with spaces between, as in "home right shift+enter".
pub fn press_keys(tab: BrowserTab, keys: Str, times: Int = 1) {
  for _ in 0..times {
    for key in keys.words() { tab.press(key) }
  }
}

// Types at the caret, where `tab.type` would replace all that's in the field.
pub fn type_keys(tab: BrowserTab, text: Str) {
  press_keys(tab, text.char_list().map(c => "{c}".replace(" ", "space")).join(" "))
}

pub fn pick(tab: BrowserTab, menu: Str, item: Str) {
  tab.click(menu)
  tab.click(item)
}

// The story.

// Opens a word's readings.
pub fn choose_word(tab: BrowserTab, line: Int, word: Int) {
  tab.click(css(".line:nth-child({line}) .word:nth-child({word})"))
}

pub fn confirm(tab: BrowserTab, line: Int, word: Int, reading: Str) {
  choose_word(tab, line, word)
  tab.click("Read as {reading}")
}

pub fn confirm_line(tab: BrowserTab, line: Int) {
  pick(tab, "More for line {line}", "Confirm the words with one reading")
}

pub fn delete_story(tab: BrowserTab) {
  pick(tab, "Stories", "Delete this story")
  tab.click("Delete")
}

pub fn sentences(tab: BrowserTab) -> List<Text> {
  List.filled_by(tab.count(css(".line")), at => tab.value("Line {at + 1}"))
}

// One row of a line's glosses, such as its ".form" or its ".meaning".
pub fn row(tab: BrowserTab, line: Int, kind: Str) -> Text {
  tab.texts(css(".line:nth-child({line}) .part {kind}")).join(" ")
}

pub fn meanings(tab: BrowserTab, line: Int) -> Text { row(tab, line, ".meaning") }

// What's read out for each of a line's words, as in "yen-ta: walk-PAST (one reading)".
pub fn glosses(tab: BrowserTab, line: Int) -> List<Text> { of_each_word(tab, line, "aria-label") }

pub fn statuses(tab: BrowserTab, line: Int) -> Text {
  of_each_word(tab, line, "data-status").join(" ")
}

fn of_each_word(tab: BrowserTab, line: Int, attribute: Str) -> List<Text> {
  words = ".line:nth-child({line}) .word"
  List.filled_by(tab.count(css(words)), at => {
    tab.attribute(css("{words}:nth-child({at + 1})"), attribute) else ""
  })
}

// Whether a word is confirmed, though the dictionary differs. It's on the first line.
pub fn has_padlock(tab: BrowserTab, word: Int) -> Bool {
  tab.count(css(".line:first-child .word:nth-child({word}) [data-tip$=differs]")) == 1
}

pub fn progress(tab: BrowserTab) -> Text { tab.texts(css(".progress li")).join(", ") }

// The Dictionary, Part order and Print screens.

// `thing` is "stem", "prefix" or "ending".
pub fn add_entry(tab: BrowserTab, thing: Str, form: Str, meaning: Str, role: Str) {
  tab.click("New {thing}")
  tab.type("Spelling", form)
  tab.type("Short meaning", meaning)
  tab.type("Type of {thing}", role)
  tab.click("Save")
}

// The dictionary's rows that match a search, with their cells joined by "|".
pub fn look_up(tab: BrowserTab, search: Str) -> List<Text> {
  tab.type(css("input[type=search]"), search)
  wait(1s)
  tab.texts(css("tbody td")).chunks(5).list().map(cells => cells.join("|"))
}

// Drags the group that's at this place among the "prefixes" or the "endings", with these keys.
pub fn move_group(tab: BrowserTab, side: Str, place: Int, keys: Str) {
  tab.focus(
    css("[aria-label='Groups of {side}'] li:nth-child({place}) button:first-of-type:not(.ghost)")
  )
  press_keys(tab, "space {keys} space")
}

pub fn set_doubling(tab: BrowserTab, kinds: Str, meaning: Str) {
  tab.click("Part order")
  tab.click("Change doubling")
  tab.type("Doubled {kinds}", meaning)
  tab.click("Save")
}

// As `row`, but on paper.
pub fn printed(tab: BrowserTab, line: Int, kind: Str) -> Text {
  tab.texts(css(".printed-line:nth-of-type({line}) {kind}")).join(" ")
}

pub fn copy_as_text(tab: BrowserTab) -> Text {
  tab.click("Copy as text")
  tab.copied() else ""
}

// Languages, and what's saved of them.

pub fn start_language(tab: BrowserTab, name: Str) {
  pick(tab, "Languages", "New language")
  tab.type("Name of the language", name)
  tab.click("Start")
}

pub fn delete_language(tab: BrowserTab) {
  pick(tab, "Languages", "Delete this language")
  tab.click("Delete")
}

pub fn save_copy(tab: BrowserTab) -> TestFile {
  pick(tab, "Languages", "Save or open a copy")
  tab.click("Save a copy")
  tab.click("Done")
  only_download(tab)
}

pub fn open_copy(tab: BrowserTab, text: Str) {
  tab.add_file("copy.json", "application/json", text.bytes)
  pick(tab, "Languages", "Save or open a copy")
  tab.type(css("input[type=file]"), "copy.json")
  expect becomes_true(5s, () => tab.count(css("dialog")) == 0)
}

pub fn save_and_open_copy(tab: BrowserTab) { open_copy(tab, save_copy(tab).text()) }

pub fn only_download(tab: BrowserTab) -> TestFile {
  [file] = tab.downloads() else panic("one file was downloaded")
  file
}

// The keys that the open language and the open story are saved under.
pub fn language_key(tab: BrowserTab) -> Text {
  "languages/{tab.stored(:local, "open language") else ""}"
}

pub fn story_key(tab: BrowserTab) -> Text { "stories/{tab.stored(:local, "open story") else ""}" }

pub fn saved_text(tab: BrowserTab, key: Str) -> Text {
  wait(1s)
  (tab.stored_file(key) else panic("{key} is saved")).text()
}
