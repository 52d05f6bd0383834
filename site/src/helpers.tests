import test_tabs { BrowserTab, becomes_true, css, open_tab, wait }
import ./rules/copies
import ./rules/hano_language { hano_dictionary }
import ./rules/languages { Language }
import ./rules/northern { northern }

pub fn open_page() -> BrowserTab {
  tab = open_tab("/")
  wait_until_open(tab)
  tab
}

pub fn wait_until_open(tab: BrowserTab) {
  expect becomes_true(5s, () => tab.count(css(".line")) > 0)
}

// One row of a line's glosses, such as its ".form" or its ".meaning".
pub fn row(tab: BrowserTab, line: Int, kind: Str) -> Text {
  tab.texts(css(".line:nth-child({line}) .part {kind}")).join(" ")
}

pub fn meanings(tab: BrowserTab, line: Int) -> Text { row(tab, line, ".meaning") }

// Opens a word's readings. Both numbers count from 1.
pub fn choose_word(tab: BrowserTab, line: Int, word: Int) {
  tab.click(css(".line:nth-child({line}) .word:nth-child({word})"))
}

pub fn statuses(tab: BrowserTab, line: Int) -> Text {
  words = ".line:nth-child({line}) .word"
  List
    .filled_by(tab.count(css(words)), at => {
      tab.attribute(css("{words}:nth-child({at + 1})"), "data-status") else ""
    })
    .join(" ")
}

pub fn progress(tab: BrowserTab) -> Text { tab.texts(css(".progress li")).join(", ") }

pub fn pick(tab: BrowserTab, menu: Str, item: Str) {
  tab.click(menu)
  tab.click(item)
}

pub fn sentences(tab: BrowserTab) -> List<Text> {
  List.filled_by(tab.count(css(".line")), at => tab.value("Line {at + 1}"))
}

// The dictionary's rows that match a search, with their cells joined by "|".
pub fn look_up(tab: BrowserTab, search: Str) -> List<Text> {
  tab.type(css("input[type=search]"), search)
  wait(1s)
  tab.texts(css("tbody td")).chunks(5).list().map(cells => cells.join("|"))
}

pub fn start_language(tab: BrowserTab, name: Str) {
  pick(tab, "Languages", "New language")
  tab.type("Name of the language", name)
  tab.click("Start")
}

pub fn open_copy(tab: BrowserTab, text: Str) {
  tab.add_file("copy.json", "application/json", text.bytes)
  pick(tab, "Languages", "Save or open a copy")
  tab.type(css("input[type=file]"), "copy.json")
  expect becomes_true(5s, () => tab.count(css("dialog")) == 0)
}

// Opens the language that has prefixes, with this as its story's first line.
pub fn open_northern(line: Str) -> BrowserTab {
  tab = open_page()
  open_copy(tab, copies.write(Language { ..Language("Northern"), dictionary: northern() }, []))
  tab.type("Line 1", line)
  tab
}

// Opens the language whose words have several readings, with this as its story's first line.
pub fn open_hano_language(line: Str) -> BrowserTab {
  tab = open_page()
  add_hano_language(tab)
  tab.type("Line 1", line)
  tab
}

pub fn add_hano_language(tab: BrowserTab) {
  open_copy(tab, copies.write(Language { ..Language("Hano"), dictionary: hano_dictionary() }, []))
}

pub fn set_doubling(tab: BrowserTab, kinds: Str, meaning: Str) {
  tab.click("Part order")
  tab.click("Change doubling")
  tab.type("Doubled {kinds}", meaning)
  tab.click("Save")
}

// Whether a word is confirmed, though the dictionary differs. It's on the first line.
pub fn has_padlock(tab: BrowserTab, word: Int) -> Bool {
  tab.count(css(".line:first-child .word:nth-child({word}) [data-tip$=differs]")) == 1
}

// What's read out for each of a line's words, as in "yen-ta: walk-PAST (one reading)".
pub fn glosses(tab: BrowserTab, line: Int) -> List<Text> {
  words = ".line:nth-child({line}) .word"
  List.filled_by(tab.count(css(words)), at => {
    tab.attribute(css("{words}:nth-child({at + 1})"), "aria-label") else ""
  })
}
