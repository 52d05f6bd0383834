// The open story's glosses, and the word that's being checked.
import browser
import widgets/toasts
import ../rules/dictionary { Entry }
import ../rules/glossed_story { gloss_story, next_to_check }
import ../rules/handouts { Handout }
import ../rules/parts { Reading }
import ../rules/respelling { respelled }
import ../rules/stories { Place }
import ../rules/tallies { Tally }
import ./changes
import ./history
import ./opened

pub const panel_id: HtmlName = "word-panel"

pub var selected: Place? = none

// A keystroke only changes the open story, so the others aren't counted again for it.
live tally_elsewhere = Tally(opened.other_records.map(filed => filed.story))
pub live tally = @tally_elsewhere.including([opened.story])

pub live lines = gloss_story(opened.story, opened.language.dictionary, @tally)

// A long story's lines aren't laid out until they're near the window.
pub live is_long = @lines.size > 30

pub live handout = Handout(opened.story, @lines, opened.language)
pub live next = next_to_check(@lines, @selected)

task start_each_story_with_nothing_selected {
  restart on opened.story_id

  deselect()
}

pub fn tile_id(place: Place) -> HtmlName { "word-{place.line}-{place.word}" }

// Selects a word, and leaves the focus on it.
pub fn move_to(place: Place) {
  @selected = place
  Window.focus(tile_id(place))
}

// Selects a word, and takes the focus to its readings.
pub fn open(place: Place) {
  @selected = place
  Window.scroll_into_view(tile_id(place))
  Window.focus(panel_id)
  if @is_long { keep_in_view(place) }
}

// Scrolling to a word has the lines around it laid out over the next frames, which moves it. So
// it's followed until it has come to rest.
action keep_in_view(place: Place) {
  restart if running

  var last_top: F64? = none, still_frames = 0
  while still_frames < 3 {
    _ = await Window.next_frame()
    if @selected != place { return }
    tile = document.get_element_by_id(tile_id(place)) else return
    tile.scroll_into_view(block: :nearest)
    top = tile.get_bounding_client_rect().top + window.scroll_y
    still_frames = if top == last_top { still_frames + 1 } else { 0 }
    last_top = top
  }
}

pub fn open_next() {
  if copy @next is some(place) { open(place) }
}

pub fn close() {
  if @selected is some(place) { Window.focus(tile_id(place)) }
  deselect()
}

pub fn deselect() { @selected = none }

pub fn confirm(place: Place, reading: Reading, step: Str = "") {
  changes.change_story(story => story.confirm(place, reading), step)
}

// A word from before there were boxes only keeps its old spelling while it's confirmed.
pub fn unconfirm(place: Place) {
  changes.change_story(story => {
    if edit story.word(place) is some(word) { word.unconfirm() }
    story = respelled(story, opened.marks)
  })
}

pub fn confirm_everywhere(spelling: Str, reading: Reading) {
  changes.change_story(story => story.confirm_everywhere(spelling, reading))
}

pub fn add_and_confirm(place: Place, reading: Reading, additions: [Entry]) {
  // Of all the story, only the word that the person was explaining is changed.
  claim never uses changes.change_story except [confirm]
  claim before confirm(changed, given, _) { changed == place and given == reading }

  if not additions.is_empty() {
    changes.change_dictionary(dictionary => dictionary.add_missing(additions), step: "add")
    toasts.show("Added {additions.map(entry => entry.headword()).join(", ")} to the dictionary.")
  }

  confirm(place, reading, step: "add")
  history.end_step()
  Window.focus(panel_id)
}

pub fn confirm_line(id: Int) {
  changes.change_story(story => {
    if edit story.line(id) is some(line) { line.confirm_only_readings(opened.language.dictionary) }
  })
}
