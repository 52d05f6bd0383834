// What a writer does to the lines of the open story.
import browser
import ../rules/lines { Line, rows_in }
import ../rules/respelling { catch_up }
import ../rules/trails { Trail }
import ./archive
import ./checking
import ./following { Followed }

// Whether the last edit in a field took something out of it.
var was_erasing = false

pub fn sentence_field(line_id: Int) -> HtmlName { "sentence-{line_id}" }
pub fn translation_field(line_id: Int) -> HtmlName { "translation-{line_id}" }

fn go_to_field(id: Str, before_caret: Str) {
  Window.focus(id)
  Window.place_caret(id, before_caret)
}

fn change_line(id: Int, field: Str, change: fn(edit Line)) {
  archive.change_story(
    story => if edit story.line(id) is some(line) { change(edit line) },
    step: field,
  )
}

pub fn retype(id: Int, text: Str, caret: Int, typed: Str) {
  checking.deselect()
  before = copy archive.story.line(id) else return
  var trail = following.trail_for(archive.story_id, before)
  change_line(id, sentence_field(id), line => {
    catch_up(edit line, archive.marks, edit trail)
    line.retype(text, caret, archive.marks, edit trail, typed)
  })

  following.keep(Followed { story_id: archive.story_id, line_id: id, text, trail })
  if not text.has('\n') { return }

  // Rows that go in front of a sentence push it down, and its translation goes with it.
  (rows, rest) = (rows_in(text), text.last_bytes(text.size - caret))
  is_pushed = not before.text.is_blank() and rest.trim() == before.text.trim()
  translated = if is_pushed { rows.size - 1 } else { 0 }
  split(id, rows, translated, after_caret: rest.trim_end())

  // An add-on's edit is reported several times before the page is drawn again. If the field still
  // had all the rows, each report would split them again.
  field = document.get_element_by_id(sentence_field(id))
  if field?.as<HTMLTextAreaElement>() is some(area) { area.value = rows[0] }
}

// A line's words are followed until the cursor leaves it. Its field also loses the focus when the
// writer looks at another tab or window, but it's then still the page's active element.
pub fn notice_focus() {
  line_id = following.current?.line_id else return
  if document.active_element?.id != sentence_field(line_id) { following.forget() }
}

// Starting to erase begins a new step, so that Undo can bring back what had just been typed.
pub fn prepare_to_type(is_erasing: Bool) {
  if is_erasing and not @was_erasing { archive.end_step() }
  @was_erasing = is_erasing
}

pub fn translate(id: Int, text: Str) {
  change_line(id, translation_field(id), line => line.translation = text)
}

// The piece at `translated` gets the line's translation, and the last gets the caret.
pub fn split(id: Int, pieces: [Text], translated: Int = 0, after_caret: Str = "") {
  var last = id, followed = Trail()
  change_line(id, sentence_field(id), line => catch_up(edit line, archive.marks, edit followed))
  archive.change_story(
    story => last = story.split_line(id, pieces, archive.marks, translated),
    step: sentence_field(id),
  )
  following.forget()
  archive.end_step()
  go_to_field(sentence_field(last), pieces.last()?.strip_suffix(after_caret) else "")
}

pub fn add_line() { insert_line(archive.story.lines.size) }

pub fn add_line_above(id: Int) { insert_line(archive.story.find_line(id) else return) }

pub fn add_line_below(id: Int) { insert_line((archive.story.find_line(id) else return) + 1) }

fn insert_line(at: Int) {
  archive.change_story(story => Window.focus(sentence_field(story.insert_line(at))))
}

pub fn remove_line(id: Int) {
  checking.deselect()
  archive.change_story(story => story.remove_line(id))
}

// Goes on to the next line, which is added if this is the last.
pub fn go_past_line(id: Int) {
  at = archive.story.find_line(id) else return
  next = archive.story.lines.get(at + 1) else return add_line()
  go_to_field(sentence_field(next.id), next.text)
}

pub fn go_to_translation(id: Int, text: Str) { go_to_field(translation_field(id), text) }
