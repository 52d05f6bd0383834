// What a writer does to the lines of the open story.
import browser
import ../rules/editing { Input, Pieces }
import ../rules/lines { Line }
import ./changes
import ./checking
import ./following { Followed }
import ./history
import ./opened

// Whether the last edit in a field took something out of it.
var was_erasing = false

pub fn sentence_field(line_id: Int) -> HtmlName { "sentence-{line_id}" }
pub fn translation_field(line_id: Int) -> HtmlName { "translation-{line_id}" }

fn go_to_field(id: Str, before_caret: Str) {
  Window.focus(id)
  Window.place_caret(id, before_caret)
}

fn change_line(id: Int, field: Str, change: fn(edit Line)) {
  changes.change_story(
    story => if edit story.line(id) is some(line) { change(edit line) },
    step: field,
  )
}

pub fn retype(id: Int, input: Input) {
  checking.deselect()
  before = copy opened.story.line(id) else return
  var trail = following.trail_for(opened.story_id, before)
  change_line(id, sentence_field(id), line => {
    editing.type_in(edit line, input, opened.marks, edit trail)
  })

  following.keep(Followed { story_id: opened.story_id, line_id: id, text: input.text, trail })
  if input.text.has('\n') { split_rows(id, Pieces.of_rows(input, before.text)) }
}

fn split_rows(id: Int, rows: Pieces) {
  split(id, rows)

  // An add-on's edit is reported several times before the page is drawn again. If the field still
  // had all the rows, each report would split them again.
  field = document.get_element_by_id(sentence_field(id))
  if field?.as<HTMLTextAreaElement>() is some(area) { area.value = rows.texts[0] }
}

pub fn split(id: Int, pieces: Pieces) {
  var last = id
  changes.change_story(
    story => last = editing.split(edit story, id, pieces, opened.marks),
    step: sentence_field(id),
  )
  following.forget()
  history.end_step()
  go_to_field(sentence_field(last), pieces.before_caret())
}

// A line's words are followed until the cursor leaves it. Its field also loses the focus when the
// writer looks at another tab or window, but it's then still the page's active element.
pub fn notice_focus() {
  line_id = following.current?.line_id else return
  if document.active_element?.id != sentence_field(line_id) { following.forget() }
}

// Starting to erase begins a new step, so that Undo can bring back what had just been typed.
pub fn prepare_to_type(is_erasing: Bool) {
  if is_erasing and not @was_erasing { history.end_step() }
  @was_erasing = is_erasing
}

pub fn translate(id: Int, text: Str) {
  change_line(id, translation_field(id), line => line.translation = text)
}

pub fn add_line() { insert_line(opened.story.lines.size) }

pub fn add_line_above(id: Int) { insert_line(opened.story.find_line(id) else return) }

pub fn add_line_below(id: Int) { insert_line((opened.story.find_line(id) else return) + 1) }

fn insert_line(at: Int) {
  changes.change_story(story => Window.focus(sentence_field(story.insert_line(at))))
}

pub fn remove_line(id: Int) {
  checking.deselect()
  changes.change_story(story => story.remove_line(id))
}

// Goes on to the next line, which is added if this is the last.
pub fn go_past_line(id: Int) {
  at = opened.story.find_line(id) else return
  next = opened.story.lines.get(at + 1) else return add_line()
  go_to_field(sentence_field(next.id), next.text)
}

pub fn go_to_translation(id: Int, text: Str) { go_to_field(translation_field(id), text) }
