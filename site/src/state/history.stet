// Undo and Redo, for all the languages and stories at once.
import extra/undo
import ./archive { Contents }
import ./following { Followed }
import ./opened
import ./screens { Screen }

// All that Undo brings back, including the place where the change was made.
data Snapshot {
  contents: Contents,
  language_id: Text,
  story_id: Text,
  screen: Screen,
  followed: Followed?,
}

var steps = undo.History<Snapshot>.new(max_steps: 200)

// Changes that give the same name one after another are undone together, as a burst of typing is.
var open_step = ""

pub live can_undo = @steps.can_undo()
pub live can_redo = @steps.can_redo()

pub fn as_step(name: Str, change: fn()) {
  if name != "" and name == @open_step { return change() }
  before = snapshot()
  change()
  if snapshot() != before {
    @steps.record(before)
    @open_step = name
  }
}

pub fn end_step() { @open_step = "" }

pub fn clear() {
  @steps.clear()
  end_step()
}

pub fn undo_step() {
  var state = snapshot()
  if @steps.undo(edit state) { go_back_to(state) }
}

pub fn redo_step() {
  var state = snapshot()
  if @steps.redo(edit state) { go_back_to(state) }
}

fn snapshot() -> Snapshot {
  Snapshot {
    contents: archive.contents(),
    language_id: opened.language_id,
    story_id: opened.story_id,
    screen: screens.current,
    followed: following.current,
  }
}

fn go_back_to(state: Snapshot) {
  archive.restore(state.contents)
  opened.open_language(state.language_id)
  opened.open_story(state.story_id)
  screens.show(state.screen)
  following.go_back_to(state.followed)
  end_step()
}
