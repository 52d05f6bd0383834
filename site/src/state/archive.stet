// The languages and stories that are saved in this browser, and which of them is open. Every change
// to them goes through this file.
import json { Json }
import page
import storage
import extra/undo
import ../rules/dictionary { Dictionary }
import ../rules/languages { Language }
import ../rules/sample_stories
import ../rules/stories { Story }
import ./screens { Screen }

// `position` is the story's place in its language's list.
data Filed is Json { language_id: Text, position: Int, story: Story }

pub data Listed { key id: Text, name: Text }

// All that Undo brings back, including the place where the change was made.
data Snapshot {
  languages: Map<Text, Frozen<Language>>,
  stories: Map<Text, Frozen<Filed>>,
  story_id: Text,
  screen: Screen,
}

// Each story is a record of its own, so a keystroke only saves that story.
live saved_languages =
  storage.records<Frozen<Language>>("languages", on.outside_change: forget_steps())

live saved_stories = storage.records<Frozen<Filed>>("stories", on.outside_change: forget_steps())

// Each tab has its own story open. A new one starts where the last was left.
var wanted_story = Storage.get(:local, "open story") else ""

var history = undo.History<Snapshot>.new(max_steps: 200)

// Changes that give the same name one after another are undone together, as a burst of typing is.
var open_step = ""

pub live can_undo = @history.can_undo()
pub live can_redo = @history.can_redo()

pub live is_loading = @saved_languages.is_loading or @saved_stories.is_loading
pub live is_unavailable = @saved_languages.is_unavailable
pub live unreadable_count = @saved_languages.unreadable.size + @saved_stories.unreadable.size

pub live language_id = @saved_languages.all.keys().first() else ""

pub live language = @saved_languages.all.get(@language_id)
  else Frozen.of(Language { name: "", dictionary: Dictionary {} })

live shelf = @saved_stories.all
  .map((id, filed) => (id, filed))
  .filter(((_, filed)) => filed.language_id == @language_id)
  .sorted_by(((_, filed)) => filed.position)

pub live stories = @shelf.map(((_, filed)) => filed.story)
pub live story_list = @shelf.map(((id, filed)) => Listed { id, name: filed.story.name() })
pub live story_id = wanted_or_first(@wanted_story, @story_list)
pub live story = @saved_stories.all.get(@story_id)?.story else Story {}

fn wanted_or_first(wanted: Str, listed: [Listed]) -> Text {
  if listed.any(item => item.id == wanted) { wanted } else { listed.first()?.id else "" }
}

task start_with_the_sample {
  run while not @is_loading and @saved_languages.all.is_empty()

  add_language(sample_stories.language(), [sample_stories.dog_and_fish(), sample_stories.rain()])
}

pub fn open_story(id: Str) {
  @wanted_story = id
  _ = Storage.set(:local, "open story", id)
}

fn add_language(added: Language, its_stories: [Story]) {
  id = page.uuid()
  @saved_languages.set(id, Frozen.of(added))
  for position, one in its_stories { _ = file(Filed { language_id: id, position, story: one }) }
}

fn file(take filed: Filed) -> Text {
  id = page.uuid()
  @saved_stories.set(id, Frozen.of(filed))
  id
}

fn file_blank_story() {
  position = if @shelf.last() is some((_, last)) { last.position + 1 } else { 0 }
  open_story(file(Filed { language_id: @language_id, position, story: Story {} }))
}

pub fn add_story() { as_step("", () => file_blank_story()) }

pub fn remove_story() { as_step("", () => @saved_stories.remove(@story_id)) }

// A language with no stories shows a blank one, which is saved once it's written in.
pub fn change_story(change: fn(edit Story), step: Str = "") {
  as_step(step, () => {
    if @shelf.is_empty() { file_blank_story() }
    @saved_stories.change(@story_id, saved => saved.edit_value(filed => change(edit filed.story)))
  })
}

pub fn change_dictionary(change: fn(edit Dictionary), step: Str = "") {
  as_step(step, () => {
    @saved_languages.change(
      @language_id,
      saved => saved.edit_value(it => change(edit it.dictionary)),
    )
  })
}

fn as_step(name: Str, change: fn()) {
  if name != "" and name == @open_step { return change() }
  before = snapshot()
  change()
  if snapshot() != before {
    @history.record(before)
    @open_step = name
  }
}

pub fn end_step() { @open_step = "" }

// Undoing past another tab's change would erase it.
fn forget_steps() {
  @history.clear()
  end_step()
}

pub fn undo_step() {
  var state = snapshot()
  if @history.undo(edit state) { restore(state) }
}

pub fn redo_step() {
  var state = snapshot()
  if @history.redo(edit state) { restore(state) }
}

fn snapshot() -> Snapshot {
  Snapshot {
    languages: @saved_languages.all,
    stories: @saved_stories.all,
    story_id: @story_id,
    screen: screens.current,
  }
}

fn restore(state: Snapshot) {
  for (id, wanted) in differences(@saved_languages.all, state.languages) {
    if wanted is some(it) { @saved_languages.set(id, it) } else { @saved_languages.remove(id) }
  }

  for (id, wanted) in differences(@saved_stories.all, state.stories) {
    if wanted is some(it) { @saved_stories.set(id, it) } else { @saved_stories.remove(id) }
  }

  open_story(state.story_id)
  screens.show(state.screen)
  end_step()
}

// The records that have to change, each with its wanted value, or with none if it has to go.
fn differences<T: Copy + Equal + Owned>(
  now: Map<Text, T>,
  wanted: Map<Text, T>,
) -> List<(Text, T?)> {
  ids = wanted.keys() + now.keys().filter(id => not wanted.has(id))
  ids.filter(id => now.get(id) != wanted.get(id)).map(id => (id, copy wanted.get(id)))
}
