// The languages and stories that are saved in this browser, and which of them is open. Every change
// to them goes through this file.
import json { Json }
import page
import storage
import ../rules/dictionary { Dictionary }
import ../rules/languages { Language, unused_name }
import ../rules/marks { Marks }
import ../rules/respelling { respelled }
import ../rules/sample_stories
import ../rules/stories { Story }
import ../rules/tallies { Tally }
import ./history

// `position` is the story's place in its language's list. `marks` are those that its words were
// last found with. So changing a box writes to no story, and each is respelled when it's opened.
data Filed { language_id: Text, position: Int, story: Story, marks: Marks? = none }
Filed is Json { is_saved = true }

fn Filed.story_with(self, wanted: Marks) -> Story {
  if @marks == wanted { @story } else { respelled(@story, wanted) }
}

pub data Listed { key id: Text, name: Text }

// Each story is a record of its own, so a keystroke only saves that story. Another tab's change
// clears Undo, since undoing past it would erase it.
live saved_languages =
  storage.records<Frozen<Language>>("languages", on.outside_change: history.clear())

live saved_stories = storage.records<Frozen<Filed>>("stories", on.outside_change: history.clear())

// Each tab has its own story open. A new one starts where the last was left.
var wanted_language = Storage.get(:local, "open language") else ""
var wanted_story = Storage.get(:local, "open story") else ""

pub live is_loading = @saved_languages.is_loading or @saved_stories.is_loading
pub live is_unavailable = @saved_languages.is_unavailable
pub live unreadable_count = @saved_languages.unreadable.size + @saved_stories.unreadable.size

pub live language_list = @saved_languages.all
  .map((id, it) => Listed { id, name: it.name })
  .sorted_by(listed => copy listed.name)

pub live language_id = wanted_or_first(@wanted_language, @language_list)

pub live other_names =
  @language_list.filter(listed => listed.id != @language_id).map(listed => listed.name)

pub live language = @saved_languages.all.get(@language_id)
  else Frozen.of(Language { name: "", dictionary: Dictionary {} })

live shelf = @saved_stories.all
  .map((id, filed) => (id, filed))
  .filter(((_, filed)) => filed.language_id == @language_id)
  .sorted_by(((_, filed)) => filed.position)

// These are as they were saved, so their unconfirmed words may have been found with other marks.
pub live stories = @shelf.map(((_, filed)) => filed.story)
pub live marks = @language.marks else @language.marks_for(@stories)
pub live story_list = @shelf.map(((id, filed)) => Listed { id, name: filed.story.name() })
pub live story_id = wanted_or_first(@wanted_story, @story_list)
pub live story = @saved_stories.all.get(@story_id)?.story_with(@marks) else Story {}

// A keystroke only changes the open story, so the others aren't counted again for it.
live other_stories = @shelf.filter(((id, _)) => id != @story_id).map(((_, filed)) => filed)
live tally_elsewhere = Tally(@other_stories.map(filed => filed.story))
pub live tally = @tally_elsewhere.including([@story])

fn wanted_or_first(wanted: Str, listed: [Listed]) -> Text {
  if listed.any(item => item.id == wanted) { wanted } else { listed.first()?.id else "" }
}

task start_with_the_sample {
  run while not @is_loading and @saved_languages.all.is_empty()

  file_language(sample_stories.language(), [
    sample_stories.dog_and_fish(), sample_stories.rain(), sample_stories.long_walk(),
  ])
}

// An earlier language's boxes are worked out once, so that a new entry can't tick one afterward.
task give_earlier_languages_their_boxes {
  run while not @is_loading
    and not @saved_stories.is_unavailable
    and @saved_languages.all.any((_, it) => it.marks is none)

  for id, earlier in copy @saved_languages.all {
    if earlier.marks is not none { continue }
    its_own = @saved_stories.all.values().filter(filed => filed.language_id == id)
    used = earlier.marks_for(its_own.map(filed => filed.story))
    @saved_languages.set(id, Frozen.of(Language { ..earlier, marks: used }))
  }
}

// A language that's only open for being first would be left as soon as the list's order changed.
task stay_in_the_open_language {
  run while not @is_loading and @language_id != "" and @language_id != @wanted_language

  open_language(copy @language_id)
}

pub fn open_language(id: Str) {
  @wanted_language = id
  _ = Storage.set(:local, "open language", id)
}

pub fn open_story(id: Str) {
  @wanted_story = id
  _ = Storage.set(:local, "open story", id)
}

fn file_language(take added: Language, its_stories: [Story]) {
  id = page.uuid()
  added.name = unused_name(added.name, @language_list.map(listed => listed.name))
  @saved_languages.set(id, Frozen.of(added))
  for position, one in its_stories {
    _ = file(Filed { language_id: id, position, story: one, marks: added.marks })
  }

  open_language(id)
}

fn file(take filed: Filed) -> Text {
  id = page.uuid()
  @saved_stories.set(id, Frozen.of(filed))
  id
}

fn file_blank_story() {
  position = if @shelf.last() is some((_, last)) { last.position + 1 } else { 0 }
  open_story(file(Filed { language_id: @language_id, position, story: Story {}, marks: @marks }))
}

pub fn add_language(added: Language, its_stories: [Story]) {
  history.as_step("", () => file_language(added, its_stories))
}

pub fn remove_language() {
  history.as_step("", () => {
    for listed in copy @story_list { @saved_stories.remove(listed.id) }
    @saved_languages.remove(@language_id)
  })
}

pub fn add_story() { history.as_step("", () => file_blank_story()) }

pub fn remove_story() { history.as_step("", () => @saved_stories.remove(@story_id)) }

// A language with no stories shows a blank one, which is saved once it's written in.
pub fn change_story(change: fn(edit Story), step: Str = "") {
  // The change is made to the words that are on the screen. Saving those isn't a step for Undo.
  if copy @saved_stories.all.get(@story_id) is some(stale) and stale.marks != @marks {
    @saved_stories.set(copy @story_id, Frozen.of(Filed { ..stale, story: @story, marks: @marks }))
  }

  history.as_step(step, () => {
    if @shelf.is_empty() { file_blank_story() }
    @saved_stories.change(@story_id, saved => saved.edit_value(filed => change(edit filed.story)))
  })
}

pub fn change_language(change: fn(edit Language), step: Str = "") {
  history.as_step(
    step,
    () => @saved_languages.change(@language_id, saved => saved.edit_value(change)),
  )
}

pub fn change_dictionary(change: fn(edit Dictionary), step: Str = "") {
  change_language(it => change(edit it.dictionary), step)
}

// All the records at one moment.
pub type Contents { languages: Map<Text, Frozen<Language>>, stories: Map<Text, Frozen<Filed>> }

pub fn contents() -> Contents {
  Contents { languages: @saved_languages.all, stories: @saved_stories.all }
}

pub fn restore(earlier: Contents) {
  for (id, wanted) in differences(@saved_languages.all, earlier.languages) {
    if wanted is some(it) { @saved_languages.set(id, it) } else { @saved_languages.remove(id) }
  }

  for (id, wanted) in differences(@saved_stories.all, earlier.stories) {
    if wanted is some(it) { @saved_stories.set(id, it) } else { @saved_stories.remove(id) }
  }
}

// The records that have to change, each with its wanted value, or with none if it has to go.
fn differences<T: Copy + Equal + Owned>(
  now: Map<Text, T>,
  wanted: Map<Text, T>,
) -> List<(Text, T?)> {
  ids = wanted.keys() + now.keys().filter(id => not wanted.has(id))
  ids.filter(id => now.get(id) != wanted.get(id)).map(id => (id, copy wanted.get(id)))
}
