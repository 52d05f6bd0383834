// The languages and stories that are saved in this browser. Only this file writes them, and what a
// person does to them comes through changes.stet.
import json { Json }
import page
import storage
import ../rules/languages { Language, unused_name }
import ../rules/marks { Marks }
import ../rules/respelling { respelled }
import ../rules/stories { Story }
import ./history

// `position` is the story's place in its language's list. `marks` are those that its words were
// last found with. So changing a box writes to no story, and each is respelled when it's opened.
pub data Filed { language_id: Text, position: Int, story: Story, marks: Marks? = none }
pub Filed is Json { is_saved = true }

pub fn Filed.story_with(self, wanted: Marks) -> Story {
  if @marks == wanted { @story } else { respelled(@story, wanted) }
}

// Each story is a record of its own, so a keystroke only saves that story. Another tab's change
// clears Undo, since undoing past it would erase it.
live saved_languages =
  storage.records<Frozen<Language>>("languages", on.outside_change: history.clear())

live saved_stories = storage.records<Frozen<Filed>>("stories", on.outside_change: history.clear())

pub live languages = @saved_languages.all
pub live stories = @saved_stories.all

pub live is_loading = @saved_languages.is_loading or @saved_stories.is_loading
pub live is_unavailable = @saved_languages.is_unavailable
pub live may_lack_stories = @saved_stories.is_unavailable
pub live unreadable_count = @saved_languages.unreadable.size + @saved_stories.unreadable.size

// Returns the language's id. Its name gets a number if it's taken.
pub fn add_language(take added: Language, its_stories: [Story]) -> Text {
  id = page.uuid()
  added.name = unused_name(added.name, @languages.map((_, it) => it.name))
  @saved_languages.set(id, Frozen.of(added))
  for position, story in its_stories {
    _ = add_story(Filed { language_id: id, position, story, marks: added.marks })
  }

  id
}

// Returns the story's id.
pub fn add_story(take filed: Filed) -> Text {
  id = page.uuid()
  @saved_stories.set(id, Frozen.of(filed))
  id
}

pub fn edit_language(id: Str, change: fn(edit Language)) {
  @saved_languages.change(id, saved => saved.edit_value(change))
}

pub fn edit_story(id: Str, change: fn(edit Filed)) {
  @saved_stories.change(id, saved => saved.edit_value(change))
}

pub fn erase_language(id: Str) { @saved_languages.remove(id) }

pub fn erase_story(id: Str) { @saved_stories.remove(id) }

// All the records at one moment.
pub type Contents { languages: Map<Text, Frozen<Language>>, stories: Map<Text, Frozen<Filed>> }

pub fn contents() -> Contents {
  Contents { languages: @saved_languages.all, stories: @saved_stories.all }
}

pub fn restore(earlier: Contents) {
  for (id, wanted) in differences(@saved_languages.all, earlier.languages) {
    if wanted is some(it) { @saved_languages.set(id, it) } else { @saved_languages.remove(id) }
  }

  for (id, wanted) in differences(@saved_stories.all, earlier.stories) {
    if wanted is some(it) { @saved_stories.set(id, it) } else { @saved_stories.remove(id) }
  }
}

// The records that have to change, each with its wanted value, or with none if it has to go.
fn differences<T: Copy + Equal + Owned>(
  now: Map<Text, T>,
  wanted: Map<Text, T>,
) -> List<(Text, T?)> {
  ids = wanted.keys() + now.keys().filter(id => not wanted.has(id))
  ids.filter(id => now.get(id) != wanted.get(id)).map(id => (id, copy wanted.get(id)))
}
