// The languages and stories that are saved in this browser, and which of them is open. Every change
// to them goes through this file.
import json { Json }
import page
import storage
import ../rules/dictionary { Dictionary }
import ../rules/languages { Language }
import ../rules/sample_stories
import ../rules/stories { Story }

// `position` is the story's place in its language's list.
data Filed is Json { language_id: Text, position: Int, story: Story }

pub data Listed { key id: Text, name: Text }

// Each story is a record of its own, so a keystroke only saves that story.
live saved_languages = storage.records<Frozen<Language>>("languages")
live saved_stories = storage.records<Frozen<Filed>>("stories")

// Each tab has its own story open. A new one starts where the last was left.
var wanted_story = Storage.get(:local, "open story") else ""

pub live is_loading = @saved_languages.is_loading or @saved_stories.is_loading
pub live is_unavailable = @saved_languages.is_unavailable
pub live unreadable_count = @saved_languages.unreadable.size + @saved_stories.unreadable.size

pub live language_id = @saved_languages.all.keys().first() else ""

pub live language = @saved_languages.all.get(@language_id)
  else Frozen.of(Language { name: "", dictionary: Dictionary {} })

live shelf = @saved_stories.all
  .map((id, filed) => (id, filed))
  .filter(((_, filed)) => filed.language_id == @language_id)
  .sorted_by(((_, filed)) => filed.position)

pub live story_list = @shelf.map(((id, filed)) => Listed { id, name: filed.story.name() })
pub live story_id = wanted_or_first(@wanted_story, @story_list)
pub live story = @saved_stories.all.get(@story_id)?.story else Story {}

fn wanted_or_first(wanted: Str, listed: [Listed]) -> Text {
  if listed.any(item => item.id == wanted) { wanted } else { listed.first()?.id else "" }
}

task start_with_the_sample {
  run while not @is_loading and @saved_languages.all.is_empty()

  add_language(sample_stories.language(), [sample_stories.dog_and_fish(), sample_stories.rain()])
}

pub fn open_story(id: Str) {
  @wanted_story = id
  _ = Storage.set(:local, "open story", id)
}

fn add_language(added: Language, its_stories: [Story]) {
  id = page.uuid()
  @saved_languages.set(id, Frozen.of(added))
  for position, one in its_stories { _ = file(Filed { language_id: id, position, story: one }) }
}

fn file(take filed: Filed) -> Text {
  id = page.uuid()
  @saved_stories.set(id, Frozen.of(filed))
  id
}

pub fn add_story() {
  position = if @shelf.last() is some((_, last)) { last.position + 1 } else { 0 }
  open_story(file(Filed { language_id: @language_id, position, story: Story {} }))
}

pub fn remove_story() { @saved_stories.remove(@story_id) }

// A language with no stories shows a blank one, which is saved once it's written in.
pub fn change_story(change: fn(edit Story)) {
  if @shelf.is_empty() { add_story() }
  @saved_stories.change(@story_id, saved => saved.edit_value(filed => change(edit filed.story)))
}

pub fn change_dictionary(change: fn(edit Dictionary)) {
  @saved_languages.change(@language_id, saved => saved.edit_value(it => change(edit it.dictionary)))
}
