// The language and the story that are open in this tab.
import ../rules/dictionary { Dictionary }
import ../rules/languages { Language }
import ../rules/stories { Story }
import ./archive

pub data Listed { key id: Text, name: Text }

// Each tab has its own story open. A new one starts where the last was left.
var wanted_language = Storage.get(:local, "open language") else ""
var wanted_story = Storage.get(:local, "open story") else ""

pub live language_list = archive.languages
  .map((id, it) => Listed { id, name: it.name })
  .sorted_by(listed => copy listed.name)

pub live language_id = wanted_or_first(@wanted_language, @language_list)

pub live other_names =
  @language_list.filter(listed => listed.id != @language_id).map(listed => listed.name)

pub live language = archive.languages.get(@language_id)
  else Frozen.of(Language { name: "", dictionary: Dictionary {} })

// The language's stories with their ids, in order.
live shelf = archive.stories
  .map((id, filed) => (id, filed))
  .filter(((_, filed)) => filed.language_id == @language_id)
  .sorted_by(((_, filed)) => filed.position)

// Their unconfirmed words may have been found with other marks than the language has now.
pub live stories_as_saved = @shelf.map(((_, filed)) => filed.story)

pub live marks = @language.marks else @language.marks_for(@stories_as_saved)
pub live story_list = @shelf.map(((id, filed)) => Listed { id, name: filed.story.name() })
pub live story_id = wanted_or_first(@wanted_story, @story_list)
pub live other_records = @shelf.filter(((id, _)) => id != @story_id).map(((_, filed)) => filed)

// The story as it's shown, with its words found by the language's marks. A language that has no
// stories shows a blank one.
pub live story = archive.stories.get(@story_id)?.story_with(@marks) else Story {}

// Where a new story goes in the list.
pub fn next_position() -> Int {
  if @shelf.last() is some((_, last)) { last.position + 1 } else { 0 }
}

fn wanted_or_first(wanted: Str, listed: [Listed]) -> Text {
  if listed.any(item => item.id == wanted) { wanted } else { listed.first()?.id else "" }
}

// A language that's only open for being first would be left as soon as the list's order changed.
task stay_in_the_open_language {
  run while not archive.is_loading and @language_id != "" and @language_id != @wanted_language

  open_language(copy @language_id)
}

pub fn open_language(id: Str) {
  @wanted_language = id
  _ = Storage.set(:local, "open language", id)
}

pub fn open_story(id: Str) {
  @wanted_story = id
  _ = Storage.set(:local, "open story", id)
}
