// The languages and stories that are saved in this browser, and which of them is open. Every change
// to them goes through this file.
import json { Json }
import page
import storage
import ../rules/dictionary { Dictionary }
import ../rules/languages { Language }
import ../rules/sample_stories
import ../rules/stories { Story }

// `position` is the story's place in its language's list.
data Filed is Json { language_id: Text, position: Int, story: Story }

// Each story is a record of its own, so a keystroke only saves that story.
live saved_languages = storage.records<Frozen<Language>>("languages")
live saved_stories = storage.records<Frozen<Filed>>("stories")

pub live is_loading = @saved_languages.is_loading or @saved_stories.is_loading

pub live language_id = @saved_languages.all.keys().first() else ""

pub live language = @saved_languages.all.get(@language_id)
  else Frozen.of(Language { name: "", dictionary: Dictionary {} })

pub live story_ids = @saved_stories.all
  .filter((_, filed) => filed.language_id == @language_id)
  .keys()
  .sorted_by(id => @saved_stories.all.get(id)?.position else 0)

pub live story_id = @story_ids.first() else ""
pub live story = @saved_stories.all.get(@story_id)?.story else Story {}

task start_with_the_sample {
  run while not @is_loading and @saved_languages.all.is_empty()

  add_language(sample_stories.language(), [sample_stories.dog_and_fish(), sample_stories.rain()])
}

fn add_language(added: Language, its_stories: [Story]) {
  id = page.uuid()
  @saved_languages.set(id, Frozen.of(added))
  for position, each_story in its_stories {
    @saved_stories.set(
      page.uuid(),
      Frozen.of(Filed { language_id: id, position, story: each_story }),
    )
  }
}

pub fn change_story(change: fn(edit Story)) {
  @saved_stories.change(@story_id, saved => saved.edit_value(filed => change(edit filed.story)))
}

pub fn change_dictionary(change: fn(edit Dictionary)) {
  @saved_languages.change(@language_id, saved => saved.edit_value(it => change(edit it.dictionary)))
}
