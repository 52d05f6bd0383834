// The changes that a person makes to the open language and story. Each is a step for Undo.
import ../rules/dictionary { Dictionary }
import ../rules/languages { Language }
import ../rules/stories { Story }
import ./archive { Filed }
import ./history
import ./opened

pub fn add_language(added: Language, its_stories: [Story]) {
  history.as_step("", () => opened.open_language(archive.add_language(added, its_stories)))
}

pub fn change_language(change: fn(edit Language), step: Str = "") {
  history.as_step(step, () => archive.edit_language(opened.language_id, change))
}

pub fn change_dictionary(change: fn(edit Dictionary), step: Str = "") {
  change_language(it => change(edit it.dictionary), step)
}

pub fn remove_language() {
  history.as_step("", () => {
    for listed in copy opened.story_list { archive.erase_story(listed.id) }
    archive.erase_language(opened.language_id)
  })
}

pub fn add_story() { history.as_step("", () => open_blank_story()) }

fn open_blank_story() {
  id = archive.add_story(Filed {
    language_id: opened.language_id,
    position: opened.next_position(),
    story: Story {},
    marks: opened.marks,
  })

  opened.open_story(id)
}

// The blank story that's shown in a language with none is saved once it's written in.
pub fn change_story(change: fn(edit Story), step: Str = "") {
  save_story_as_shown()
  history.as_step(step, () => {
    if opened.story_list.is_empty() { open_blank_story() }
    archive.edit_story(opened.story_id, filed => change(edit filed.story))
  })
}

// A change is made to the words that are on the screen, but a story that was saved with other marks
// has other words. Replacing those changes nothing that a person can see, so it isn't a step.
fn save_story_as_shown() {
  saved = archive.stories.get(opened.story_id) else return
  if saved.marks == opened.marks { return }
  shown = Filed { ..saved, story: opened.story, marks: opened.marks }
  archive.edit_story(opened.story_id, filed => filed = copy shown)
}

pub fn remove_story() {
  history.as_step("", () => archive.erase_story(opened.story_id))
}
