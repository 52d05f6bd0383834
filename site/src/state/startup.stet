// What the page saves by itself, once it has read what's there. Neither is a step for Undo.
import ../rules/sample_stories
import ./archive
import ./opened

task start_with_the_sample {
  run while not archive.is_loading and archive.languages.is_empty()

  id = archive.add_language(sample_stories.language(), [
    sample_stories.dog_and_fish(), sample_stories.rain(), sample_stories.long_walk(),
  ])

  opened.open_language(id)
}

// An earlier language's boxes are worked out once, so that a new entry can't tick one afterward.
task give_earlier_languages_their_boxes {
  run while not archive.is_loading
    and not archive.may_lack_stories
    and archive.languages.any((_, it) => it.marks is none)

  for id, earlier in copy archive.languages {
    if earlier.marks is none { give_boxes(id) }
  }
}

pub fn give_boxes(language_id: Str) {
  its_own = archive.stories.values().filter(filed => filed.language_id == language_id)
  archive.edit_language(
    language_id,
    it => it.marks = it.marks_for(its_own.map(filed => filed.story)),
  )
}
