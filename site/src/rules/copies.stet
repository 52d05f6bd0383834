// A file that holds a whole language: its dictionary, its stories and their confirmed readings.
import json { Json }
import ./languages { Language }
import ./lines { Line }
import ./marks { Marks }
import ./stories { Story }
import ./trails { Trail }

pub data SavedCopy { language: Language, stories: List<Story> }
pub SavedCopy is Json { is_saved = true }

pub fn write(language: Language, stories: List<Story>) -> Text {
  json.encode(SavedCopy { language, stories })
}

// It's none if this isn't such a file.
pub fn read_file(text: Str) -> SavedCopy? {
  saved = try json.try_decode<SavedCopy>(text)
  dictionary = saved.language.dictionary
  for at, group in dictionary.groups {
    if dictionary.find_group(group.name) != at { return none }
  }

  marks = saved.language.marks_for(saved.stories)
  SavedCopy {
    language: Language { ..saved.language, marks },
    stories: saved.stories.map(story => mended(story, marks)),
  }
}

// The file may have been edited by hand, so each line's words are found again from its text.
fn mended(take story: Story, marks: Marks) -> Story {
  if story.lines.is_empty() { story.lines.push(Line { id: 1 }) }
  for at, edit line in story.lines {
    var trail = Trail()
    line.id = at + 1
    line.retype(copy line.text, 0, marks, edit trail)
  }

  story
}
