// A file that holds a whole language: its dictionary, its stories and their confirmed readings.
import json { Json }
import unicode
import ./languages { Language }
import ./lines { Line }
import ./marks { Marks }
import ./respelling { respelled }
import ./stories { Story }
import ./tokens { is_letter, spelling_of }

pub data SavedCopy { language: Language, stories: List<Story> }
pub SavedCopy is Json { is_saved = true }

pub fn write(language: Language, stories: List<Story>) -> Text {
  json.encode(SavedCopy { language, stories })
}

// It's none if this isn't such a file.
pub fn read_file(text: Str) -> SavedCopy? {
  saved = try json.try_decode<SavedCopy>(text)
  dictionary = saved.language.dictionary
  for at, group in dictionary.groups {
    if dictionary.find_group(group.name) != at { return none }
  }

  marks = saved.language.marks_for(saved.stories)
  SavedCopy {
    language: Language { ..saved.language, marks },
    stories: saved.stories.map(story => ready_to_open(story, marks)),
  }
}

// A line that has been edited by hand in the file is taken as if it had been retyped.
fn ready_to_open(take story: Story, marks: Marks) -> Story {
  if story.lines.is_empty() { story.lines.push(Line { id: 1 }) }
  for at, edit line in story.lines {
    line.id = at + 1
    if not has_its_own_words(line) { line.follow_text(marks) }
  }

  respelled(story, marks)
}

// Whether the words came from this text, by any rule for its marks.
fn has_its_own_words(line: Line) -> Bool {
  without_spaces(line.words.map(word => word.typed).join("")) == without_spaces(line.text)
    and line.words.flat_map(word => runs_of_letters(word.spelling))
      == runs_of_letters(spelling_of(line.text))
}

fn without_spaces(text: Str) -> List<Char> { text.char_list().filter(c => not c.is_space()) }

fn runs_of_letters(text: Str) -> List<Text> {
  unicode.split_where(text, c => not is_letter(c)).filter(run => run != "").map(run => Text(run))
}
