// A language, which has one dictionary for all of its stories.
import json { Json }
import unicode
import ./dictionary { Dictionary, Group, Kind }
import ./marks { Marks, is_apostrophe }
import ./stories { Story }

// Single quotes then make a word unknown, which is safer than giving it a wrong meaning.
pub const starting_marks = Marks { apostrophe: true }

pub data Language {
  name: Text,
  dictionary: Dictionary,
  // The letters to have buttons for, as they were typed.
  letters: Text = "",
  // It's none in a language that was saved before there were boxes. See `marks_for`.
  marks: Marks? = none,
  // Only the sample is invented. It says so on the screen, and on the stories that leave the page.
  is_invented: Bool = false,
}

pub Language is Json { is_saved = true }

// A new language has no words, and a few empty groups to rename, rearrange or delete.
pub fn Language.new(name: Str) -> Language {
  naming_words: List<Kind> = [:noun, :pronoun, :describing]
  groups: List<Group> = [
    Group { name: "Number", goes_on: naming_words },
    Group { name: "Case", goes_on: naming_words },
    Group { name: "Time", goes_on: [:verb] },
    Group { name: "Last", goes_on: Kind.all },
  ]

  Language { name, dictionary: Dictionary { groups }, marks: starting_marks }
}

// A language from before there were boxes has the marks that its entries and confirmed readings do.
pub fn Language.marks_for(self, stories: [Story]) -> Marks {
  claim if @marks is some(chosen) { result == chosen }

  if @marks is some(chosen) { return chosen }
  confirmed = stories.flat_map(story => story.words()).flat_map(word => word.confirmed else [])
  forms = @dictionary.entries().map(entry => entry.form) + confirmed.map(part => part.form)
  Marks {
    apostrophe: forms.any(form => form.chars.any(is_apostrophe)),
    colon: forms.any(form => form.has(':')),
  }
}

pub fn Language.special_letters(self) -> List<Text> {
  var found = List<Text>()
  for letter in unicode.graphemes(@letters) {
    if not letter.is_blank() and letter != "," and not found.has(letter) { found.push(letter) }
  }

  found
}

// Returns false, and does nothing, if one of the `others` has the name. Two languages may have come
// to share a name before this was checked, so a language can always keep its own.
pub fn Language.rename(edit self, name: Str, others: [Text]) -> Bool {
  spec is_taken = any other in others { unicode.name_key(other) == unicode.name_key(name) }
  claim result == (name == old @name or not is_taken)
  claim self == if result { Language { ..old self, name } } else { old self }
  claim if others.has(@name) { @name == old @name }

  key = unicode.name_key(name)
  if name != @name and others.any(other => unicode.name_key(other) == key) { return false }
  @name = name
  true
}

// The name as it's wanted, or with a number after it if that's taken.
pub fn unused_name(wanted: Str, taken: [Text]) -> Text {
  claim not taken.has(result)

  var name = Text(wanted), number = 1
  while taken.has(name) {
    number += 1
    name = "{wanted} ({number})"
  }

  name
}

expect unused_name("Ours", ["Theirs"]) == "Ours"
expect unused_name("Ours", ["Ours", "Ours (2)"]) == "Ours (3)"
