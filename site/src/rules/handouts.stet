// All that a printed or copied story has on it.
import ./dictionary { Dictionary }
import ./glossed_story { GlossedLine }
import ./glosses { Gloss }
import ./languages { Language }
import ./parts { unknown_symbol }
import ./stories { Story }

pub const unchosen_symbol = "†"

pub data Handout {
  title: Text,
  // The language, the teller and the notes.
  details: List<Text>,
  // Blank lines are left off, and the others keep the numbers that they have in the editor.
  lines: List<GlossedLine>,
  // What the symbols, and the short meanings of the prefixes and endings, stand for.
  key: List<(Text, Text)>,
}

pub fn Handout.new(story: Story, lines: [GlossedLine], language: Language) -> Handout {
  // What's printed is what the editor shows.
  claim result.lines
    == lines.filter(line => not (line.text.is_blank() and line.translation.is_blank()))

  words = lines.flat_map(line => line.words)
  Handout {
    title: story.name(),
    details: details_of(story, language),
    lines: lines.filter(line => not line.text.is_blank() or not line.translation.is_blank()),
    key: affix_notes(words, language.dictionary) + symbol_notes(words),
  }
}

fn details_of(story: Story, language: Language) -> List<Text> {
  var details: List<Text> = [
    if language.is_invented {
      "In {language.name}, an invented language. This is a sample, not a community's story."
    } else {
      "In {language.name}"
    },
  ]

  if not story.teller.is_blank() { details.push("Told by {story.teller.trim()}") }
  details + story.notes.lines().filter(row => not row.is_blank()).map(row => Text(row.trim()))
}

fn affix_notes(words: [Gloss], dictionary: Dictionary) -> List<(Text, Text)> {
  used = Set.of(words.flat_map(word => word.parts))
  var notes = List<(Text, Text)>()
  for entry in dictionary.affixes() {
    note = (Text(entry.meaning), entry.note)
    if entry.note != "" and used.has(entry.part()) and not notes.has(note) { notes.push(note) }
  }

  notes.sorted()
}

fn symbol_notes(words: [Gloss]) -> List<(Text, Text)> {
  var notes = List<(Text, Text)>()
  if words.any(word => word.status == :unknown) {
    notes.push((unknown_symbol, "the meaning isn't known yet"))
  }

  if words.any(word => word.status == :to_choose) {
    notes.push(
      (unchosen_symbol, "one of several possible readings, which nobody has chosen among yet")
    )
  }

  notes
}
