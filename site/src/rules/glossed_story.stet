// A whole story with its glosses, and how far its checking has come.
import ./dictionary { Dictionary }
import ./glosses { Gloss, Status, gloss }
import ./parts { Part }
import ./readings { is_allowed }
import ./stories { Place, Story }
import ./tallies { Tally }

pub data GlossedLine { key id: Int, number: Int, text: Text, words: List<Gloss>, translation: Text }

pub fn gloss_story(story: Story, dictionary: Dictionary, tally: Tally) -> List<GlossedLine> {
  claim result.size == story.lines.size
  claim every row, line in story.lines {
    result[row].words.size == line.words.size and every at, word in line.words {
      if word.confirmed is some(reading) { result[row].words[at].parts == reading }
    }
  }

  // Each word is glossed by `gloss`, so all that's claimed there is true of the whole story.
  claim every row, line in story.lines {
    result[row] == GlossedLine {
      id: line.id,
      number: row + 1,
      text: line.text,
      words: line.words.map(word => gloss(word, dictionary, tally)),
      translation: line.translation,
    }
  }

  // Nothing is guessed. A meaning comes from a person or from the dictionary.
  claim every row, line in story.lines {
    every at, word in line.words {
      word.confirmed is not none
        or is_allowed(result[row].words[at].parts, dictionary)
        or result[row].words[at].parts == [Part { form: word.spelling, meaning: none, job: :stem }]
    }
  }

  List.filled_by(story.lines.size, row => {
    line = story.lines[row]
    GlossedLine {
      id: line.id,
      number: row + 1,
      text: line.text,
      words: line.words.map(word => gloss(word, dictionary, tally)),
      translation: line.translation,
    }
  })
}

pub fn count_words(lines: [GlossedLine], status: Status) -> Int {
  lines.sum(line => line.words.count(word => word.status == status))
}

// The next word that's unknown or has readings to choose from, going round to the story's start.
pub fn next_to_check(lines: [GlossedLine], current: Place?) -> Place? {
  var first: Place? = none, is_past_current = false
  for line in lines {
    for at, word in line.words {
      place = Place { line: line.id, word: at }
      if place == current {
        is_past_current = true
      } else if word.status.needs_a_person {
        if is_past_current { return place }
        if first is none { first = place }
      }
    }
  }

  first
}
