import ./dictionary { Dictionary, Entry }
import ./glossed_story { gloss_story }
import ./hano_language { hano_dictionary }
import ./helpers { entry, glossed }
import ./lines { Line }
import ./parts { Meaning, Part }
import ./words { Word }

// The dictionary gives the first three, in this order, and doesn't give the last two.
table Sense | meaning: Meaning? {
  fire      | "fire"
  hearth    | "hearth"
  ash       | "ash"
  by_hand   | "smoke"
  gap       | none
}

fn three_senses() -> Dictionary {
  var dictionary = hano_dictionary()
  dictionary.remove(entry("hano", "cook", :stem(:verb)))
  dictionary.add_missing([
    entry("hano", "hearth", :stem(:noun)), entry("hano", "ash", :stem(:noun)),
  ])
  dictionary
}

fn Sense.reading(self) -> Reading {
  [
    Part { form: "hano", meaning: @meaning, job: :stem },
    Part { form: "ta", meaning: "at", job: :ending },
  ]
}

data Use { has_hyphen: Bool = false, sense: Sense? }

fn story_of(uses: [Use]) -> Story {
  Story {
    lines: uses.chunks(3).list().map(chunk => Line {
      id: 1,
      words: chunk.map(use => {
        var word = Word(if use.has_hyphen { "hano-ta" } else { "hanota" })
        if use.sense is some(sense) { word.confirm(sense.reading()) }
        word
      }),
    }),
  }
}

// What an unconfirmed hanota shows, once these have been confirmed for it.
fn shown_after(senses: [Sense], dictionary: Dictionary = three_senses()) -> Text {
  story = story_of([Use { sense: none }] + senses.map(sense => Use { sense }))
  word = gloss_story(story, dictionary, Tally([story]))[0].words[0]
  "{glossed(word.parts)}, {word.status.label}"
}

test "a tie is decided among the readings that tie, whichever was confirmed first" {
  expect shown_after([]) == "fire-at, to choose"
  expect shown_after([:ash, :hearth]) == "hearth-at, to choose"
  expect shown_after([:hearth, :ash, :fire, :ash]) == "ash-at, to choose"
}

test "a reading that the dictionary doesn't give is never lent to another word" {
  expect shown_after([:by_hand, :by_hand, :gap, :gap]) == "fire-at, to choose"
  expect shown_after([:by_hand, :by_hand, :ash]) == "ash-at, to choose"
  expect shown_after([:ash, :ash], hano_dictionary()) == "fire-at, to choose"
  expect shown_after([:ash, :ash], Dictionary {}) == "?, unknown"
}

test "what a story shows matches a plain model" (own: List<Use>, others: List<List<Use>>) {
  story = story_of(own)
  tally = Tally(others.map(uses => story_of(uses))).including([story])
  shown = gloss_story(story, three_senses(), tally).flat_map(line => line.words)
  every_use = own + others.flat_map(uses => uses)
  for at, use in own {
    var usual = Sense.fire, most = 0
    for sense in [Sense.fire, :hearth, :ash] {
      times = every_use.count(other => other == Use { ..use, sense })
      if times > most { (usual, most) = (sense, times) }
    }

    expect shown[at].parts == (use.sense else usual).reading()
    expect (shown[at].status == :to_choose) == (use.sense is none)
  }
}
