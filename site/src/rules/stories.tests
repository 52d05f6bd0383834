import ./parts { Part }
import ./sample_stories

fn Story.ids(self) -> List<Int> { @lines.map(line => line.id) }

test "lines are added, split and removed without sharing an id" {
  var story = sample_stories.rain()
  expect story.insert_line(1) == 4
  expect story.split_line(2, ["Pelalem", "belanua", "rusita."], Marks {}) == 6
  story.remove_line(1)
  expect story.ids() == [4, 2, 5, 6, 3]
}

test "removing the only line leaves an empty one" {
  var story = Story { lines: [Line { id: 1, translation: "Gone" }] }
  story.remove_line(1)
  expect story.lines == [Line { id: 2 }]
}

test "confirming a word everywhere leaves those that were confirmed already" {
  cooked: Reading = [
    Part { form: "hano", meaning: "cook", job: :stem },
    Part { form: "ta", meaning: "PAST", job: :ending },
  ]
  by_fire: Reading = [
    Part { form: "hano", meaning: "fire", job: :stem },
    Part { form: "ta", meaning: "at", job: :ending },
  ]
  var story = sample_stories.dog_and_fish()
  story.lines[4].words[2].confirm(by_fire)
  story.confirm_everywhere("hanota", cooked)
  expect story.word(Place { line: 2, word: 2 })?.confirmed == cooked
  expect story.word(Place { line: 5, word: 2 })?.confirmed == by_fire
}

test "a story reads back as it was saved" {
  story = sample_stories.dog_and_fish()
  expect json.try_decode<Story>(json.encode(story)) == story
}

test "a saved reading that doesn't spell its word is refused" {
  saved = json.encode(sample_stories.rain()).replace(`"form":"vesh"`, `"form":"sefa"`)
  expect json.try_decode<Story>(saved) is none
}
