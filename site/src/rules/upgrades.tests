import ./copies { SavedCopy, read_file }
import ./glossed_story { gloss_story }
import ./languages { Language }
import ./sample_stories
import ./tallies { Tally }

// The first version saved this copy of the sample.
const first_version: Str = embed "first_version.json"

// The sample had no prefixes or doubling then, and an upgrade adds none.
fn first_sample() -> Language {
  var earlier = sample_stories.language()
  earlier.dictionary.groups.retain(group => group.side == :ending)
  earlier.dictionary.doubling = Map()
  earlier
}

fn with_meaning(before: Str, escaped: Str) -> SavedCopy {
  edited = first_version.replace("\"meaning\":\"{before}\"", "\"meaning\":\"{escaped}\"")
  read_file(edited) else panic("it can be read")
}

fn meanings_of(saved: SavedCopy, line: Int, word: Int) -> List<Meaning?> {
  reading = saved.stories[0].lines[line].words[word].confirmed else panic("it's confirmed")
  reading.map(part => copy part.meaning)
}

test "a copy from the first version opens with all that it had" {
  expect read_file(first_version)
    == SavedCopy { language: first_sample(), stories: [sample_stories.rain()] }
}

test "an old meaning that held a break has its words joined" {
  saved = with_meaning("rain", each(`wet\nsky`, `wet\tsky`, `wet\u00a0sky`))
  expect meanings_of(saved, 0, 1) == ["wet.sky", "big"]
  expect saved.language.dictionary.look_up("vesh", :stem).map(entry => Text(entry.meaning))
    == ["wet.sky"]
}

test "an old meaning that said nothing is unknown, and only that entry is left out" {
  (before, expected): (Str, List<Meaning?>) = each(("rain", [none, "big"]), ("big", ["rain", none]))
  saved = with_meaning(before, each("?", `\u00a0`, `\n`))
  expect meanings_of(saved, 0, 1) == expected
  expect saved.language.dictionary.entries()
    == first_sample().dictionary.entries().filter(entry => entry.meaning != before)
}

test "an old reading that was edited so as not to spell its word is dropped" {
  saved = read_file(first_version.replace(`"form":"vesh"`, `"form":"sefa"`)) else panic("it opens")
  expect saved.stories[0].lines[0].words.map(word => word.confirmed is none) == [false, true, false]
}

// The second version saved this. Its first line's third word is confirmed as yen and -ta.
const second_version: Str = embed "second_version.json"

test "an earlier confirmed reading's first part is its stem, and the others are endings" {
  (file, word) = each((first_version, 1), (second_version, 2))
  saved = read_file(file) else panic("it opens")
  reading = saved.stories[0].lines[0].words[word].confirmed else panic("it's confirmed")
  expect reading.map(part => part.job) == [:stem, :ending]
}

test "a second version's copy is still refused if a reading or a meaning is damaged" {
  damaged = each(`{"form":"yan","meaning":"walk"}`, `{"form":"yen","meaning":"?"}`)
  expect read_file(second_version.replace(`{"form":"yen","meaning":"walk"}`, damaged)) is none
}

test "the sample's first two stories read as they did before it had prefixes and doubling" {
  story = each(sample_stories.dog_and_fish(), sample_stories.rain())
  expect gloss_story(story, sample_stories.language().dictionary, Tally([story]))
    == gloss_story(story, first_sample().dictionary, Tally([story]))
}
