import ./marks { Marks }
import ./northern { northern }
import ./parts { Part, read_form, spells }
import ./sample
import ./tokens { spelling_of, split_line }

fn hints(word: Str, dictionary: Dictionary = sample.sovemi()) -> List<Text> {
  likely_splits(word, dictionary).map(split => {
    var written = split.segments.map(segment => segment.job.with_sign(segment.form))
    written[split.gap] = "[{written[split.gap]}]"
    written.join(" ")
  })
}

test "the missing part may be the stem or an ending" {
  expect hints("zirata") == ["[zira] -ta"]
  expect hints("belanua") == ["bela [-nua]"]
  expect hints("dovuxi-ta") == ["dovu [-xi] -ta", "dovu [-xi-ta]", "[dovuxi] -ta"]
  expect hints("xyz").is_empty()
}

test "known prefixes and doubling are allowed for" {
  expect hints("ŋa-ni-zira", northern()) == ["ŋa- ni- [zira]", "ŋa- [ni-zira]"]
  expect hints("ŋazirazirali", northern())[0] == "ŋa- [zira] ~zira -li"
  expect hints("ŋayenyenxe", northern())[0] == "ŋa- yen ~yen [-xe]"

  // The missing ending may be what makes this a verb, but no stem takes both ŋa- and -mir.
  expect hints("ŋamofuxeli", northern())[0] == "ŋa- mofu [-xe] -li"
  expect hints("ŋaziramir", northern()) == ["[ŋazira] -mir", "ŋa- [ziramir]"]
}

test "a missing prefix is suggested only if the language has a prefix group" {
  var dictionary = northern()
  expect hints("wuyenli", dictionary) == ["[wu-] yen -li", "[wuyen] -li"]
  expect hints("ŋa-wuniyenyen", dictionary)[0] == "ŋa- [wu-] ni- yen ~yen"
  dictionary.groups.retain(group => group.side == :ending)
  expect hints("wuyenli", dictionary) == ["[wuyen] -li"]
}

test "the missing part may be the one that a required group needs" {
  var dictionary = northern()
  for edit group in dictionary.groups { group.is_required = group.name is "Person" | "Time" }
  expect hints("wuyenli", dictionary)[0] == "[wu-] yen -li"
  expect hints("ŋayenxe", dictionary)[0] == "ŋa- yen [-xe]"
}

const syllables = ["ŋa", "ta", "ni", "yen", "ko", "zu", "li", "x", "-ko", "-ta"]
type Syllable = Int where 0 <= it < syllables.size

test "every hint spells its word, with one stem, and knows all of its parts but one" (
  picks: [Syllable?; 5],
) {
  word = Text(picks.filter_map(pick => Text(syllables[try pick])).join("").trim_prefix("-"))
  for split in likely_splits(word, northern()) {
    expect spells(
      split.segments.map(it => Part { form: it.form, meaning: none, job: it.job }),
      word,
    )
    stem = split.segments.count(it => it.job == :prefix)
    has_copy = split.segments.any(it => it.job == :stem_copy)
    expect split.segments == segments_around(split.segments.map(it => it.form), stem, has_copy)
    for at, it in split.segments {
      expect at == split.gap or it.job == :stem_copy or northern().look_up(it.form, it.job) != []
    }
  }
}

test "a letter is never cut from its accent or its hyphen" {
  expect letters_of("ŋg\u{331}-a").map(letter => (letter.start, letter.text))
    == [(0, "ŋ"), (2, "g\u{331}"), (5, "-a")]
}

test "any cuts give parts that spell the word, and lead back to those cuts" (is_cut: [Bool; 6]) {
  word = "ŋa-lu'-ke"
  starts = letters_of(word).map(letter => letter.start)
  cuts = starts[1..].filter(start => is_cut[(starts.find(start) else 0) - 1])
  forms = cut_at(word, cuts)
  expect spells(forms.map(form => Part { form, meaning: none, job: :stem }), word)
  expect cuts_between(forms, word) == cuts
}

const keys = ["a", "ŋ", "N", "\u{331}", "2", "-", ".", ":", "'"]
type Key = Int where 0 <= it < keys.size

test "any part that's cut from a word can be typed or imported as it is" (
  presses: List<(Key, Bool)>,
  marks: Marks,
) {
  line = presses.map(((key, _)) => Text(keys[key])).join("")
  for token in split_line(line, marks) {
    word = spelling_of(token.letters)
    starts = letters_of(word).map(letter => letter.start)
    for form in cut_at(word, starts.filter(start => presses[start % presses.size].1)) {
      expect read_form(form) == form
    }
  }
}
