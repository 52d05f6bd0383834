import ./marks { Marks }
import ./parts { Part, read_form, spells }
import ./sample
import ./tokens { spelling_of, split_line }

fn hints(word: Str) -> List<Text> {
  likely_splits(word, sample.sovemi()).map(split => {
    List
      .filled_by(split.forms.size, at => {
        if at == split.gap { "[{split.forms[at]}]" } else { Text(split.forms[at]) }
      })
      .join(" ")
  })
}

test "the missing part may be the stem or an ending" {
  expect hints("zirata") == ["[zira] ta"]
  expect hints("belanua") == ["bela [nua]"]
  expect hints("dovuxi-ta") == ["dovu [xi] ta", "dovu [xi-ta]", "[dovuxi] ta"]
  expect hints("xyz").is_empty()
}

test "a letter is never cut from its accent or its hyphen" {
  expect letters_of("ŋg\u{331}-a").map(letter => (letter.start, letter.text))
    == [(0, "ŋ"), (2, "g\u{331}"), (5, "-a")]
}

test "any cuts give parts that spell the word, and lead back to those cuts" (is_cut: [Bool; 6]) {
  word = "ŋa-lu'-ke"
  starts = letters_of(word).map(letter => letter.start)
  cuts = starts[1..].filter(start => is_cut[(starts.find(start) else 0) - 1])
  forms = cut_at(word, cuts)
  expect spells(forms.map(form => Part { form, meaning: none, job: :stem }), word)
  expect cuts_between(forms, word) == cuts
}

const keys = ["a", "ŋ", "N", "\u{331}", "2", "-", ".", ":", "'"]
type Key = Int where 0 <= it < keys.size

test "any part that's cut from a word can be typed or imported as it is" (
  presses: List<(Key, Bool)>,
  marks: Marks,
) {
  line = presses.map(((key, _)) => Text(keys[key])).join("")
  for token in split_line(line, marks) {
    word = spelling_of(token.letters)
    starts = letters_of(word).map(letter => letter.start)
    for form in cut_at(word, starts.filter(start => presses[start % presses.size].1)) {
      expect read_form(form) == form
    }
  }
}
