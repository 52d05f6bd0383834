import ./dictionary { Entry }
import ./glossed_story { gloss_story }
import ./languages { Language }
import ./lines { Line }
import ./marks { Marks }
import ./sample
import ./stories { Story }
import ./tallies { Tally }

fn written(text: Str, shows_parts: Bool = true) -> Text {
  line = Line(1, text, Marks {}, translation: "Free.")
  var dictionary = sample.sovemi()
  dictionary.add(Entry { form: "g\u{331}ä", meaning: "ant", role: :stem(:noun) })
  story = Story { title: "Test", lines: [line] }
  write(
    Handout(story, gloss_story(story, dictionary, Tally([])), Language {
      name: "Ours",
      dictionary,
    }),
    shows_parts,
  )
}

test "each meaning starts under its part, even after a letter with an accent" {
  expect written("G\u{331}äva omilem, zira kova.") == """
    Test
    In Ours

    1   G\u{331}äva omilem, zira kova.
        g\u{331}ä -va   omi        -lem   zira  kova
        ant-two  grandmother-many  ?     camp†
        ‘Free.’

    ? = the meaning isn't known yet
    † = one of several possible readings, which nobody has chosen among yet

    """
}

test "a reading copy has only the sentences and their translations" {
  expect written("Zira kova.", shows_parts: false)
    == "Test\nIn Ours\n\n1   Zira kova.\n    ‘Free.’\n"
}

test "a word that doesn't fit goes to the next row with its meanings" {
  expect written("omilem omilem omilem omi omiva").lines()[4..8] == [
    "    omi        -lem   omi        -lem   omi        -lem   omi",
    "    grandmother-many  grandmother-many  grandmother-many  grandmother",
    "    omi        -va",
    "    grandmother-two",
  ]
}

const vocabulary = ["omibolemmiŋo", "ko", "ŋeliva", "zira", "hanozudotake", "kovasu"]
type Choice = Int where 0 <= it < vocabulary.size

// The columns at which a part or a meaning begins.
fn starts(row: Str) -> List<Int> {
  chars = row.char_list()
  List.filled_by(chars.size, at => at).filter(at => {
    chars[at] == '-' or (chars[at] != ' ' and at > 0 and chars[at - 1] == ' ')
  })
}

test "every part has one meaning beneath it, however the rows wrap" (choices: List<Choice>) {
  text = written(choices.map(choice => Text(vocabulary[choice])).join(" "))
  rows = text.lines().filter(row => row.starts_with(indent) and not row.contains("Free"))
  for pair in rows.chunks(2) {
    expect starts(pair[0]) == starts(pair[1])
    expect pair[1].char_count() <= indent.size + row_width
  }
}

test "the columns line up whatever a meaning is" (typed: Text) {
  meaning = parts.read_meaning("{typed.first_bytes(20)}x") else panic("it has a letter")
  var line = Line(1, "Ko omi", Marks {})
  line.words[0].confirm([Part { form: "ko", meaning, job: :stem }])
  story = Story { lines: [line] }
  block = line_block(gloss_story(story, sample.sovemi(), Tally([]))[0], true)
  [_, forms, meanings] = block.lines() else panic("there's one row of each")
  expect display_width(forms) - "omi".size == display_width(meanings) - "grandmother".size
}

test "a prefix and a copy have their signs, and so do their meanings" {
  var line = Line(1, "ŋayenyenta", Marks {})
  line.words[0].confirm([
    Part { form: "ŋa", meaning: "I", job: :prefix },
    Part { form: "yen", meaning: "walk", job: :stem },
    Part { form: "yen", meaning: "KEEP.ON", job: :stem_copy },
    Part { form: "ta", meaning: "PAST", job: :ending },
  ])
  block = line_block(gloss_story(Story { lines: [line] }, sample.sovemi(), Tally([]))[0], true)
  expect block.lines()[1..] == ["    ŋa-yen ~yen    -ta", "    I- walk~KEEP.ON-PAST"]
}
