import ./sample_stories

const both_stories: List<Story> = [sample_stories.dog_and_fish(), sample_stories.rain()]

fn sample_file() -> Text { write(sample_stories.language(), both_stories) }

test "a copy reads back with its confirmed readings" {
  expect read_file(sample_file())
    == SavedCopy { language: sample_stories.language(), stories: both_stories }
}

test "other files, and damaged ones, are refused" {
  damaged = each(
    Text("[]"),
    Text(sample_file().first_bytes(900)),
    sample_file().replace(`"meaning":"grandmother"`, `"meaning":"two words"`),
    sample_file().replace(`"name":"Size"`, `"name":"case"`),
  )
  expect read_file(damaged) is none
}

test "a copy is refused if a meaning would look unknown or blank, or break a row" {
  escaped = each("?", `\u00a0`, `old\nwoman`, `old\twoman`)

  // A stem, an ending and a confirmed reading.
  meaning = each(`[{"meaning":"grandmother"`, `"meaning":"little"`, `"omi","meaning":"grandmother"`)
  expect sample_file().contains(meaning)
  edited = meaning.replace("grandmother", escaped).replace("little", escaped)
  expect read_file(sample_file().replace(meaning, edited)) is none
}

test "lines that were edited by hand get their own ids and words" {
  edited = sample_file().replace(`"id":2`, `"id":1`).replace("Omi pelavami sefasu", "Omi")
  lines = (read_file(edited) else panic("it can be read")).stories[0].lines
  expect lines.map(line => line.id) == [1, 2, 3, 4, 5, 6]
  expect lines[0].words.map(word => (word.typed, word.confirmed is not none))
    == [("Omi", true), ("yendota.", true)]
}

test "a word that was respelled by hand doesn't keep the other word's reading" {
  (before, after, spelling) = each(
    ("Omi pelavami", "Omipelavami", "omipelavami"),
    ("Omi pelavami", "Omi'pelavami", "omi'pelavami"),
    ("Omi", "Isa", "isa"),
  )
  saved = read_file(sample_file().replace(before, after)) else panic("it can be read")
  word = saved.stories[0].lines[0].words[0]
  expect word.spelling == spelling and word.confirmed is none
}
