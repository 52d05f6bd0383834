test "parts spell a word only if they're all of it" {
  parts = [
    Part { form: "kova", meaning: "camp", job: :stem },
    Part { form: "su", meaning: none, job: :ending },
  ]
  expect spells(parts, each("kovasu", "kova-su"))
  expect not spells(parts, each("kova", "kovasuke", "ko-vasu", ""))
}

test "a form is one word, without its capitals or outer hyphens" {
  expect read_form(" -Ta ") == "ta"
  expect read_form("\u{2011}t\u{ad}a") == "ta"
  expect read_form("luve-luve") == "luve-luve"
  expect read_form(each("-’ni", "‘ni", "ʼni")) == "'ni"
  expect read_form(each("", "-", "two words", "ko!", "(ko)")) is none
}

test "a meaning of several words is joined into one" {
  expect read_meaning("  go \t down ") == "go.down"
  expect read_meaning("mother-in-law") == "mother.in.law"
  expect read_meaning(each("", " ", "?", "-")) is none
}

test "a meaning that wouldn't show, or would move the columns, is ruled out" {
  blank = ["", "?", "??", "†", "\u{a0}", "\u{200b}", "\u{301}", "\u{3164}"]
  broken = ["a b", "a-b", "a\u{2011}b", "a\u{a0}b", "a\tb", "a\nb", "a\rb", "a\u{2028}b", "a\u{8}"]
  expect Meaning.of(each(blank)) is none
  expect Meaning.of(each(broken)) is none
}

test "the meanings that linguists write are kept as they're typed" {
  typed = each("1SG", "3", "go.down", "=ERG", "dog?", "ŋa\u{331}", "1>3", "father's", "水")
  expect read_meaning(typed) == typed
}

test "whatever is typed with a letter in it makes a meaning" (before: Text, after: Text) {
  expect read_meaning("{before}a{after}") is not none
}
