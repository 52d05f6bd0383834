test "parts spell a word only if they're all of it" {
  parts = [Part { form: "kova", meaning: "camp" }, Part { form: "su", meaning: none }]
  expect spells(parts, each("kovasu", "kova-su"))
  expect not spells(parts, each("kova", "kovasuke", "ko-vasu", ""))
}

test "a form is one word, without its capitals or outer hyphens" {
  expect read_form(" -Ta ") == "ta"
  expect read_form("luve-luve") == "luve-luve"
  expect read_form("-’ni") == "'ni"
  expect read_form(each("", "-", "two words", "ko!", "(ko)")) is none
}

test "a meaning of several words is joined into one" {
  expect read_meaning("  go \t down ") == "go.down"
  expect read_meaning("mother-in-law") == "mother.in.law"
  expect read_meaning(each("", " ", "?", "-")) is none
}
