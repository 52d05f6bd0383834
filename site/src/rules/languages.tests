test "a name is taken whatever its capitals are, and however its accents were typed" {
  var language = Language("Ours")
  expect not language.rename(each("Gaṉa", "GAṈA", "Gan\u{331}a"), ["Sovemi", "Gaṉa"])
  expect language.name == "Ours"
  expect language.rename("OURS", ["Sovemi", "Gaṉa"]) and language.name == "OURS"
}

test "a language that already shares its name may keep it" {
  var language = Language("Sovemi")
  expect language.rename("Sovemi", ["Sovemi"])
}
