test "blank rows make no lines" {
  expect rows_in("\n omi \r\n\npela\n") == ["omi", "pela"]
  expect rows_in("\n") == [""]
}

test "rows only take the translation from the first of them if they push its sentence down" {
  (earlier, text, caret, translated, before_caret): (Str, Str, Int, Int, Str) = each(
    ("omi isa", "ko\nko omi isa", 6, 1, "ko "),
    ("omi isa", "omi\nko isa", 6, 0, "ko"),
    ("", "ko\nomi", 6, 0, "omi"),
  )
  pieces = Pieces.of_rows(Input { text, caret }, earlier)
  expect (pieces.translated, pieces.before_caret()) == (translated, before_caret)
}
