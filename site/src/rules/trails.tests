// Edits to a line, and which reading each word is left with. trails_model.tests tries many more.
import ./helpers { confirmed_line, meanings_in }
import ./lines { Line }
import ./marks { Marks }

// Types `text`, whose "|" stands for the caret.
fn type_into(edit line: Line, text: Str, edit trail: Trail) {
  line.retype(text.replace("|", ""), text.find('|') else text.size, Marks {}, edit trail)
}

fn after_edits(take line: Line, edits: [Str]) -> Text {
  var trail = Trail()
  for text in edits { type_into(edit line, text, edit trail) }
  meanings_in(line)
}

test "readings stay with their words as others come and go" {
  line = confirmed_line("omi hano luve", ["gran", "cook", "fish"])
  expect after_edits(line, ["pela |omi hano luve"]) == ". gran cook fish"
  expect after_edits(line, ["omi |luve"]) == "gran fish"
  expect after_edits(line, ["“Omi, HANO luve!”|"]) == "gran cook fish"
}

test "a word that's respelled is no longer confirmed, until the slip is mended" {
  line = confirmed_line("omi hano", ["gran", "cook"])
  expect after_edits(line, ["omix| hano"]) == ". cook"
  expect after_edits(line, ["omix| hano", "omi| hano"]) == "gran cook"
}

test "a word keeps its reading when it's cut and pasted" {
  line = confirmed_line("omi hano", ["gran", "cook"])
  expect after_edits(line, ["|hano", "hano omi|"]) == "cook gran"
}

test "the caret says which of two identical words was deleted" {
  line = confirmed_line("hano hano", ["cook", "fire"])
  expect after_edits(line, ["|hano"]) == "fire"
  expect after_edits(line, ["hano|"]) == "cook"
}

test "a word that's typed in front of its twin doesn't take the twin's reading" {
  expect after_edits(confirmed_line("ko", ["stone"]), ["k|ko", "ko|ko", "ko |ko"]) == ". stone"
}

test "twins keep their own readings when the whole line is pasted over" {
  line = confirmed_line("omi ko ko ko", [".", "stone", ".", "seed"])
  expect after_edits(line, ["pela ko ko ko sefa|"]) == ". stone . seed ."
}

// The line after each key that's pressed to type this text into an empty one.
fn key_by_key(text: Str) -> List<Text> {
  List.filled_by(text.size, at => "{text.first_bytes(at + 1)}|")
}

fn after_typing(take line: Line, edits: [Text]) -> Text {
  after_edits(line, edits.map(text => text[..]))
}

test "twins keep their own readings when the whole line is typed again" {
  line = confirmed_line("hanota hanota", ["fire", "cook"])
  expect after_typing(line, key_by_key("hanota hanota")) == "fire cook"
  expect after_typing(line, key_by_key("omi hanota ko hanota")) == ". fire . cook"
}

test "one of two different twins isn't confirmed, since it might be either" {
  line = confirmed_line("hanota hanota", each(["fire", "cook"], ["fire", "."], [".", "cook"]))
  expect after_typing(line, key_by_key("omi hanota")) == ". ."
}

test "one of two twins that were read alike gets their reading" {
  line = confirmed_line("hanota hanota", ["fire", "fire"])
  expect after_typing(line, key_by_key("omi hanota")) == ". fire"
}

test "twins that are both respelled are mended in either order" {
  line = confirmed_line("ko ko", ["stone", "seed"])
  expect after_edits(line, ["kox| ko", "kox kox|", "kox ko|"]) == ". seed"
  expect after_edits(line, ["kox| ko", "kox kox|", "ko| kox"]) == "stone ."
}

test "a twin that's typed later doesn't take the reading of one that's deleted" {
  line = confirmed_line("ko", ["stone"])
  expect after_edits(line, ["ko ko|", "|ko"]) == "."
  expect after_edits(line, ["ko |ko", "k|", "ko|", "ko k|", "ko ko|"]) == ". stone"
}

test "a twin that's typed later stays unconfirmed when it's joined to the one that's deleted" {
  edits = ["ko ko|", "ko ko omi|", "ko|ko omi", "k|ko omi", "|ko omi"]
  expect after_edits(confirmed_line("ko", ["stone"]), edits) == ". ."
}

test "a twin that's pasted in front doesn't take the reading of a word that the paste runs into" {
  expect after_edits(confirmed_line("ko", ["stone"]), ["ko omi|ko", "ko omi |ko"]) == ". . stone"
}

test "a word that stood in the line isn't respelled into the reading of one that's deleted" {
  expect after_edits(confirmed_line("ko kova", ["stone", "."]), ["|kova", "kov|", "ko|"]) == "."
}

test "a word doesn't take the reading of another whose last letters are left against it" {
  line = confirmed_line("ko kova", ["stone", "camp"])
  expect after_edits(line, ["ko|kova", "ko|ova", "ko|va"]) == "."
}

test "a word that's made of the halves of two twins is only confirmed if they were read alike" {
  (second, expected) = each(("stone", "stone"), ("seed", "."))
  expect after_edits(confirmed_line("ko ko", ["stone", second]), ["k|o"]) == expected
}

test "a twin that's typed over gets its own reading, though the other has been deleted" {
  line = confirmed_line("ko omi ko", ["stone", ".", "seed"])
  expect after_edits(line, ["|omi ko", "omi x|", "omi k|", "omi ko|"]) == ". seed"
}

test "a word doesn't keep a reading that it only had on its way to being typed" {
  line = confirmed_line("ko-va ko", ["camp", "stone"])
  expect after_typing(line, ["|"] + key_by_key("ko-va ko")) == "camp stone"
}

test "once the erased words are forgotten, a twin that was waiting takes no other reading" {
  var line = confirmed_line("ko ko omi ko", ["stone", "seed", ".", "egg"]), trail = Trail()
  for text in ["|omi ko", "ko |omi ko"] { type_into(edit line, text, edit trail) }
  trail.forget_erased()
  type_into(edit line, "ko omi|", edit trail)
  expect meanings_in(line) == ". ."
}

test "a word that's pasted twice at once isn't confirmed in either place" {
  expect after_edits(confirmed_line("ko omi", ["stone", "."]), ["|omi", "omi ko ko|"]) == ". . ."
}
