import ./dictionary { Entry }
import ./sample

fn meanings(word: Str, dictionary: Dictionary = sample.sovemi()) -> List<Text> {
  readings_of(word, dictionary).map(reading => reading.map(part => Text(part.label())).join("-"))
}

test "a word is a stem and its endings" {
  expect meanings("dovu") == ["dog"]
  expect meanings("dovukivaneŋo") == ["dog-little-two-DOER-too"]
}

test "every reading is found, with the longest stem first" {
  expect meanings("hanota") == ["cook-PAST", "fire-at"]
  expect meanings("kovasu") == ["camp-to", "stone-two-to"]
}

test "endings come in order, once from each group, and on the right kind of word" {
  expect meanings(each("dovuneva", "dovuvalem", "dovuli", "yenne", "ne")).is_empty()
}

test "an ending can make a verb, which then takes a verb's endings" {
  expect meanings("mofuzuta") == ["full-become-PAST"]
  expect meanings("mofuzusu").is_empty()
}

test "a word with any letters left over has no reading" {
  expect meanings(each("", "zirata", "dovux", "dov")).is_empty()
}

test "a typed hyphen says where a part ends" {
  expect meanings("ko-vasu") == ["stone-two-to"]
  expect meanings("kova-su") == ["camp-to", "stone-two-to"]
}

test "a stem can have a hyphen of its own" {
  var dictionary = sample.sovemi()
  dictionary.add(Entry { form: "luve-luve", meaning: "minnow", role: :stem(:noun) })
  expect meanings("luve-luvelem", dictionary) == ["minnow-many"]
}

test "two entries that look the same give one reading" {
  var dictionary = sample.sovemi()
  dictionary.add(Entry { form: "vesh", meaning: "rain", role: :stem(:verb) })
  expect meanings("veshke", dictionary) == ["rain-only"]
}
