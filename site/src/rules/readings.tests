import ./dictionary { Entry, Side }
import ./helpers { entry, glossed }
import ./northern { northern }
import ./parts { Meaning }
import ./sample

fn meanings(word: Str, dictionary: Dictionary = sample.sovemi()) -> List<Text> {
  readings_of(word, dictionary).map(reading => glossed(reading))
}

test "a word is a stem and its endings" {
  expect meanings("dovu") == ["dog"]
  expect meanings("dovukivaneŋo") == ["dog-little-two-DOER-too"]
}

test "every reading is found, with the longest stem first" {
  expect meanings("hanota") == ["cook-PAST", "fire-at"]
  expect meanings("kovasu") == ["camp-to", "stone-two-to"]
}

test "endings come in order, once from each group, and on the right kind of word" {
  expect meanings(each("dovuneva", "dovuvalem", "dovuli", "yenne", "ne")).is_empty()
}

test "an ending can make a verb, which then takes a verb's endings" {
  expect meanings("mofuzuta") == ["full-become-PAST"]
  expect meanings("mofuzusu").is_empty()
}

test "a word with any letters left over has no reading" {
  expect meanings(each("", "zirata", "dovux", "dov")).is_empty()
}

test "a typed hyphen says where a part ends" {
  expect meanings("ko-vasu") == ["stone-two-to"]
  expect meanings("kova-su") == ["camp-to", "stone-two-to"]
}

test "a stem can have a hyphen of its own" {
  var dictionary = sample.sovemi()
  dictionary.add(Entry { form: "luve-luve", meaning: "minnow", role: :stem(:noun) })
  expect meanings("luve-luvelem", dictionary) == ["minnow-many"]
}

test "two entries that look the same give one reading" {
  var dictionary = sample.sovemi()
  dictionary.add(Entry { form: "vesh", meaning: "rain", role: :stem(:verb) })
  expect meanings("veshke", dictionary) == ["rain-only"]
}

test "prefixes come in order, once from each group, and on the kind of word that results" {
  expect meanings(each("ŋaniisata", "ŋa-ni-isa-ta"), northern()) == ["I-him-see-PAST"]
  expect meanings("tayenta", northern()) == ["they-walk-PAST"]
  expect meanings("ŋamofuzuli", northern()) == ["I-full-become-NOW"]
  expect meanings(each("niŋaisata", "ŋatayenta", "ŋaomi", "ŋamofu", "ŋata"), northern()) == []
}

test "the stem with the most letters comes first, and then the one that starts earlier" {
  var dictionary = northern()
  dictionary.add_missing([
    entry("ŋala", "water", :stem(:noun)),
    entry("lamir", "sing", :stem(:verb)),
    entry("lata", "sit", :stem(:verb)),
    entry("nig\u{331}", "ant", :stem(:noun)),
    entry("ni-g\u{331}", "bee", :stem(:noun)),
    entry("g\u{331}mir", "hum", :stem(:verb)),
  ])

  expect meanings("ŋalamir", dictionary) == ["I-sing", "water-with"]
  expect meanings("ŋalata", dictionary) == ["water-at", "I-sit"]

  // Neither an accent nor a hyphen is a letter.
  expect meanings("nig\u{331}mir", dictionary) == ["him-hum", "ant-with"]
  expect meanings("ni-g\u{331}mir", dictionary) == ["him-hum", "bee-with"]
}

test "readings that differ only in their parts' jobs are both found" {
  var dictionary = northern()
  dictionary.add_missing([entry("ŋa", "I", :stem(:verb)), entry("yen", "walk", :ending("Time"))])
  expect readings_of("ŋayen", dictionary).map(reading => reading.map(part => part.job))
    == [[:prefix, :stem], [:stem, :ending]]
}

test "a copy isn't counted among the stem's letters, and a typed hyphen rules out a longer stem" {
  var dictionary = northern()
  dictionary.add(entry("koko", "egg", :stem(:noun)))
  expect meanings("koko", dictionary) == ["egg", "stone~MANY"]
  expect meanings("ko-ko", dictionary) == ["stone~MANY"]
}

test "an empty group that's required leaves the words that it goes on with no reading" {
  var dictionary = northern()
  dictionary.save_group(none, Group {
    name: "New",
    side: each(Side.all),
    goes_on: [:verb],
    is_required: true,
  })

  expect meanings(each("yen", "ŋayenta", "kozu"), dictionary) == []
  expect meanings("hanota", dictionary) == ["fire-at"]
}

// The rest of this file compares the search with a plain model, on small languages whose parts are
// easily mistaken for each other.
const forms: List<Form> = ["a", "ŋ", "aŋ", "aa", "a-a"]
const kinds: List<Kind> = [:noun, :verb]

type FormAt = Int where 0 <= it < 5
type KindAt = Int where 0 <= it < 2

data DrawnPart { form: FormAt, is_x: Bool }

data DrawnGroup {
  side: Side,
  skips: KindAt?,
  makes: KindAt?,
  is_required: Bool,
  affixes: [DrawnPart?; 2],
}

data Drawn { stems: [(DrawnPart, KindAt); 3], groups: [DrawnGroup; 4], is_doubled: [Bool; 2] }

fn DrawnPart.affix(self) -> Affix {
  meaning: Meaning = if @is_x { "x" } else { "y" }
  Affix { form: forms[@form], meaning }
}

fn Drawn.dictionary(self) -> Dictionary {
  var built = Dictionary {}
  for (stem, kind) in @stems {
    built.add_missing([entry(stem.affix().form, stem.affix().meaning, :stem(kinds[kind]))])
  }

  if @is_doubled[0] { built.doubling[:noun] = "x" }
  if @is_doubled[1] { built.doubling[:verb] = "y" }
  for at, group in @groups {
    built.groups.push(Group {
      name: "{at}",
      side: group.side,
      goes_on: kinds.filter(kind => kinds.find(kind) != group.skips),
      makes: group.makes.map(kind => kinds[kind]),
      is_required: group.is_required,
      affixes: group.affixes.filter_map(part => part?.affix()),
    })
  }

  built
}

// The group's choices for a word of this kind: to take nothing, or to take one of its parts.
fn choices(group: Group, kind: Kind) -> List<List<Part>> {
  if not group.goes_on.has(kind) { return [[]] }
  var found: List<List<Part>> = if group.is_required { [] } else { [[]] }
  for it in group.affixes {
    found.push([Part { form: it.form, meaning: it.meaning, job: group.side.job }])
  }

  found
}

// Builds every word that the language has, from its stem outward.
fn all_readings(dictionary: Dictionary) -> Set<Reading> {
  var built = List<(Reading, Kind)>()
  for stem in dictionary.entries() {
    :stem(kind) = stem.role else continue
    built.push(([stem.part()], kind))
    if dictionary.doubling.get(kind) is some(meaning) {
      built.push(([stem.part(), Part { form: stem.form, meaning, job: :stem_copy }], kind))
    }
  }

  for group in dictionary.groups.filter(group => group.side == :ending) {
    built = built.flat_map(((parts, kind)) => choices(group, kind).map(taken => {
      (parts + taken, if taken.is_empty() { kind } else { group.makes else kind })
    }))
  }

  for group in dictionary.groups.filter(group => group.side == :prefix).reversed() {
    built = built.flat_map(((parts, kind)) => {
      choices(group, kind).map(taken => (taken + parts, kind))
    })
  }

  Set.of(built.map(((parts, _)) => parts))
}

// Each way to type the reading, with or without a hyphen between each two parts.
fn spellings(reading: Reading) -> List<Text> {
  var typed: List<Text> = [reading[0].form]
  for part in reading[1..] {
    typed = typed.flat_map(it => ["{it}{part.form}", "{it}-{part.form}"].list())
  }

  typed
}

fn rank(reading: Reading) -> (Int, Int) {
  sizes = reading.map(part => unicode.grapheme_count(part.form.replace("-", "")))
  stem = reading.find_where(part => part.job == :stem) else panic("it has a stem")
  (-sizes[stem], sizes[..stem].sum())
}

test "the readings found are just those that a plain model builds, in order" (
  drawn: Drawn,
  picks: [u16; 8],
) {
  dictionary = drawn.dictionary()
  var expected = Map<Text, List<Reading>>()
  for reading in all_readings(dictionary) {
    for word in spellings(reading) { expected.get_or_insert(word, []).push(reading) }
  }

  // Some of the language's own words, some that it would have if no group were required, and some
  // that are a letter away from those.
  groups = dictionary.groups.map(group => Group { ..group, is_required: false })
  var known = expected.keys()
  for reading in all_readings(Dictionary { ..dictionary, groups }) { known += spellings(reading) }

  for pick in picks {
    near = known[pick % known.size]
    for word in [near, "a{near}", "ŋ{near}", "{near}a", Text(near.trim_suffix("ŋ"))] {
      if word.ends_with("-") { continue }
      found = readings_of(word, dictionary)
      wanted = expected.get(word) else []
      expect found.size == wanted.size and wanted.all(reading => found.has(reading))
      expect found.map(rank) == found.map(rank).sorted()
    }
  }
}
