// Sovemi, which was invented for this page. It isn't based on any real language, and its stories
// belong to nobody.
import ./dictionary { Dictionary, Entry, Group, Kind, Role }
import ./parts { Form, Meaning }

const naming_words: List<Kind> = [:noun, :pronoun, :describing]

pub fn sovemi() -> Dictionary {
  var words = Dictionary {
    groups: [
      Group { name: "Person", side: :prefix, goes_on: [:verb] },
      Group { name: "Object", side: :prefix, goes_on: [:verb] },
      Group { name: "Size", goes_on: [:noun] },
      Group { name: "Number", goes_on: [:noun, :pronoun] },
      Group { name: "Verb maker", goes_on: [:noun, :describing], makes: :verb },
      Group { name: "Case", goes_on: naming_words },
      Group { name: "Direction", goes_on: [:verb] },
      Group { name: "Time", goes_on: [:verb] },
      Group { name: "Last", goes_on: Kind.all },
    ],
  }

  words.doubling[:describing] = "VERY"
  words.doubling[:verb] = "KEEP.ON"
  for entry in stems() + prefixes() + endings() {
    words.add(entry) catch _ { panic("the sample's entries are all different") }
  }

  words
}

fn entry(form: Form, meaning: Meaning, role: Role, note: Str = "") -> Entry {
  Entry { form, meaning, role, note }
}

fn stems() -> List<Entry> {
  [
    entry("bela", "tree", :stem(:noun)),
    entry("dovu", "dog", :stem(:noun)),
    entry("hano", "cook", :stem(:verb), "to cook on coals"),
    entry("hano", "fire", :stem(:noun)),
    entry("isa", "see", :stem(:verb)),
    entry("kapi", "catch", :stem(:verb)),
    entry("ko", "stone", :stem(:noun)),
    entry("kova", "camp", :stem(:noun), "also home"),
    entry("luve", "fish", :stem(:noun)),
    entry("mofu", "full", :stem(:describing), "after eating"),
    entry("nome", "sleep", :stem(:verb)),
    entry("ŋeli", "we", :stem(:pronoun)),
    entry("omi", "grandmother", :stem(:noun)),
    entry("oshe", "tomorrow", :stem(:other)),
    entry("pela", "child", :stem(:noun)),
    entry("rusi", "run", :stem(:verb)),
    entry("sefa", "river", :stem(:noun)),
    entry("sela", "say", :stem(:verb)),
    entry("teku", "net", :stem(:noun)),
    entry("vesh", "rain", :stem(:noun)),
    entry("yen", "walk", :stem(:verb)),
  ]
}

fn prefixes() -> List<Entry> {
  [
    entry("ŋa", "I", :prefix("Person")),
    entry("ta", "they", :prefix("Person")),
    entry("ni", "it", :prefix("Object"), "the one that something is done to"),
  ]
}

fn endings() -> List<Entry> {
  [
    entry("ki", "little", :ending("Size")),
    entry("bo", "big", :ending("Size")),
    entry("va", "two", :ending("Number")),
    entry("lem", "many", :ending("Number")),
    entry("zu", "become", :ending("Verb maker")),
    entry("ne", "DOER", :ending("Case"), "the one who does something to another"),
    entry("ta", "at", :ending("Case")),
    entry("su", "to", :ending("Case")),
    entry("fe", "from", :ending("Case")),
    entry("mi", "with", :ending("Case")),
    entry("pe", "this.way", :ending("Direction"), "toward the speaker"),
    entry("do", "away", :ending("Direction")),
    entry("ta", "PAST", :ending("Time"), "it has happened"),
    entry("li", "NOW", :ending("Time"), "it is happening"),
    entry("so", "WILL", :ending("Time"), "it is going to happen"),
    entry("ya", "ORDER", :ending("Time"), "telling someone to do it"),
    entry("ŋo", "too", :ending("Last")),
    entry("ke", "only", :ending("Last")),
  ]
}
