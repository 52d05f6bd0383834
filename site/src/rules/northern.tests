// An invented language with prefixes, for tests to start from.
import ./dictionary { Dictionary, Group }
import ./helpers { entry }

pub fn northern() -> Dictionary {
  var built = Dictionary {
    groups: [
      Group { name: "Person", side: :prefix, goes_on: [:verb] },
      Group { name: "Object", side: :prefix, goes_on: [:verb] },
      Group { name: "Verb maker", goes_on: [:noun, :describing], makes: :verb },
      Group { name: "Case", goes_on: [:noun] },
      Group { name: "Time", goes_on: [:verb] },
    ],
  }

  built.add_missing([
    entry("omi", "grandmother", :stem(:noun)),
    entry("ko", "stone", :stem(:noun)),
    entry("hano", "fire", :stem(:noun)),
    entry("yen", "walk", :stem(:verb)),
    entry("isa", "see", :stem(:verb)),
    entry("hano", "cook", :stem(:verb)),
    entry("mofu", "full", :stem(:describing)),
    entry("ŋa", "I", :prefix("Person")),
    entry("ta", "they", :prefix("Person")),
    entry("ni", "him", :prefix("Object")),
    entry("zu", "become", :ending("Verb maker")),
    entry("ta", "at", :ending("Case")),
    entry("mir", "with", :ending("Case")),
    entry("ta", "PAST", :ending("Time")),
    entry("li", "NOW", :ending("Time")),
  ])

  built.doubling[:noun] = "MANY"
  built.doubling[:verb] = "KEEP.ON"
  built
}
