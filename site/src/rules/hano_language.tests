// A small invented language in which hanota, kovata and kovasu each have two readings.
import ./dictionary { Dictionary, Group }
import ./helpers { entry }

pub fn hano_dictionary() -> Dictionary {
  var built = Dictionary {
    groups: [
      Group { name: "Number", goes_on: [:noun] },
      Group { name: "Case", goes_on: [:noun] },
      Group { name: "Time", goes_on: [:verb] },
    ],
  }

  built.add_missing([
    entry("ko", "stone", :stem(:noun)),
    entry("kova", "camp", :stem(:noun)),
    entry("hano", "fire", :stem(:noun)),
    entry("hano", "cook", :stem(:verb)),
    entry("va", "two", :ending("Number")),
    entry("ta", "at", :ending("Case")),
    entry("su", "to", :ending("Case")),
    entry("ta", "PAST", :ending("Time")),
  ])

  built
}
