// Three stories in the invented language. They're left unfinished, so that there's a reading to
// choose, a stem to add and a line to translate.
import ./languages { Language }
import ./lines { Line }
import ./marks { Marks }
import ./sample
import ./stories { Story }

const teller = "Nobody (it was made up for this page)"

pub fn language() -> Language {
  Language {
    name: "Sovemi",
    dictionary: sample.sovemi(),
    letters: "ŋ",
    marks: Marks {},
    is_invented: true,
  }
}

pub fn dog_and_fish() -> Story {
  Story {
    title: "The dog and the fish",
    teller,
    lines: [
      checked(
        line(
          1,
          "Omi pelavami sefasu yendota.",
          "Grandmother walked down to the river with the two children.",
        )
      ),
      line(2, "Omine luvelem hanota.", "Grandmother cooked the fish."),
      line(
        3,
        "Dovukine luvebo zirata, belasu rusidota!",
        "The little dog snatched a big fish and ran off to the tree!",
      ),
      line(4, "“Yenpeya!” pelava selata.", "“Come here!” said the two children."),
      line(
        5,
        "Dovuki mofuzuta, hanota nometa.",
        "The little dog filled up, and slept by the fire.",
      ),
      line(6, "Oshe ŋeliŋo kovasu yenpeso.", ""),
    ],
  }
}

pub fn rain() -> Story {
  Story {
    title: "Waiting out the rain",
    teller,
    lines: [
      checked(line(1, "Ŋeline veshbo isata.", "We saw a big rain.")),
      line(2, "Pelalem belanua rusita.", "The children ran under a tree."),
      line(3, "Dovuke sefata nomeli.", "Only the dog is asleep by the river."),
    ],
  }
}

// This one has prefixes and doubled stems.
pub fn long_walk() -> Story {
  Story {
    title: "A long walk",
    teller,
    lines: [
      checked(line(1, "Sefasu ŋayen-yenta.", "I walked and walked to the river.")),
      line(2, "Luvebo ŋanikapita.", "I caught a big fish."),
      line(3, "Pelalem mofumofu, tanomeli.", "The children are very full, and they're asleep."),
    ],
  }
}

fn line(id: Int, text: Str, translation: Str) -> Line { Line(id, text, Marks {}, translation) }

fn checked(take typed: Line) -> Line {
  typed.confirm_only_readings(sample.sovemi())
  typed
}
