import ./dictionary { Entry }
import ./sample

const fire = Entry { form: "hano", meaning: "fire", role: :stem(:noun) }

const at_the_fire: Reading = [
  Part { form: "hano", meaning: "fire", job: :stem },
  Part { form: "ta", meaning: "at", job: :ending },
]

fn summary(word: Word, dictionary: Dictionary = sample.sovemi()) -> Text {
  shown = gloss(word, dictionary, Tally([]))
  meanings = shown.parts.map(part => Text(part.label())).join("-")
  "{meanings}, {shown.status.label}{if shown.differs { ", differs" } else { "" }}"
}

test "a word's status says how many readings it has" {
  expect summary(Word("dovune")) == "dog-DOER, one reading"
  expect summary(Word("hanota")) == "cook-PAST, to choose"
}

test "a word that only partly matches gets no meanings" {
  expect summary(Word(each("zirata", "dovuxi"))) == "?, unknown"
}

test "a confirmed reading outlasts its entries" {
  var word = Word("hanota"), dictionary = sample.sovemi()
  word.confirm(at_the_fire)
  expect summary(word, dictionary) == "fire-at, confirmed"
  dictionary.remove(fire)
  expect summary(word, dictionary) == "fire-at, confirmed, differs"
  expect summary(word, Dictionary {}) == "fire-at, confirmed, differs"
}

test "a gap that was confirmed isn't filled in from the dictionary" {
  var word = Word("hanota")
  word.confirm([
    Part { form: "hano", meaning: none, job: :stem },
    Part { form: "ta", meaning: "at", job: :ending },
  ])
  expect summary(word) == "?-at, unknown"
}
