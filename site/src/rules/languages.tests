import ./dictionary { Entry }
import ./lines { Line }
import ./parts { Form, Part }
import ./words { Word }

test "a name is taken whatever its capitals are, and however its accents were typed" {
  var language = Language("Ours")
  expect not language.rename(each("Gaṉa", "GAṈA", "Gan\u{331}a"), ["Sovemi", "Gaṉa"])
  expect language.name == "Ours"
  expect language.rename("OURS", ["Sovemi", "Gaṉa"]) and language.name == "OURS"
}

test "a language that already shares its name may keep it" {
  var language = Language("Sovemi")
  expect language.rename("Sovemi", ["Sovemi"])
}

type Holder = stem | ending | confirmed_word | unconfirmed_word | meaning

test "an earlier language has a mark just if an entry or a confirmed reading is spelled with it" {
  (form, expected): (Form, Marks) = each(
    ("ko", Marks {}),
    ("k'o", Marks { apostrophe: true }),
    ("wa:", Marks { colon: true }),
    ("'wa:", Marks { apostrophe: true, colon: true }),
  )
  holder = each(Holder.all)
  var earlier = Language { ..Language("Ours"), marks: none }, word = Word(form)
  match holder {
    :stem => earlier.dictionary.add(Entry { form, meaning: "x", role: :stem(:noun) })
    :ending => earlier.dictionary.add(Entry { form, meaning: "x", role: :ending("Time") })
    :confirmed_word => _ = word.confirm([Part { form, meaning: "x", job: :stem }])
    :unconfirmed_word => {}
    :meaning => earlier.dictionary.add(Entry {
      form: "a",
      meaning: "1:mother's",
      role: :stem(:noun),
      note: form,
    })
  }

  expect earlier.marks_for([Story {}, Story { lines: [Line { id: 1, words: [word] }] }])
    == if holder is :unconfirmed_word | :meaning { Marks {} } else { expected }
}
