import ./dictionary { Kind }
import ./northern { northern }
import ./sample

const sovemi = sample.sovemi()

fn Draft.typed(self) -> List<Text> { @pieces.map(piece => "{piece.form}={piece.meaning}") }

test "only a form's one meaning is filled in" {
  expect Draft(Word("dovu-xi-ta-ke"), sovemi).typed() == ["dovu=dog", "xi=", "ta=", "ke=only"]
}

test "cutting elsewhere keeps what was typed, but a piece that changes loses its meaning" {
  var draft = Draft(Word("ziratake"), sovemi)
  draft.toggle_cut(4, sovemi)
  draft.pieces[0].meaning = "snatch"
  draft.toggle_cut(6, sovemi)
  expect draft.typed() == ["zira=snatch", "ta=", "ke=only"]
  draft.toggle_cut(4, sovemi)
  expect draft.typed() == ["zirata=", "ke=only"]
}

test "a new part needs a role, and a blank one stays unknown" {
  var draft = Draft(Word("zira-xi"), sovemi)
  draft.pieces[0].meaning = "run off"
  expect draft.additions(sovemi) is none
  draft.pieces[0].role = :stem(:verb)
  expect draft.additions(sovemi) == [Entry { form: "zira", meaning: "run.off", role: :stem(:verb) }]
  expect draft.reading()[1] == Part { form: "xi", meaning: none, job: :ending }
}

test "a draft says when its endings couldn't follow its stem" {
  var draft = Draft(Word("zira-li"), sovemi)
  draft.pieces[0] = Piece { form: "zira", job: :stem, meaning: "snatch", role: :stem(:noun) }
  expect draft.is_out_of_order(sovemi)
  draft.pieces[0].role = :stem(:verb)
  expect not draft.is_out_of_order(sovemi)
}

fn Draft.with_signs(self) -> Text {
  @pieces.map(piece => "{piece.job.with_sign(piece.form)}={piece.meaning}").join(" ")
}

test "the stem stays with its first letter when the word is cut again" {
  var draft = Draft(Word("ta-ziraxi"), northern())
  draft.choose_stem(1, northern())
  draft.toggle_cut(7, northern())
  expect draft.with_signs() == "ta-=they zira= -xi="
  draft.toggle_cut(1, northern())
  expect draft.with_signs() == "t-= a-= zira= -xi="
  draft.toggle_cut(2, northern())
  expect draft.with_signs() == "t-= a-zira= -xi="
}

test "a copy adds no entry, and only has a meaning once its stem's kind is known" {
  var draft = Draft(Word("zira-zira"), northern())
  draft.set_has_copy(true, northern())
  draft.explain(0, "snatch", none, northern())
  expect draft.with_signs() == "zira=snatch ~zira="
  for (kind, meaning) in [(Kind.noun, "MANY"), (Kind.other, ""), (Kind.verb, "KEEP.ON")] {
    draft.explain(0, "snatch", :stem(kind), northern())
    expect draft.pieces[1].meaning == meaning
  }

  expect draft.additions(northern())
    == [Entry { form: "zira", meaning: "snatch", role: :stem(:verb) }]
  expect not draft.is_out_of_order(northern())

  // What a person types for the copy stays, though the dictionary wouldn't give it.
  draft.explain(1, "again", none, northern())
  draft.explain(0, "thief", :stem(:noun), northern())
  expect draft.with_signs() == "zira=thief ~zira=again" and draft.is_out_of_order(northern())
}

test "a draft says when it has a prefix out of place, or lacks a required part" {
  var dictionary = northern()
  dictionary.groups[4].is_required = true
  (word, stem, is_out) = each(
    ("ŋa-ni-yen-li", 2, false),
    ("ni-ŋa-yen-li", 2, true),
    ("ŋa-omi", 1, true),
    ("ŋa-yen", 1, true),
  )
  var draft = Draft(Word(Form.of(word) else panic("it has letters")), dictionary)
  draft.choose_stem(stem, dictionary)
  expect draft.is_out_of_order(dictionary) == is_out
}

// Each step makes or mends the cut before a letter, or does something to the piece that it's in.
type Spot = Int where 0 <= it < 7
type Act = cut | type_meaning | choose_stem | set_has_copy
data Step { letter: Spot, act: Act }

// The letters that each piece covers, and its job.
fn Draft.spans(self) -> List<(Int, Int, Job)> {
  List.filled_by(@pieces.size, at => {
    start = @pieces[..at].sum(piece => piece.form.size)
    (start, start + @pieces[at].form.size, @pieces[at].job)
  })
}

test "however a word is cut and marked, a piece has just the meaning typed for its letters and job" (
  steps: List<Step>,
) {
  var draft = Draft(Word("xaaxaxa"), sovemi), given = Map<(Int, Int, Job), Text>()
  for number, step in steps {
    at = draft.spans().count(((_, end, _)) => end <= step.letter)
    match step.act {
      :cut => if step.letter > 0 { draft.toggle_cut(step.letter, sovemi) }
      :type_meaning => {
        draft.explain(at, "{number}", none, sovemi)
        given[draft.spans()[at]] = "{number}"
      }
      :choose_stem => draft.choose_stem(at, sovemi)
      :set_has_copy => draft.set_has_copy(not draft.has_copy(), sovemi)
    }

    given.retain((span, _) => draft.spans().has(span))
    expect draft.pieces.map(piece => piece.meaning)
      == draft.spans().map(span => Text(given.get(span) else ""))

    jobs = draft.pieces.map(piece => Int(piece.job))
    expect jobs == jobs.sorted() and draft.pieces.count(piece => piece.job == :stem) == 1
    for place, piece in draft.pieces { expect piece.job != :stem_copy or draft.can_be_copy(place) }
  }
}
