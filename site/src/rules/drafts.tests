import ./sample

const sovemi = sample.sovemi()

fn Draft.typed(self) -> List<Text> { @pieces.map(piece => "{piece.form}={piece.meaning}") }

test "only a form's one meaning is filled in" {
  expect Draft(Word("dovu-xi-ta-ke"), sovemi).typed() == ["dovu=dog", "xi=", "ta=", "ke=only"]
}

test "cutting elsewhere keeps what was typed, but a piece that changes loses its meaning" {
  var draft = Draft(Word("ziratake"), sovemi)
  draft.toggle_cut(4, sovemi)
  draft.pieces[0].meaning = "snatch"
  draft.toggle_cut(6, sovemi)
  expect draft.typed() == ["zira=snatch", "ta=", "ke=only"]
  draft.toggle_cut(4, sovemi)
  expect draft.typed() == ["zirata=", "ke=only"]
}

test "a new part needs a role, and a blank one stays unknown" {
  var draft = Draft(Word("zira-xi"), sovemi)
  draft.pieces[0].meaning = "run off"
  expect draft.additions(sovemi) is none
  draft.pieces[0].role = :stem(:verb)
  expect draft.additions(sovemi) == [Entry { form: "zira", meaning: "run.off", role: :stem(:verb) }]
  expect draft.reading()[1] == Part { form: "xi", meaning: none, job: :ending }
}

test "a draft says when its endings couldn't follow its stem" {
  var draft = Draft(Word("zira-li"), sovemi)
  draft.pieces[0] = Piece { form: "zira", job: :stem, meaning: "snatch", role: :stem(:noun) }
  expect draft.is_out_of_order(sovemi)
  draft.pieces[0].role = :stem(:verb)
  expect not draft.is_out_of_order(sovemi)
}

// Each step makes or mends the cut before a letter, or types a meaning for the piece that it's in.
type Spot = Int where 1 <= it < 7
data Step { letter: Spot, is_cut: Bool }

// The letters that each piece covers.
fn Draft.spans(self) -> List<(Int, Int)> {
  List.filled_by(@pieces.size, at => {
    start = @pieces[..at].sum(piece => piece.form.size)
    (start, start + @pieces[at].form.size)
  })
}

test "however a word is cut, a piece has just the meaning typed for its own letters" (
  steps: List<Step>,
) {
  var draft = Draft(Word("xaaxaxa"), sovemi), given = Map<(Int, Int), Text>()
  for number, step in steps {
    if step.is_cut {
      draft.toggle_cut(step.letter, sovemi)
      given.retain((span, _) => draft.spans().has(span))
    } else {
      at = draft.spans().count(((_, end)) => end <= step.letter)
      draft.pieces[at].meaning = "{number}"
      given[draft.spans()[at]] = "{number}"
    }

    expect draft.pieces.map(piece => piece.meaning)
      == draft.spans().map(span => Text(given.get(span) else ""))
  }
}
