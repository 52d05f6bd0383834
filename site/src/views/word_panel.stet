// The selected word's readings, to choose among.
import icons { Icon }
import ../rules/dictionary { Dictionary }
import ../rules/glosses { gloss }
import ../rules/parts { Form, Reading }
import ../rules/readings { readings_of }
import ../rules/stories { Place }
import ../rules/tokens { has_mark_at_edge }
import ../rules/words { Word }
import ../state/checking
import ../state/opened
import ./interlinear { Parts, spoken }
import ./language_menu { open_settings }
import ./word_builder { WordBuilder }

pub view WordPanel(place: Place, word: Word) {
  live found = readings_of(word.spelling, opened.language.dictionary)
  live is_unknown = gloss(word, opened.language.dictionary, checking.tally).status == :unknown
  var is_building = word.confirmed is none and @found.is_empty()

  fn choose(reading: Reading) {
    @is_building = false
    checking.confirm(place, reading)
  }

  <section
    class="word-panel"
    id={checking.panel_id}
    aria-label="Readings of {word.spelling}"
    tabindex="-1"
    on.keydown.escape={checking.close()}
  >
    <header>
      <h2 translate="no">{word.spelling}</h2>
      <button
        class="ghost small next"
        disabled={checking.next is none}
        on.click={checking.open_next()}
      >
        "Next"<Icon name={icons.arrow_right}/>
      </button>
      <button class="ghost icon small" aria-label="Close" on.click={checking.close()}>
        <Icon name={icons.x}/>
      </button>
    </header>
    <p class="advice" role="status">{advice(word.confirmed, @found)}</p>
    if @is_unknown and has_mark_at_edge(word.typed, opened.marks) {
      <p class="advice">
        "The mark at this word's start or end counts as a letter. If it's meant as punctuation, see "
        <button class="link" on.click={open_settings()}>"Language settings"</button>
        "."
      </p>
    }
    if word.confirmed is some(own) and not @found.has(own) {
      <Choice spelling={word.spelling} reading={own} is_confirmed/>
    }
    for reading in @found key reading {
      <Choice
        spelling={word.spelling}
        reading={reading}
        is_confirmed={word.confirmed == reading}
        on.click={choose(reading)}
      />
    }
    if word.confirmed is some(reading) {
      <Confirmed place={place} spelling={word.spelling} reading={reading}/>
    }
    if @is_building {
      <WordBuilder place={place} word={word} on.done={@is_building = false}/>
    } else {
      <button class="link by-hand" on.click={@is_building = true}>
        "Split it or explain it yourself"
      </button>
    }
  </section>
}

fn advice(confirmed: Reading?, found: [Reading]) -> Text {
  if confirmed is some(reading) {
    if found.has(reading) {
      return "This reading is confirmed. No change to the dictionary will replace it."
    }

    if reading.any(part => part.meaning is none) {
      return "This split is confirmed, but part of it is still unknown."
    }

    return "The dictionary doesn't give this reading. It stays, because it was confirmed."
  }

  match found.size {
    0 => "The dictionary can't build this word, so it has no meaning yet."
    1 => "There's one way to build this word. Choose it to confirm it."
    else => "There are {found.size} ways to build this word. Choose the one that's meant here."
  }
}

view Choice(spelling: Form, reading: Reading, is_confirmed: Bool, on.click) {
  live explanation = explain(reading, opened.language.dictionary)
  live times = checking.tally.times(spelling, reading)
  live how_often = "Confirmed {if @times == 1 { "once" } else { @times.with_noun("time") }}"

  <button
    class="plain choice"
    aria-label="Read as {spoken(reading)}"
    aria-description={if @times > 0 { "{@explanation[0]}. {@how_often}" } else { @explanation[0] }}
    aria-pressed={is_confirmed}
    on.click={on.click()}
  >
    <span class="tick"><Icon name={icons.check}/></span>
    <Parts parts={reading}/>
    for at, line in @explanation key at { <small>{line}</small> }
    if @times > 0 { <span class="times">{@how_often}</span> }
  </button>
}

// Says what each part is, as in "verb + Time ending", and then gives the dictionary's notes.
fn explain(reading: Reading, dictionary: Dictionary) -> List<Text> {
  var roles = List<Text>(), notes = List<Text>()
  for part in reading {
    entries = dictionary.entries_for(part)
    roles.push(
      if part.job == :stem_copy {
        "its copy"
      } else if entries.is_empty() {
        "not in the dictionary"
      } else {
        entries.map(entry => entry.role.label()).join(" or ")
      }
    )
    notes += entries.filter(entry => entry.note != "").map(entry => "{entry.meaning}: {entry.note}")
  }

  [roles.join(" + ")] + notes
}

view Confirmed(place: Place, spelling: Str, reading: Reading) {
  live others =
    opened.story.words().count(word => word.spelling == spelling and word.confirmed is none)

  <div class="row">
    if @others > 0 {
      <button class="small" on.click={checking.confirm_everywhere(spelling, reading)}>
        "Use for {@others} more in this story"
      </button>
    }
    <button class="ghost small" on.click={checking.unconfirm(place)}>"Unconfirm"</button>
  </div>
}
