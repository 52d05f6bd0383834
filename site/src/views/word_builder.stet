// A form for cutting a word into parts by hand, and adding those that the dictionary lacks.
import ../rules/dictionary { Kind }
import ../rules/drafts { Draft }
import ../rules/splits { Split, letters_of, likely_splits }
import ../rules/stories { Place }
import ../rules/words { Word }
import ../state/checking
import ../state/opened
import ./role_select { RoleSelect }

const most_hints = 4

pub view WordBuilder(place: Place, word: Word, on.done) {
  var draft = Draft(word, opened.language.dictionary)
  var adds_parts = true
  var problem = ""

  live dictionary = opened.language.dictionary
  live hints = likely_splits(word.spelling, @dictionary).first_items(most_hints).list()
  live additions = if @adds_parts { @draft.additions(@dictionary) } else { some([]) }
  live has_new_part = @draft.additions(@dictionary) != some([])
  live is_out_of_order = @adds_parts and @draft.is_out_of_order(@dictionary)
  live is_blank = @draft.pieces.size == 1 and @draft.reading()[0].meaning is none

  fn use_hint(hint: Split) {
    @draft.split_into(hint.segments, @dictionary)
    Window.focus("meaning-{hint.gap}")
  }

  fn submit() {
    entries = copy @additions else {
      @problem = "Choose where each new part goes in the dictionary."
      return
    }

    checking.add_and_confirm(place, @draft.reading(), entries)
    on.done()
  }

  <form class="builder" on.submit={submit()} on.input={@problem = ""}>
    <fieldset>
      <legend>"Cut between the letters"</legend>
      <Cutter draft={@draft} on.toggle={@draft.toggle_cut(value, @dictionary)}/>
      if not @hints.is_empty() {
        <div class="hints">
          <small>"Might be"</small>
          for at, hint in @hints key at { <Hint hint={hint} on.click={use_hint(hint)}/> }
        </div>
      }
    </fieldset>
    for at in 0..@draft.pieces.size {
      <PieceFields draft={edit @draft} at={at} asks_role={@adds_parts}/>
    }
    if @has_new_part {
      <label>
        <input type="checkbox" checked={edit @adds_parts}/>"Add new parts to the dictionary"
      </label>
    }
    if @is_out_of_order {
      <p class="alert warning" role="status">
        "The part order doesn't allow a word of just these parts, so the page won't find this reading by itself."
      </p>
    }
    if @problem != "" and @additions is none { <p class="alert danger" role="alert">{@problem}</p> }
    <button class="primary" disabled={@is_blank}>
      if @adds_parts and @has_new_part { "Add and confirm" } else { "Confirm" }
    </button>
  </form>
}

view Cutter(draft: Draft, on.toggle: Int) {
  live cuts = draft.cuts()

  <div class="cutter" translate="no">
    for letter in letters_of(draft.spelling) {
      if letter.start > 0 {
        <button
          type="button"
          class="plain cut"
          aria-label="Cut after {draft.spelling.first_bytes(letter.start)}"
          aria-pressed={@cuts.has(letter.start)}
          on.click={on.toggle(letter.start)}
        ></button>
      }
      <span>{letter.text}</span>
    }
  </div>
}

view Hint(hint: Split, on.click) {
  live written = hint.segments.map(segment => segment.job.with_sign(segment.form))

  <button
    type="button"
    class="small hint"
    aria-label="Cut as {@written.join("")}"
    data-tip="The {hint.segments[hint.gap].job.label} {@written[hint.gap]} is missing"
    on.click={on.click()}
  >
    for at, text in @written key at { <span class.missing={at == hint.gap}>{text}</span> }
  </button>
}

view PieceFields(edit draft: Draft, at: Int, asks_role: Bool) {
  live dictionary = opened.language.dictionary
  live piece = @draft.pieces[at]
  live name = @piece.job.with_sign(@piece.form)

  // The meanings that the dictionary has for the piece, each with its type.
  live known = if @piece.job == :stem_copy {
    Kind.all.filter_map(kind => (copy try @dictionary.doubling.get(kind), "doubled {kind.label}"))
  } else {
    @dictionary.look_up(@piece.form, @piece.job).map(entry => (entry.meaning, entry.role.label()))
  }

  fn give_meaning(meaning: Str) { @draft.explain(at, meaning, @piece.role, @dictionary) }

  <div class="piece">
    <span class="name" class.added={@piece.job != :stem} translate="no">{@name}</span>
    <input
      id="meaning-{at}"
      aria-label="Meaning of {@name}"
      placeholder="Meaning, or blank if unknown"
      autocomplete="off"
      autocapitalize="off"
      value={@piece.meaning}
      on.input={give_meaning(value)}
    />
    if @draft.pieces.size > 1 {
      <div class="jobs">
        <label>
          <input
            type="radio"
            name="stem"
            aria-label="Stem: {@piece.form}"
            checked={@piece.job == :stem}
            on.change={@draft.choose_stem(at, @dictionary)}
          />
          "Stem"
        </label>
        if @draft.can_be_copy(at) {
          <label>
            <input
              type="checkbox"
              checked={@piece.job == :stem_copy}
              on.change={@draft.set_has_copy(checked, @dictionary)}
            />
            "Copy of the stem"
          </label>
        }
      </div>
    }
    if @known.any(((meaning, _)) => meaning != @piece.meaning) {
      <div class="known">
        for position, (meaning, label) in @known key position {
          <button
            type="button"
            class="small"
            aria-pressed={meaning == @piece.meaning}
            on.click={give_meaning(meaning)}
          >
            "{meaning} ({label})"
          </button>
        }
      </div>
    }
    if asks_role and @piece.is_new(@dictionary) {
      <div class="role">
        <RoleSelect
          aria-label="Type of {@name}"
          chosen={@piece.role}
          job={@piece.job}
          on.choose={@draft.explain(at, @piece.meaning, value, @dictionary)}
        />
      </div>
    }
  </div>
}
