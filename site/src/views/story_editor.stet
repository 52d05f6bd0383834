// The open story, as lines to type in.
import icons { Icon }
import widgets/menus
import widgets/shortcuts
import ../rules/editing { Input, Pieces, sentences_in }
import ../rules/glossed_story { GlossedLine }
import ../state/changes
import ../state/checking
import ../state/history
import ../state/opened
import ../state/writing
import ./letter_keys { LetterKeys }
import ./word_tiles { WordTiles }

pub view StoryEditor() {
  var has_focus = false

  // Coming into a field starts a new step for Undo.
  fn enter() {
    @has_focus = true
    history.end_step()
    writing.notice_focus()
  }

  fn leave() {
    @has_focus = false
    writing.notice_focus()
  }

  // The browser's own Undo knows only a field's text, and not its readings or the page's Undo. It
  // can be asked for from a menu, or from a field elsewhere that has nothing left to undo.
  fn before_edit(edit_event: TextEvent) {
    if edit_event.input_type.starts_with("history") {
      edit_event.prevent_default()
      if @has_focus and edit_event.input_type == "historyUndo" { history.undo_step() }
      return
    }

    replaces = edit_event.selection is some((start, end)) and start != end
    writing.prepare_to_type(replaces or edit_event.input_type.starts_with("delete"))
  }

  <article
    class="story"
    on.focusin={enter()}
    on.focusout={leave()}
    on.keydown={if event.in_text_field { undo_in_field(event) }}
    on.beforeinput={before_edit(event)}
  >
    <Heading/>
    <ol class="lines" class.long={checking.is_long} tabindex="-1">
      for line in checking.lines { <LineEditor line={line}/> }
    </ol>
    <button class="ghost add-line" on.click={writing.add_line()}>
      <Icon name={icons.plus}/>
      "Add a line"
    </button>
  </article>
}

// The page's shortcuts leave these keys to a field.
fn undo_in_field(key: KeyEvent) {
  match shortcuts.keys_of(key) else "" {
    "mod+z" => history.undo_step()
    "mod+shift+z" | "mod+y" => history.redo_step()
    else => return
  }

  key.prevent_default()
}

view Heading() {
  <header>
    <input
      class="title"
      id="title"
      aria-label="Title"
      placeholder="Untitled story"
      value={opened.story.title}
      on.input={changes.change_story(story => story.title = value, step: "title")}
    />
    <label>
      <span>"Told by"</span>
      <input
        placeholder="The storyteller's name"
        value={opened.story.teller}
        on.input={changes.change_story(story => story.teller = value, step: "teller")}
      />
    </label>
    <label>
      <span>"Notes"</span>
      <textarea
        rows="1"
        placeholder="Where and when it was told, and who may read it"
        value={opened.story.notes}
        on.input={changes.change_story(story => story.notes = value, step: "notes")}
      ></textarea>
    </label>
  </header>
}

// An input method reports the whole word that it's working on, and not just what it has put in.
fn retype(id: Int, text: Str, input: TextEvent) {
  typed = if input.is_composing { "" } else { input.text }
  writing.retype(id, Input { text, caret: input.selection?.1 else text.size, typed })
}

view LineEditor(line: GlossedLine) {
  <li class="line">
    <span class="line-number" aria-hidden="true">{line.number}</span>
    // A browser's spelling help would turn the language's words into English ones.
    <textarea
      class="sentence"
      id={writing.sentence_field(line.id)}
      aria-label="Line {line.number}"
      placeholder="Type a sentence in {opened.language.name}"
      rows="1"
      spellcheck="false"
      autocapitalize="off"
      autocorrect="off"
      value={line.text}
      on.input={retype(line.id, value, event)}
      on.keydown.enter.prevent={writing.go_to_translation(line.id, line.translation)}
    ></textarea>
    <WordTiles line_id={line.id} words={line.words}/>
    <textarea
      class="translation"
      id={writing.translation_field(line.id)}
      aria-label="Translation of line {line.number}"
      placeholder="Free translation"
      rows="1"
      value={line.translation}
      on.input={writing.translate(line.id, value)}
      on.keydown.enter.prevent={writing.go_past_line(line.id)}
    ></textarea>
    <LineMenu line={line}/>
    <LetterKeys class="keys" field={writing.sentence_field(line.id)}/>
  </li>
}

view LineMenu(line: GlossedLine) {
  <menus.Menu class="ghost icon small more" aria-label="More for line {line.number}">
    view label() { <Icon name={icons.ellipsis}/> }
    if line.words.any(word => word.status == :one_reading) {
      <menus.MenuItem on.click={checking.confirm_line(line.id)}>
        "Confirm the words with one reading"
      </menus.MenuItem>
    }
    <menus.MenuItem on.click={writing.add_line_above(line.id)}>"Add a line above"</menus.MenuItem>
    <menus.MenuItem on.click={writing.add_line_below(line.id)}>"Add a line below"</menus.MenuItem>
    if sentences_in(line.text, opened.marks).size > 1 {
      <menus.MenuItem
        on.click={writing.split(line.id, Pieces { texts: sentences_in(line.text, opened.marks) })}
      >
        "Split into sentences"
      </menus.MenuItem>
    }
    <menus.MenuItem on.click={writing.remove_line(line.id)}>"Delete this line"</menus.MenuItem>
  </menus.Menu>
}
