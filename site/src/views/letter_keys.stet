// Buttons for the language's letters that aren't on a keyboard.
import browser
import unicode
import ../state/opened

// They type where the caret is, and a press leaves it there. `field` is the id of the field to use
// if none has the focus, as when a button is reached by the keyboard.
pub view LetterKeys(field: Str, ...div) {
  live letters = opened.language.special_letters()

  if not @letters.is_empty() {
    <div class="letter-keys" role="group" aria-label="Special letters" ...>
      for letter in @letters {
        <button
          type="button"
          class="plain"
          data-tip="Hold Shift for {unicode.upper(letter)}"
          on.mousedown={event.prevent_default()}
          on.click={
            await type_into(field, if event.shift { unicode.upper(letter) } else { letter })
          }
        >
          {letter}
        </button>
      }
    </div>
  }
}

fn type_into(field: Str, letter: Str) {
  element = document.query_selector("input:focus, textarea:focus")
    else document.get_element_by_id(field)
    else return
  if element.as<HTMLTextAreaElement>() is some(area) {
    area.focus()
    area.set_range_text(letter, area.selection_start, area.selection_end, :end)
  } else if element.as<HTMLInputElement>() is some(input) {
    input.focus()
    input.set_range_text(letter, input.selection_start else 0, input.selection_end else 0, :end)
  }

  // The field's own handler then takes it as typing.
  _ = await element.dispatch_event(InputEvent("input", bubbles: true))
}
