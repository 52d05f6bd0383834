// A form for a new dictionary entry, or for changing or deleting one.
import widgets/dialog
import ../rules/dictionary { Entry, Role }
import ../rules/parts { Job, read_form, read_meaning }
import ../state/changes
import ../state/opened
import ./letter_keys { LetterKeys }
import ./role_select { RoleSelect }

pub data Editing { job: Job, original: Entry? = none, confirmed_uses: Int = 0 }

pub view EntryDialog(editing: Editing, on.close) {
  var form = Text(editing.original?.form else "")
  var meaning = Text(editing.original?.meaning else "")
  var role: Role? = editing.original?.role
  var note = Text(editing.original?.note else "")
  var problem = ""

  live thing = Text(editing.job.label)
  live title = if editing.original is some(entry) {
    "Change {entry.headword()}"
  } else {
    "New {@thing}"
  }

  fn refuse(why: Str) { @problem = why }

  fn save() {
    entry = Entry {
      form: read_form(@form) else return refuse("Spell the {@thing} as one word, with no spaces."),
      meaning: read_meaning(@meaning) else return refuse("Give it a short meaning."),
      role: @role else return refuse("Choose its type."),
      note: @note.trim(),
    }

    var changed = copy opened.language.dictionary
    changed.replace(editing.original, entry) catch refusal { return refuse("{refusal}") }
    changes.change_dictionary(it => it = copy changed)
    on.close()
  }

  fn delete(entry: Entry) {
    changes.change_dictionary(it => it.remove(entry))
    on.close()
  }

  <dialog.Dialog aria-label={@title} on.close={on.close()}>
    <form on.submit={save()} on.input={@problem = ""}>
      <h2>{@title}</h2>
      <label>
        "Spelling"
        <input
          id="entry-form"
          autofocus
          autocomplete="off"
          autocapitalize="off"
          spellcheck="false"
          value={edit @form}
        />
      </label>
      <LetterKeys field="entry-form"/>
      <label>
        "Short meaning"
        <input
          aria-label="Short meaning"
          autocomplete="off"
          autocapitalize="off"
          value={edit @meaning}
        />
        <small>
          "This goes beneath the part. Several words are joined with dots, as in go.down."
        </small>
      </label>
      <label>
        "Type"
        <RoleSelect
          aria-label="Type of {@thing}"
          chosen={@role}
          job={editing.job}
          on.choose={@role = value}
        />
      </label>
      <label>"Longer note" <input autocomplete="off" value={edit @note}/></label>
      if editing.confirmed_uses > 0 {
        <p class="alert">
          "This is in {editing.confirmed_uses.with_noun("confirmed word", "confirmed words")}. Changing or deleting it here leaves confirmed words as they are."
        </p>
      }
      if @problem != "" { <p class="alert danger" role="alert">{@problem}</p> }
      <footer>
        if editing.original is some(entry) {
          <button type="button" class="ghost danger apart" on.click={delete(entry)}>
            "Delete"
          </button>
        }
        <button type="button" on.click={on.close()}>"Cancel"</button>
        <button class="primary">"Save"</button>
      </footer>
    </form>
  </dialog.Dialog>
}
