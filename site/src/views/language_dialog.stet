// A form for starting a language, or for changing the open one's name and letters.
import widgets/dialog
import ../rules/languages { Language }
import ../state/archive
import ../state/screens

// Those who need these letters can't easily type them, so a new language starts with them all.
const common_letters = "ŋ ä ḏ ḻ ṉ ṟ ṯ"

pub view LanguageDialog(is_new: Bool, on.close) {
  var name = if is_new { "" } else { archive.language.name }
  var letters = if is_new { Text(common_letters) } else { archive.language.letters }
  var is_name_taken = false

  live title = if is_new { "New language" } else { "Language settings" }

  fn save() {
    if is_new {
      archive.add_language(Language { ..Language(@name.trim()), letters: @letters }, [])
      screens.show(:story)
    } else {
      var changed = Language { ..archive.language, letters: @letters }
      @is_name_taken = not changed.rename(@name.trim(), archive.other_names)
      if @is_name_taken { return }
      archive.change_language(it => it = copy changed)
    }

    on.close()
  }

  <dialog.Dialog aria-label={@title} on.close={on.close()}>
    <form on.submit={save()} on.input={@is_name_taken = false}>
      <h2>{@title}</h2>
      if is_new {
        <p>
          "It gets its own dictionary and stories. They stay in this browser, and aren't sent anywhere."
        </p>
      }
      // The sample can't be renamed, or the page might call a real language invented.
      <label>
        "Name of the language"
        <input
          autofocus
          autocomplete="off"
          disabled={not is_new and archive.language.is_invented}
          value={edit @name}
        />
      </label>
      <label>
        "Special letters"
        <input
          aria-label="Special letters"
          autocomplete="off"
          spellcheck="false"
          value={edit @letters}
        />
        <small>
          "Each gets a button where you type. Delete any that the language doesn't use."
        </small>
      </label>
      if @is_name_taken {
        <p class="alert danger" role="alert">"Another language has that name."</p>
      }
      <footer>
        <button type="button" on.click={on.close()}>"Cancel"</button>
        <button class="primary" disabled={@name.is_blank()}>
          if is_new { "Start" } else { "Save" }
        </button>
      </footer>
    </form>
  </dialog.Dialog>
}
