// A form for starting a language, or for changing the open one's name and letters.
import widgets/dialog
import ../rules/languages { Language, starting_marks }
import ../rules/respelling { Respelling, respellings }
import ../state/changes
import ../state/opened
import ../state/screens

// Those who need these letters can't easily type them, so a new language starts with them all.
const common_letters = "ŋ ä ḏ ḻ ṉ ṟ ṯ"

const most_words_named = 5

type Refusal = name_taken | would_respell(List<Respelling>)

pub view LanguageDialog(is_new: Bool, on.close) {
  var name = if is_new { "" } else { opened.language.name }
  var letters = if is_new { Text(common_letters) } else { opened.language.letters }
  var marks = if is_new { starting_marks } else { opened.marks }
  var refusal: Refusal? = none

  live title = if is_new { "New language" } else { "Language settings" }

  fn refuse(why: Refusal) { @refusal = why }

  fn start() {
    changes.add_language(
      Language { ..Language(@name.trim()), letters: @letters, marks: @marks },
      [],
    )
    screens.show(:story)
    on.close()
  }

  fn save() {
    var changed = Language { ..opened.language, letters: @letters, marks: @marks }
    if not changed.rename(@name.trim(), opened.other_names) { return refuse(:name_taken) }
    words = respellings(opened.stories_as_saved, opened.marks, @marks)
    if not words.is_empty() {
      @marks = opened.marks
      return refuse(:would_respell(words))
    }

    changes.change_language(it => it = copy changed)
    on.close()
  }

  <dialog.Dialog aria-label={@title} on.close={on.close()}>
    <form on.submit={if is_new { start() } else { save() }} on.input={@refusal = none}>
      <h2>{@title}</h2>
      if is_new {
        <p>
          "It gets its own dictionary and stories. They stay in this browser, and aren't sent anywhere."
        </p>
      }
      // The sample can't be renamed, or the page might call a real language invented.
      <label>
        "Name of the language"
        <input
          autofocus
          autocomplete="off"
          disabled={not is_new and opened.language.is_invented}
          value={edit @name}
        />
      </label>
      <label>
        "Special letters"
        <input
          aria-label="Special letters"
          autocomplete="off"
          spellcheck="false"
          value={edit @letters}
        />
        <small>
          "Each gets a button where you type. Delete any that the language doesn't use."
        </small>
      </label>
      <fieldset>
        <legend>"Apostrophes and colons"</legend>
        <label>
          <input type="checkbox" checked={edit @marks.apostrophe}/>"An apostrophe is a letter"
        </label>
        <label><input type="checkbox" checked={edit @marks.colon}/>"A colon is a letter"</label>
        <small>
          "With the apostrophe ticked, speech goes in “double quotes”. A mark that isn't ticked is a letter only between two letters."
        </small>
      </fieldset>
      if @refusal is some(refusal) { <Refused refusal={refusal}/> }
      <footer>
        <button type="button" on.click={on.close()}>"Cancel"</button>
        <button class="primary" disabled={@name.is_blank()}>
          if is_new { "Start" } else { "Save" }
        </button>
      </footer>
    </form>
  </dialog.Dialog>
}

view Refused(refusal: Refusal) {
  <div class="alert danger" role="alert">
    match refusal {
      :name_taken => "Another language has that name."
      :would_respell(words) => <div>
        <p>
          "Nothing was saved, since that would respell these confirmed words. Unconfirm them first."
        </p>
        <ul>
          for at, word in words.first_items(most_words_named) key at {
            <li>
              <strong translate="no">{word.spelling}</strong>" in “{word.story}”, line {word.line}"
            </li>
          }
          if words.size > most_words_named { <li>"And {words.size - most_words_named} more."</li> }
        </ul>
      </div>
    }
  </div>
}
