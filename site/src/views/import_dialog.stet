// Brings in a word list from a spreadsheet, after showing what it would add.
import uploads
import widgets/dialog
import widgets/toasts
import ../rules/dictionary { Dictionary }
import ../rules/parts { Job }
import ../rules/word_lists { WordList, read_rows }
import ../state/changes
import ../state/opened

const most_problems = 6

pub view ImportDialog(on.close) {
  var rows = ""
  var is_file_unreadable = false

  live list = read_rows(@rows, opened.language.dictionary)
  live new_count = count_new(@list, opened.language.dictionary)
  live types =
    Job.all.flat_map(job => opened.language.dictionary.roles(job)).map(role => role.label())

  action open(file: File) {
    restart if running

    text = await Files.read_text(file)
    @is_file_unreadable = text is none
    @rows = text else ""
  }

  fn add() {
    toasts.show("Added {@new_count.with_noun("entry", "entries")}.")
    entries = copy @list.entries
    changes.change_dictionary(it => it.add_missing(entries))
    on.close()
  }

  <dialog.Dialog aria-label="Import a word list" on.close={on.close()}>
    <form on.submit={add()}>
      <h2>"Import a word list"</h2>
      <label>
        "Paste rows from a spreadsheet"
        <textarea
          aria-label="Rows"
          autofocus
          spellcheck="false"
          placeholder="part, meaning, type, note"
          value={edit @rows}
        ></textarea>
        <small>
          "The columns are part, meaning, type and note. A type is one of these: {@types.join(", ")}."
        </small>
      </label>
      <uploads.FileButton
        accept=".csv,.tsv,.txt"
        multiple={false}
        on.files={for file in value { open(file) }}
      >
        "Or choose a CSV file"
      </uploads.FileButton>
      if @is_file_unreadable and @rows == "" {
        <p class="alert danger" role="alert">
          "That file can't be read. Save it as “CSV UTF-8”, and try again."
        </p>
      }
      if not @rows.is_blank() { <Summary list={@list} new_count={@new_count}/> }
      <footer>
        <button type="button" on.click={on.close()}>"Cancel"</button>
        <button class="primary" disabled={@new_count == 0}>"Add to the dictionary"</button>
      </footer>
    </form>
  </dialog.Dialog>
}

fn count_new(list: WordList, take dictionary: Dictionary) -> Int {
  dictionary.add_missing(list.entries)
}

view Summary(list: WordList, new_count: Int) {
  <div class="summary" role="status">
    <strong>
      "{new_count} new, {list.entries.size - new_count} already there, {list.problems.size} left out"
    </strong>
    <ul>
      for at, problem in list.problems.first_items(most_problems) key at { <li>{problem}</li> }
      if list.problems.size > most_problems {
        <li>"And {list.problems.size - most_problems} more."</li>
      }
    </ul>
  </div>
}
