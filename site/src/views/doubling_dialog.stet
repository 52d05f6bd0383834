// A form for what doubling a stem means, for each kind of word.
import widgets/dialog
import ../rules/dictionary { Kind }
import ../rules/parts { Meaning, read_meaning }
import ../state/changes
import ../state/opened

pub view DoublingDialog(on.close) {
  var typed = Kind.all.map(kind => Text(opened.language.dictionary.doubling.get(kind) else ""))
  var problem = ""

  fn refuse(why: Str) { @problem = why }

  fn save() {
    var doubling = Map<Kind, Meaning>()
    for at, kind in Kind.all {
      if @typed[at].is_blank() { continue }
      doubling[kind] = read_meaning(@typed[at])
        else return refuse("Give {kind.plural} a short meaning, or leave them blank.")
    }

    changes.change_dictionary(it => it.doubling = copy doubling)
    on.close()
  }

  <dialog.Dialog aria-label="Doubling" on.close={on.close()}>
    <form on.submit={save()} on.input={@problem = ""}>
      <h2>"Doubling"</h2>
      <p>
        "Say what it means when a whole stem comes twice, such as MANY. A kind of word that's left blank isn't doubled."
      </p>
      for at, kind in Kind.all key kind {
        <label>
          "Doubled {kind.plural}"
          <input
            autofocus={at == 0}
            autocomplete="off"
            autocapitalize="off"
            value={edit @typed[at]}
          />
        </label>
      }
      if @problem != "" { <p class="alert danger" role="alert">{@problem}</p> }
      <footer>
        <button type="button" on.click={on.close()}>"Cancel"</button>
        <button class="primary">"Save"</button>
      </footer>
    </form>
  </dialog.Dialog>
}
