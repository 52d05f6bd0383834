// A form for a new group of prefixes or endings, or for changing or deleting one.
import widgets/dialog
import ../rules/dictionary { Group, Kind, Side }
import ../state/changes
import ../state/opened

pub view GroupDialog(original: Group?, on.close) {
  var name = Text(original?.name else "")
  var side = original?.side else Side.ending
  var goes_on: List<Kind> = original?.goes_on else []
  var makes: Kind? = original?.makes
  var is_required = original?.is_required else false
  var problem = ""

  live title = if original is some(group) { "Change {group.name}" } else { "New group" }

  fn refuse(why: Str) { @problem = why }

  fn save() {
    if @name.is_blank() { return refuse("Give the group a name.") }
    if @goes_on.is_empty() { return refuse("Tick at least one kind of word.") }
    var changed = copy opened.language.dictionary
    wanted = Group {
      name: @name.trim(),
      side: @side,
      goes_on: @goes_on,
      makes: if @side == :ending { @makes } else { none },
      is_required: @is_required,
    }

    changed.save_group(original?.name, wanted) catch refusal { return refuse("{refusal}") }

    changes.change_dictionary(it => it = copy changed)
    on.close()
  }

  fn delete(group: Group) {
    changes.change_dictionary(it => it.remove_group(group.name))
    on.close()
  }

  <dialog.Dialog aria-label={@title} on.close={on.close()}>
    <form on.submit={save()} on.input={@problem = ""}>
      <h2>{@title}</h2>
      <label>"Name" <input autofocus autocomplete="off" value={edit @name}/></label>
      if original is none {
        <label>
          "It holds"
          <select aria-label="It holds" value={edit @side}>
            for choice in Side.all key choice {
              <option value={choice.name}>{choice.plural}</option>
            }
          </select>
          <small>"This can't be changed later."</small>
        </label>
      }
      <fieldset>
        <legend>"Its {@side.plural} go on"</legend>
        for kind in Kind.all key kind {
          <label>
            <input
              type="checkbox"
              checked={@goes_on.has(kind)}
              on.change={
                if checked { @goes_on.push(kind) } else { @goes_on.retain(other => other != kind) }
              }
            />
            {kind.plural}
          </label>
        }
      </fieldset>
      if @side == :ending {
        <label>
          "They turn the word into"
          <select value={@makes?.name else ""} on.change={@makes = Kind.from_name(value)}>
            <option value="">"nothing else"</option>
            for kind in Kind.all key kind { <option value={kind.name}>{kind.label}</option> }
          </select>
        </label>
      } else {
        <small>"A prefix goes by the kind of word that results after all the endings."</small>
      }
      <label><input type="checkbox" checked={edit @is_required}/>"Required"</label>
      <small>"If it's required, a word that it goes on must take one of its {@side.plural}."</small>
      if @problem != "" { <p class="alert danger" role="alert">{@problem}</p> }
      <footer>
        if original is some(group) {
          <button type="button" class="ghost danger apart" on.click={delete(group)}>
            if group.affixes.is_empty() {
              "Delete"
            } else {
              "Delete, with {group.affixes.size.with_noun(group.side.job.label, group.side.plural)}"
            }
          </button>
        }
        <button type="button" on.click={on.close()}>"Cancel"</button>
        <button class="primary">"Save"</button>
      </footer>
    </form>
  </dialog.Dialog>
}
