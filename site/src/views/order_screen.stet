// The groups of prefixes and of endings, to put in the order that they're written.
import icons { Icon }
import extra/sortable { Sortable }
import ../rules/dictionary { Group, Kind, Side }
import ../rules/parts { Part, read_form }
import ../rules/readings { readings_of }
import ../state/changes
import ../state/opened
import ./doubling_dialog { DoublingDialog }
import ./group_dialog { GroupDialog }
import ./interlinear { Parts }

type Editing = nothing | new_group | group(Group) | doubling

pub view OrderScreen() {
  var editing = Editing.nothing

  <section class="page">
    <header>
      <hgroup>
        <h2>"Part order"</h2>
        <p>
          "A word is its prefixes, a stem and its endings, with at most one from each group, in this order. Drag a group to move it."
        </p>
      </hgroup>
      <button class="primary" on.click={@editing = :new_group}>
        <Icon name={icons.plus}/>"New group"
      </button>
    </header>
    <div class="layout">
      <div class="chain">
        <Groups side={:prefix} on.edit={@editing = :group(value)}/>
        <Stem on.edit={@editing = :doubling}/>
        <Groups side={:ending} on.edit={@editing = :group(value)}/>
        if opened.language.dictionary.groups.is_empty() {
          <p class="muted">"There are no groups yet, so no word has a prefix or an ending."</p>
        }
      </div>
      <Trial/>
    </div>
    match @editing {
      :nothing => {}
      :new_group => <GroupDialog original={none} on.close={@editing = :nothing}/>
      :group(group) => <GroupDialog original={group} on.close={@editing = :nothing}/>
      :doubling => <DoublingDialog on.close={@editing = :nothing}/>
    }
  </section>
}

view Stem(on.edit) {
  live doubled = Kind.all.filter_map(kind => {
    "{try opened.language.dictionary.doubling.get(kind)} for {kind.plural}"
  })

  <div class="stem">
    <strong>"The stem"</strong>
    <span class="doubling">
      if @doubled.is_empty() {
        "No stem is doubled"
      } else {
        "Doubling means {@doubled.join(", ")}"
      }
    </span>
    <button class="small" on.click={on.edit()}>"Change doubling"</button>
  </div>
}

// Each side has a list of its own, so no group can be dragged across the stem.
view Groups(side: Side, on.edit: Group) {
  live groups = opened.language.dictionary.groups.filter(group => group.side == side)

  if not @groups.is_empty() {
    <Sortable
      items={@groups}
      id={group => group.name}
      name={group => group.name}
      label="Groups of {side.plural}"
      on.move={changes.change_dictionary(it => value.apply(edit it.groups, group => group.name))}
    >
      view row(group) { <GroupRow group={group} on.edit={on.edit(group)}/> }
    </Sortable>
  }
}

view GroupRow(group: Group, on.edit) {
  <div class="group">
    <div class="about">
      <h3>{group.name}</h3>
      <small>{group.description()}</small>
      if group.is_required { <span class="badge primary">"Required"</span> }
    </div>
    <div class="affixes">
      for at, affix in group.affixes key at {
        <Parts parts={[Part { form: affix.form, meaning: affix.meaning, job: group.side.job }]}/>
      }
      if group.affixes.is_empty() { <small>"No {group.side.plural} yet"</small> }
    </div>
    <button class="ghost icon small" aria-label="Change {group.name}" on.click={on.edit()}>
      <Icon name={icons.pencil}/>
    </button>
  </div>
}

// Shows what the order allows, without a story having to be changed.
view Trial() {
  var typed = if opened.language.is_invented { "kovasuŋo" } else { "" }

  live found = readings_of(read_form(@typed) else "", opened.language.dictionary)

  <div class="trial">
    <label>
      "Try a word"
      <input autocomplete="off" autocapitalize="off" spellcheck="false" value={edit @typed}/>
    </label>
    <small role="status">
      if @typed.is_blank() {
        "Type a word to see the ways that it can be built."
      } else if @found.is_empty() {
        "This word can't be built."
      } else {
        "{@found.size.with_noun("way", "ways")} to build it"
      }
    </small>
    for at, reading in @found key at { <Parts parts={reading}/> }
  </div>
}
