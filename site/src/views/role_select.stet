// Asks where a stem or an ending goes in the dictionary. Nothing is chosen until a person chooses.
import ../rules/dictionary { Role }
import ../state/archive

pub view RoleSelect(edit chosen: Role?, is_stem: Bool, ...select) {
  live roles = archive.language.dictionary.roles(if is_stem { :stem } else { :ending })

  <select
    value={@chosen?.label() else ""}
    on.change={@chosen = @roles.first_where(role => role.label() == value)}
    ...
  >
    <option value="">
      if is_stem { "What kind of word?" } else { "Which group of endings?" }
    </option>
    for role in @roles key role.label() { <option value={role.label()}>{role.label()}</option> }
  </select>
}
