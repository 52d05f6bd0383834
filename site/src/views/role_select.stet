// Asks where a part goes in the dictionary. Nothing is chosen until a person chooses.
import ../rules/dictionary { Role }
import ../rules/parts { Job }
import ../state/opened

pub view RoleSelect(chosen: Role?, job: Job, on.choose: Role?, ...select) {
  live roles = opened.language.dictionary.roles(job)

  <select
    value={chosen?.label() else ""}
    on.change={on.choose(@roles.first_where(role => role.label() == value))}
    ...
  >
    <option value="">
      match job {
        :stem => "What kind of word?"
        :prefix => "Which group of prefixes?"
        else => "Which group of endings?"
      }
    </option>
    for role in @roles key role.label() { <option value={role.label()}>{role.label()}</option> }
  </select>
  if @roles.is_empty() {
    <small>"There's no {job.label} group yet. Make one in Part order."</small>
  }
}
