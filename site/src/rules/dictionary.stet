// A language's stems, and its prefixes and endings in the order that they may go around a stem.
import json { Json }
import unicode
import ./parts { Form, Job, Meaning, Part }
import ./upgrades { DictionaryV1, GroupBeforePrefixes }

pub table Kind | label: Str        | plural: Str {
  noun         | "noun"            | "nouns"
  pronoun      | "pronoun"         | "pronouns"
  describing   | "describing word" | "describing words"
  verb         | "verb"            | "verbs"
  other        | "other word"      | "other words"
}

pub Kind is Json

// One of the things that a stem can mean.
pub data Sense is Json { meaning: Meaning, kind: Kind, note: Text = "" }

// A prefix or an ending.
pub data Affix is Json { form: Form, meaning: Meaning, note: Text = "" }

// Which side of the stem a group is on.
pub table Side | job: Job | plural: Str {
  prefix       | :prefix  | "prefixes"
  ending       | :ending  | "endings"
}

pub Side is Json

// Prefixes or endings that compete for one place in a word, such as those for time. A word takes at
// most one from each group. If endings have `makes` set, the word is of that kind from there on.
pub data Group {
  name: Text,
  side: Side = :ending,
  goes_on: List<Kind>,
  makes: Kind? = none,
  // A word that the group goes on has to take one of its parts.
  is_required: Bool = false,
  affixes: List<Affix> = [],
}

pub Group is Json {
  version = 2
  fn upgrade(take old: GroupBeforePrefixes) -> Group { old.upgraded() }
}

// Stems are filed by their forms. The groups on each side are in their written order.
pub data Dictionary {
  stems: Map<Text, List<Sense>> = Map(),
  groups: List<Group> = [],
  // What a stem's copy means, for each kind of stem that can be doubled.
  doubling: Map<Kind, Meaning> = Map(),
}

pub Dictionary is Json {
  version = 2
  fn upgrade(take old: DictionaryV1) -> Dictionary { old.upgraded() }
}

pub type Role = stem(Kind) | prefix(group: Text) | ending(group: Text)

// A stem, a prefix or an ending, as people add, list and remove them.
pub data Entry { form: Form, meaning: Meaning, role: Role, note: Text = "" }

pub type Refusal = already_there | no_such_group | name_taken

pub Refusal is Shown {
  fn text(self) -> LogLine {
    match self {
      :already_there => "That's already in the dictionary."
      :no_such_group => "That group is no longer there."
      :name_taken => "Another group has that name."
    }
  }
}

pub fn Role.label(self) -> Text {
  match self {
    :stem(kind) => kind.label
    :prefix(group) => "{group} prefix"
    :ending(group) => "{group} ending"
  }
}

pub fn Role.job(self) -> Job {
  match self {
    :stem(_) => :stem
    :prefix(_) => :prefix
    :ending(_) => :ending
  }
}

pub fn Entry.is_stem(self) -> Bool { @role is :stem(_) }

pub fn Entry.part(self) -> Part { Part { form: @form, meaning: @meaning, job: @role.job() } }

pub fn Entry.headword(self) -> Text { @role.job().with_sign(@form) }

pub fn Dictionary.entries(self) -> List<Entry> {
  @stems.keys().flat_map(form => @stems_spelled(form)) + @affixes()
}

fn Dictionary.stems_spelled(self, spelling: Str) -> List<Entry> {
  form = Form.of(spelling) else return []
  senses = @stems.get(spelling) else return []
  senses.map(sense => Entry {
    form,
    meaning: sense.meaning,
    role: :stem(sense.kind),
    note: sense.note,
  })
}

pub fn Dictionary.affixes(self) -> List<Entry> {
  @groups.flat_map(group => group.affixes.map(affix => Entry {
    form: affix.form,
    meaning: affix.meaning,
    role: group.role(),
    note: affix.note,
  }))
}

// The entries that have this form and do this job. A copy has none.
pub fn Dictionary.look_up(self, form: Str, job: Job) -> List<Entry> {
  if job == :stem { return @stems_spelled(form) }
  @affixes().filter(entry => entry.form == form and entry.role.job() == job)
}

// The entries that give this part its meaning.
pub fn Dictionary.entries_for(self, part: Part) -> List<Entry> {
  @look_up(part.form, part.job).filter(entry => entry.meaning == part.meaning)
}

// Names that differ only in their capitals are the same name.
pub fn Dictionary.find_group(self, name: Str) -> Int? {
  @groups.find_where(group => unicode.equals_no_case(group.name, name))
}

// `place` is among the stem's senses or the group's parts. Without one, the entry goes last.
pub fn Dictionary.add(edit self, entry: Entry, place: Int? = none) {
  Entry { form, meaning, role, note } = entry
  match role {
    :stem(kind) => {
      edit senses = @stems.get_or_insert(form, [])
      if senses.any(it => it.meaning == meaning and it.kind == kind) { fail Refusal.already_there }
      senses.insert(place else senses.size, Sense { meaning, kind, note })
    }
    :prefix(name) | :ending(name) => {
      edit group = @groups[@find_group(name) else fail Refusal.no_such_group]
      if group.side.job != role.job() { fail Refusal.no_such_group }
      edit affixes = group.affixes
      if affixes.any(it => it.form == form and it.meaning == meaning) { fail Refusal.already_there }
      affixes.insert(place else affixes.size, Affix { form, meaning, note })
    }
  }
}

pub fn Dictionary.remove(edit self, entry: Entry) {
  match entry.role {
    :stem(kind) => {
      edit senses = @stems.get(entry.form) else return
      senses.retain(it => it.meaning != entry.meaning or it.kind != kind)
      if senses.is_empty() { @stems.swap_remove(entry.form) }
    }
    :prefix(name) | :ending(name) => {
      edit affixes = @groups[@find_group(name) else return].affixes
      affixes.retain(it => it.form != entry.form or it.meaning != entry.meaning)
    }
  }
}

// Adds those that it can, and returns how many that was.
pub fn Dictionary.add_missing(edit self, entries: [Entry]) -> ignorable Int {
  var added = 0
  for entry in entries {
    @add(entry) catch _ { continue }
    added += 1
  }

  added
}

// Where a new part with this job could go.
pub fn Dictionary.roles(self, job: Job) -> List<Role> {
  if job == :stem {
    Kind.all.map(kind => Role.stem(kind))
  } else {
    @groups.filter(group => group.side.job == job).map(group => group.role())
  }
}

// The new entry takes the old one's place, since their order decides which reading is shown first.
// Nothing changes if it's refused.
pub fn Dictionary.replace(edit self, before: Entry?, after: Entry) {
  claim if fails { identical(self, old self) }

  var changed = copy self
  var place: Int? = none
  if before is some(entry) {
    place = @neighbors_of(after).find_where(it => Entry { ..it, note: entry.note } == entry)
    changed.remove(entry)
  }

  changed.add(after, place)
  self = changed
}

// The entries that this one is filed among.
fn Dictionary.neighbors_of(self, entry: Entry) -> List<Entry> {
  if entry.is_stem() {
    @stems_spelled(entry.form)
  } else {
    @affixes().filter(it => it.role == entry.role)
  }
}

// Changes the group called `before`, which keeps its side and its parts, or adds a new one at the
// end of its side.
pub fn Dictionary.save_group(edit self, before: Str?, wanted: Group) {
  // No group moves across the stem, or loses a part.
  claim every at, group in old @groups {
    @groups[at].side == group.side and @groups[at].affixes == group.affixes
  }

  position = if before is some(old_name) {
    some(@find_group(old_name) else fail Refusal.no_such_group)
  } else {
    none
  }

  if @find_group(wanted.name) is some(other) and other != position { fail Refusal.name_taken }

  var group = Group { ..wanted, goes_on: Kind.all.filter(kind => wanted.goes_on.has(kind)) }
  if position is some(at) {
    group.side = @groups[at].side
    group.affixes = replace(edit @groups[at].affixes, [])
    @groups[at] = group
  } else {
    @groups.push(group)
  }
}

pub fn Dictionary.remove_group(edit self, name: Str) { @groups.retain(group => group.name != name) }

pub fn Group.role(self) -> Role {
  match @side {
    :prefix => :prefix(@name)
    :ending => :ending(@name)
  }
}

// Says where the group's parts go, as in "On nouns and pronouns".
pub fn Group.description(self) -> Text {
  kinds = @goes_on.map(kind => Text(kind.plural))
  listed = match kinds {
    _ if Kind.all.all(kind => @goes_on.has(kind)) => "any word"
    [] => "no words"
    [only] => only
    else => "{kinds[..kinds.size - 1].join(", ")} and {kinds[kinds.size - 1]}"
  }

  if @makes is some(kind) { "On {listed}, making {kind.plural}" } else { "On {listed}" }
}
