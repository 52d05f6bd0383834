// Every stem, prefix and ending, to search and to change.
import fields
import icons { Icon }
import extra/data_table { DataTable }
import ../rules/dictionary { Entry }
import ../rules/parts { Job, Part }
import ../rules/stories { confirmed_uses }
import ../rules/word_lists
import ../state/exports
import ../state/opened
import ./entry_dialog { Editing, EntryDialog }
import ./import_dialog { ImportDialog }

// `position` is where the entry is among the dictionary's entries.
pub data Row { position: Int, part: Text, meaning: Text, kind: Text, note: Text, uses: Int }
pub Row is fields.Fields

pub view DictionaryScreen() {
  var editing: Editing? = none
  var is_importing = false

  live entries = opened.language.dictionary.entries()
  live rows = rows_for(@entries, confirmed_uses(opened.stories_as_saved))
  live columns = [
    data_table.column("part", "Part"),
    data_table.column("meaning", "Meaning"),
    data_table.column("kind", "Type", filter: true),
    data_table.column("note", "Note"),
    data_table.column("uses", "Confirmed uses", numeric: true, searchable: false),
  ]
  live table = data_table.table(@rows, row => "{row.position}", @columns, default_sort: "part")

  fn counted(job: Job, plural: Str) -> Text {
    @entries.count(entry => entry.role.job() == job).with_noun(job.label, plural)
  }

  fn open(row: Row) {
    entry = @entries[row.position]
    @editing = Editing { job: entry.role.job(), original: entry, confirmed_uses: row.uses }
  }

  <section class="page">
    <header>
      <hgroup>
        <h2>"{opened.language.name} dictionary"</h2>
        <p>
          "{counted(:stem, "stems")}, {counted(:prefix, "prefixes")} and {counted(:ending, "endings")}"
        </p>
        <p>"Choose a part to change it."</p>
      </hgroup>
      <div class="row">
        <button class="ghost" on.click={@is_importing = true}>
          <Icon name={icons.upload}/>"Import"
        </button>
        <button class="ghost" on.click={export_list()}>
          <Icon name={icons.download}/>"Export"
        </button>
        <button on.click={@editing = Editing { job: :prefix }}>
          <Icon name={icons.plus}/>"New prefix"
        </button>
        <button on.click={@editing = Editing { job: :ending }}>
          <Icon name={icons.plus}/>"New ending"
        </button>
        <button class="primary" on.click={@editing = Editing { job: :stem }}>
          <Icon name={icons.plus}/>"New stem"
        </button>
      </div>
    </header>
    <DataTable
      table={@table}
      label="Dictionary"
      empty="There are no entries to show. Add them here, or as you meet them in a story."
    >
      view cell(row, field) {
        if field == "part" {
          <button
            class="plain headword"
            class.added={row.part.starts_with("-") or row.part.ends_with("-")}
            aria-label="Change {row.part}, {row.meaning}"
            on.click={open(row)}
          >
            {row.part}
          </button>
        } else {
          "{@table.cell_text(row, field)}"
        }
      }
    </DataTable>
    if @editing is some(editing) {
      <EntryDialog editing={editing} on.close={@editing = none}/>
    }
    if @is_importing { <ImportDialog on.close={@is_importing = false}/> }
  </section>
}

fn export_list() {
  invented = if opened.language.is_invented { "invented" } else { "" }
  title = "{opened.language.name} {invented} dictionary"
  exports.download(word_lists.write(opened.language.dictionary), title, "csv")
}

fn rows_for(entries: [Entry], uses: Map<Part, Int>) -> List<Row> {
  List.filled_by(entries.size, position => {
    entry = entries[position]
    Row {
      position,
      part: entry.headword(),
      meaning: entry.meaning,
      kind: entry.role.label(),
      note: entry.note,
      uses: uses.get(entry.part()) else 0,
    }
  })
}
