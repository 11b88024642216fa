// Every archive, with what its members take, and whether it's the person's own code.
import fields
import extra/data_table { DataTable, column }
import ../session

// The row for the pieces outside archives has no `path`.
pub data Row { path: Text?, name: Text, flash: Int, ram: Int }
pub Row is fields.Fields

// An archive could have the same name as that row.
fn id_of(row: Row) -> Text {
  if row.path is some(path) { "in {path}" } else { "outside" }
}

pub view ArchiveTable() {
  live rows = session.archives.map((path, total) => Row {
    path,
    name: path else "Outside archives",
    flash: total.flash,
    ram: total.ram,
  })

  live columns = [
    column("name", "Archive", cell_class: "wrap"),
    column("flash", "Flash", searchable: false),
    column("ram", "Working memory", searchable: false),
    column("own", "My own code", has_data: false),
  ]
  live table = data_table.table(@rows, id_of, @columns, default_sort: "-flash")

  fn mark_shown(is_own: Bool) {
    session.mark_archives(@table.matching_rows().filter_map(row => row.path), is_own)
  }

  <p class="muted">
    "The map can't tell whose an archive is. Mark yours, and their members count as the application."
  </p>
  <DataTable table={@table} label="Archives">
    view buttons() {
      <button on.click={mark_shown(true)}>"Mark all shown"</button>
      <button on.click={mark_shown(false)}>"Unmark all shown"</button>
    }
    view cell(row, field) {
      match field {
        "name" if row.path is some(path) => <code>{path}</code>
        "own" => if row.path is some(path) { <OwnCheckbox path={path}/> }
        "flash" => "{row.flash.with_commas()}"
        "ram" => "{row.ram.with_commas()}"
        else => "{@table.cell_text(row, field)}"
      }
    }
  </DataTable>
  if session.are_marks_unsaved {
    <p class="warning unsaved" role="status">
      "This browser couldn't store the marks, so changes to them last only until the page is closed."
    </p>
  }
}

view OwnCheckbox(path: Str) {
  <input
    type="checkbox"
    aria-label="My own code: {path}"
    checked={session.build.firmware.own.has(path)}
    on.change={session.mark_archives([copy path], checked)}
  />
}
