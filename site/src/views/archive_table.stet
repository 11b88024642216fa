// Every archive, with what its members take.
import fields
import extra/data_table { DataTable, column }
import ../session

// The row for the pieces outside archives has no `path`.
pub data Row { path: Text?, name: Text, flash: Int, ram: Int }
pub Row is fields.Fields

// An archive could have the same name as that row.
fn id_of(row: Row) -> Text {
  if row.path is some(path) { "in {path}" } else { "outside" }
}

pub view ArchiveTable() {
  live rows = session.archives.map((path, total) => Row {
    path,
    name: path else "Outside archives",
    flash: total.flash,
    ram: total.ram,
  })

  live columns = [
    column("name", "Archive", cell_class: "wrap"),
    column("flash", "Flash", searchable: false),
    column("ram", "Working memory", searchable: false),
  ]
  live table = data_table.table(@rows, id_of, @columns, default_sort: "-flash")

  <DataTable table={@table} label="Archives">
    view cell(row, field) {
      match field {
        "name" if row.path is some(path) => <code>{path}</code>
        else => "{@table.cell_text(row, field)}"
      }
    }
  </DataTable>
}
