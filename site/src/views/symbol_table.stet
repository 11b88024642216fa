// Every symbol, with the names for the same bytes on one row.
import fields
import extra/data_table { DataTable, column }
import ../rules/aliases { group_aliases }
import ../session
import ../wording { hex }
import ./links { PieceLink }

pub data Row { names: Text, piece: Text, address: Int, hex_address: Text, size: Int }
pub Row is fields.Fields

pub view SymbolTable() {
  live rows = group_aliases(session.build.firmware.map.symbols).map((named, names) => Row {
    names: names.keys().join(" = "),
    piece: named.piece,
    address: named.address,
    hex_address: hex(named.address),
    size: named.size,
  })

  live columns = [
    column("names", "Symbol", cell_class: "wrap"),
    column("piece", "Piece"),
    column("address", "Address", also_shows: ["hex_address"]),
    column("size", "Bytes"),
  ]
  live table = data_table.table(
    @rows,
    row => "{row.address} {row.size} {row.piece}",
    @columns,
    default_sort: "-size",
  )

  <p class="muted">"Names for the same bytes share a row."</p>
  <DataTable table={@table} label="Symbols" empty="This map lists no symbols.">
    view cell(row, field) {
      match field {
        "names" => <code>{row.names}</code>
        "piece" => <PieceLink piece={row.piece}/>
        "address" => <code>{row.hex_address}</code>
        "size" => "{row.size.with_commas()}"
        else => "{@table.cell_text(row, field)}"
      }
    }
  </DataTable>
}
