// Every piece, with what it takes and who pulled it in.
import fields
import extra/data_table { DataTable, column }
import ../rules/firmware { Firmware }
import ../rules/pieces { is_library, library_of, short_name }
import ../session
import ./links { PieceLink }

pub data Row { piece: Text, name: Text, library: Text, flash: Int, ram: Int, origin: Text }
pub Row is fields.Fields

fn rows_of(firmware: Firmware) -> List<Row> {
  firmware.pieces.map((piece, footprint) => Row {
    piece,
    name: short_name(piece),
    library: library_of(piece, firmware.own) else "Application",
    flash: footprint.flash,
    ram: footprint.ram,
    origin: origin_of(piece, firmware),
  })
}

// The application's piece at the start of a library piece's chain.
pub fn origin_of(piece: Str, firmware: Firmware) -> Text {
  if not is_library(piece, firmware.own) { return "" }
  chain = firmware.chain_to(piece) else return "Not recorded"
  short_name(chain[0].from)
}

// The cell for `piece`'s origin, which is just `text` unless the origin was discarded.
pub view Origin(piece: Str, text: Str) {
  live origin = session.build.firmware.chain_to(piece).map(chain => chain[0].from)

  if @origin is some(origin) and session.build.firmware.map.discarded.has(origin) {
    <PieceLink piece={origin}/>
  } else {
    {text}
  }
}

pub view PieceTable() {
  live rows = rows_of(session.build.firmware)
  live columns = [
    column("name", "Piece"),
    column("library", "Library", filter: true),
    column("origin", "Pulled in by"),
    column("flash", "Flash"),
    column("ram", "Working memory"),
  ]
  live table = data_table.table(@rows, row => row.piece, @columns, default_sort: "-flash")

  <DataTable table={@table} label="Pieces" empty="This map places no pieces.">
    view cell(row, field) {
      match field {
        "name" => <PieceLink piece={row.piece}/>
        "origin" => <Origin piece={row.piece} text={row.origin}/>
        "flash" => "{row.flash.with_commas()}"
        "ram" => "{row.ram.with_commas()}"
        else => "{@table.cell_text(row, field)}"
      }
    }
  </DataTable>
}
