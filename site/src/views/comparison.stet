// What has changed since an earlier build.
import fields
import uploads
import extra/data_table { DataTable, column }
import ../rules/changes { Change }
import ../rules/pieces { short_name }
import ../session
import ../wording { bytes, signed }
import ./links { Discarded, PieceLink }
import ./piece_table { Origin, origin_of }

pub data Row { piece: Text, name: Text, status: Text, origin: Text, flash: Int, ram: Int }
pub Row is fields.Fields

pub view Comparison() {
  <div class="row">
    <p class="muted">
      if session.earlier is some(earlier) {
        "From " <code>{earlier.name}</code> " to " <code>{session.build.name}</code> ", in bytes."
      } else {
        "Choose the map file of an earlier build, to see which pieces came, went or grew."
      }
    </p>
    <uploads.FileButton class="end" multiple={false} on.files={session.open_earlier(value)}>
      "Choose an earlier build"
    </uploads.FileButton>
    if session.earlier is not none {
      <button class="ghost" on.click={session.stop_comparing()}>"Stop comparing"</button>
    }
  </div>
  if session.changes is some(changes) { <ChangeTable changes={changes}/> }
}

view ChangeTable(changes: [Change]) {
  live rows = changes.map(change => Row {
    piece: change.piece,
    name: short_name(change.piece),
    status: change.status.label,
    origin: if change.status is :removed {
      ""
    } else {
      origin_of(change.piece, session.build.firmware)
    },
    flash: change.growth.flash,
    ram: change.growth.ram,
  })

  live columns = [
    column("name", "Piece"),
    column("status", "Change", filter: true),
    column("origin", "Pulled in by"),
    column("flash", "Flash"),
    column("ram", "Working memory"),
  ]
  live table = data_table.table(@rows, row => row.piece, @columns, default_sort: "-flash")

  <DataTable table={@table} label="Changes" empty="Every piece is the same size in both builds.">
    view cell(row, field) {
      match field {
        "name" => <ChangedPiece piece={row.piece}/>
        "origin" => <Origin piece={row.piece} text={row.origin}/>
        "flash" => "{signed(row.flash)}"
        "ram" => "{signed(row.ram)}"
        else => "{@table.cell_text(row, field)}"
      }
    }
  </DataTable>
}

// Only a piece that the open build knows of can be explained.
view ChangedPiece(piece: Str) {
  if session.build.firmware.pieces.has(piece) or session.build.firmware.map.discarded.has(piece) {
    <PieceLink piece={piece}/>
  } else if session.earlier?.firmware.map.discarded.has(piece) == true {
    <Discarded>{short_name(piece)}</Discarded>
  } else {
    {short_name(piece)}
  }
}

pub view Growth() {
  earlier = session.earlier else return
  changes = session.changes else return

  <p class="growth">
    "Compared with " <code>{earlier.name}</code> ", it uses "
    <b>"{more_or_less(changes.sum(change => change.growth.flash))} flash"</b>
    " and {more_or_less(changes.sum(change => change.growth.ram))} working memory."
  </p>
}

fn more_or_less(growth: Int) -> Text {
  if growth == 0 { return "just as much" }
  if growth > 0 { "{bytes(growth)} more" } else { "{bytes(-growth)} less" }
}
