// Lists a performance's holes, each with a button that plays it.
import fields
import icons { Icon }
import extra/data_table
import ../rules/holes { Hole }
import ../rules/pieces { Piece }
import ../rules/pitch { Pitch }
import ../rules/ticks { clock_text, seconds_text }

data Row { from: Int, pitch: Pitch, note: Text, ticks: Int, cause: Text }
Row is fields.Fields

fn row_for(piece: Piece, hole: Hole) -> Row {
  Row {
    from: hole.from,
    pitch: hole.pitch,
    note: piece.chord_at(hole.from).spell(hole.pitch),
    ticks: hole.to - hole.from,
    cause: hole.cause.describe(),
  }
}

pub view HoleList(piece: Piece, holes: [Hole], on.hear: Int) {
  live rows = holes.map(hole => row_for(piece, hole))
  live columns = [
    data_table.column("from", "At", width: 88),
    data_table.column("pitch", "Note", width: 60),
    data_table.column("ticks", "For", width: 54),
    data_table.column("cause", "Why", width: 84, cell_class: "wrap"),
  ]
  live table = data_table.table(@rows, row => "{row.from} {row.pitch}", @columns, is_paged: false)

  <data_table.Table table={@table} label="Holes" cards={false} style.max-height="100%">
    view cell(row, field) {
      match field {
        "from" => <button
          class="ghost small"
          aria-label="Hear the missing {row.note} at {clock_text(row.from)}"
          on.click={on.hear(row.from)}
        >
          <Icon name={icons.play}/>{clock_text(row.from)}
        </button>
        "pitch" => "{row.note}"
        "ticks" => "{seconds_text(row.ticks)}"
        else => "{row.cause}"
      }
    }
  </data_table.Table>
}
