// The table of scores, for the design, the standards and the kept designs.
import fields
import extra/data_table
import ../editor
import ../rivals
import ../rules/kept { own_name }
import ../rules/scores { Scores }
import ./trade_off { KeptMark }

data Row { id: Text, name: Text, is_kept: Bool, area: F64, angle: F64, distance: F64 }
Row is fields.Fields

fn row_for(id: Str, name: Str, score: Scores, is_kept: Bool = false) -> Row {
  Row {
    id,
    name,
    is_kept,
    area: score.of(:area),
    angle: score.of(:angle),
    distance: score.of(:distance),
  }
}

const standard_rows: List<Row> =
  rivals.standard_rivals.map(rival => row_for(rival.id, rival.name, rival.score))

pub view Ranking() {
  live kept_rows =
    rivals.kept_rivals.map(rival => row_for(rival.id, rival.name, rival.score, is_kept: true))
  live rows = [row_for(own_name, own_name, editor.score)] + standard_rows + @kept_rows
  live columns = [
    data_table.column("name", "Projection"),
    data_table.column("area", "Area"),
    data_table.column("angle", "Angle"),
    data_table.column("distance", "Distance"),
  ]
  live table = data_table.table(@rows, it => it.id, @columns, default_sort: "angle")

  <data_table.Table table={@table} label="Mean errors" cards={false} class="ranking">
    view cell(row, field) {
      match field {
        "area" => "{row.area.to_fixed(1)}%"
        "angle" => "{row.angle.to_fixed(1)}°"
        "distance" => "{row.distance.to_fixed(1)}%"
        else => if row.is_kept {
          <span class="kept-row">
            <KeptMark role="img" aria-label="My design"/>{row.name}
          </span>
        } else {
          <span class.own-row={row.id == own_name}>{row.name}</span>
        }
      }
    }
  </data_table.Table>
}
