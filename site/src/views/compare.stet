// How the design compares with the standard projections: a chart, a table, and three challenges.
import fields
import icons { Icon }
import extra/data_table
import ../editor
import ../rules/challenges { Challenge }
import ../rules/scores { Scores }
import ../rules/standards { Standard }
import ./score_cards { along_scale }

pub view Comparison() {
  <section class="panel comparison" aria-label="Comparison">
    <div>
      <h2>"The trade-off"</h2>
      <TradeOff/>
    </div>
    <div>
      <h2>"Against the standards"</h2>
      <Ranking/>
      <small class="muted">
        "Mean errors, so lower is better. Mercator's spacing is capped past 70°."
      </small>
    </div>
    <div>
      <h2>"Challenges"</h2>
      <Challenges/>
    </div>
  </section>
}

view TradeOff() {
  live is_off_chart =
    max(along_scale(editor.score, :area), along_scale(editor.score, :angle)) == 100.0
  live own_label = if @is_off_chart { "Yours, off the chart" } else { "Yours" }

  <figure
    role="img"
    aria-label="A chart of angle error against area error, for the figures in the table"
  >
    <div class="chart">
      for area in [0, 10, 50, 100, 200] {
        <span class="across" style.left="{along_scale(Scores { area: F64(area) }, :area)}%">
          "{area}%"
        </span>
      }
      for angle in 0..=45 by 15 {
        <span class="up" style.bottom="{along_scale(Scores { angle: F64(angle) }, :angle)}%">
          "{angle}°"
        </span>
      }
      <span class="ideal">"Only a globe is here"</span>
      for standard in Standard.all {
        <Dot
          name={standard.title}
          score={scores.of_standard(standard)}
          class="dot dot-{standard.name}"
        />
      }
      <span class="legend">{@own_label}</span>
      <Dot name="" score={editor.score} class="dot mine"/>
    </div>
    <figcaption>"Area error across, and angle error up"</figcaption>
  </figure>
}

view Dot(name: Str, score: Scores, ...span) {
  <span style.left="{along_scale(score, :area)}%" style.bottom="{along_scale(score, :angle)}%" ...>
    <span>{name}</span>
  </span>
}

data Entry { name: Text, area: F64, angle: F64, distance: F64 }
Entry is fields.Fields

fn entry(name: Str, score: Scores) -> Entry {
  Entry { name, area: score.of(:area), angle: score.of(:angle), distance: score.of(:distance) }
}

const own_name = "Yours"

const standard_entries: List<Entry> =
  Standard.all.map(standard => { entry(standard.title, scores.of_standard(standard)) })

view Ranking() {
  live entries = [entry(own_name, editor.score)] + standard_entries
  live columns = [
    data_table.column("name", "Projection"),
    data_table.column("area", "Area"),
    data_table.column("angle", "Angle"),
    data_table.column("distance", "Distance"),
  ]
  live table = data_table.table(@entries, it => it.name, @columns, default_sort: "angle")

  <data_table.Table table={@table} label="Mean errors" cards={false} class="ranking">
    view cell(row, field) {
      match field {
        "area" => "{row.area.to_fixed(1)}%"
        "angle" => "{row.angle.to_fixed(1)}°"
        "distance" => "{row.distance.to_fixed(1)}%"
        else => <span class.own-row={row.name == own_name}>{row.name}</span>
      }
    }
  </data_table.Table>
}

view Challenges() {
  <ul class="challenges">
    for challenge in Challenge.all {
      is_met = challenge.is_met(editor.current.map, editor.score)
      <li class.met={is_met}>
        <Icon name={if is_met { icons.circle_check } else { icons.circle_dashed }}/>
        <div>
          <strong>{challenge.title}</strong>
          if is_met { <span class="sr-only">" (met)"</span> }
          <p>{challenge.goal}</p>
        </div>
      </li>
    }
  </ul>
}
