// How the design compares with the standards and the kept designs: a chart, a table, and three
// challenges.
import browser
import fields
import icons { Icon }
import extra/data_table
import ../drawing/labels { Patch }
import ../drawing/paths { Pixel }
import ../editor
import ../rivals
import ../rules/challenges { Challenge }
import ../rules/kept { own_name }
import ../rules/scores { Scores }
import ../rules/standards { Standard }
import ./score_cards { along_scale }

pub view Comparison() {
  <section class="panel comparison" aria-label="Comparison">
    <div>
      <h2>"The trade-off"</h2>
      <TradeOff/>
    </div>
    <div>
      <h2>"Against the standards"</h2>
      <Ranking/>
      <small class="muted">
        "Mean errors, so lower is better. Mercator's spacing is capped past 70°."
      </small>
    </div>
    <div>
      <h2>"Challenges"</h2>
      <Challenges/>
    </div>
  </section>
}

view TradeOff() {
  <figure
    role="img"
    aria-label="A chart of angle error against area error, for the figures in the table"
  >
    <div class="chart">
      for area in [0, 10, 50, 100, 200] {
        <span class="across" style.left="{along_scale(Scores { area: F64(area) }, :area)}%">
          "{area}%"
        </span>
      }
      for angle in 0..=45 by 15 {
        <span class="up" style.bottom="{along_scale(Scores { angle: F64(angle) }, :angle)}%">
          "{angle}°"
        </span>
      }
      <span class="ideal">"Only a globe is here"</span>
      for standard in Standard.all {
        <Dot
          name={standard.title}
          score={scores.of_standard(standard)}
          class="dot dot-{standard.name}"
        />
      }
      <KeptDots/>
      <Dot name="" score={editor.score} class="dot mine"/>
    </div>
    <figcaption>"Area error across, and angle error up"</figcaption>
  </figure>
  <ChartKey/>
}

fn is_off_chart(score: Scores) -> Bool {
  max(along_scale(score, :area), along_scale(score, :angle)) == 100.0
}

// It's outside the chart, where its marks can't be taken for points.
view ChartKey() {
  live kept_off = rivals.kept_rivals.count(rival => is_off_chart(rival.score))

  <p class="chart-key">
    <span class="eyebrow">"Key"</span>
    <span class="legend">
      <i class="mine"></i>
      if is_off_chart(editor.score) { "{own_name}, off the chart" } else { {own_name} }
    </span>
    <span><i></i>"Standards"</span>
    if not rivals.kept_rivals.is_empty() {
      <span class="kept-legend">
        <i class="kept"></i>"My designs" if @kept_off > 0 { ", {@kept_off} off the chart" }
      </span>
    }
  </p>
}

fn on_chart(score: Scores) -> Pixel {
  Pixel { x: along_scale(score, :area), y: 100.0 - along_scale(score, :angle) }
}

// The words that are always on the chart: the note in its corner, and the standards' names.
fn fixed_labels() -> List<Patch> {
  var patches: List<Patch> = [Patch { start: Pixel { x: 0.0, y: 97.0 }, width: 40.0 }]
  for standard in Standard.all {
    dot = on_chart(scores.of_standard(standard))
    x = if standard is :mercator { dot.x - labels.width } else { dot.x }
    patches.push(Patch { start: Pixel { x, y: dot.y }, width: labels.width })
  }

  patches
}

view KeptDots() {
  live dots = rivals.kept_rivals.map(rival => on_chart(rival.score))
  live starts = labels.places(@dots, fixed_labels())

  <svg viewBox="0 0 100 100" preserveAspectRatio="none">
    for index, dot in @dots key index { <path d={paths.line([dot, @starts[index]])}/> }
  </svg>
  for index, rival in rivals.kept_rivals {
    <Dot name="" score={rival.score} class="dot kept" data-tip={rival.name}/>
    <span
      class="kept-name"
      style.left="{@starts[index].x}%"
      style.top="{@starts[index].y}%"
      style.max-width="{labels.width}%"
      data-tip={rival.name}
    >
      <span key={rival.name} dir="auto" on.mount={keep_fitted(element, rival.name)}></span>
    </span>
  }
}

// A name is drawn as one piece of text, or the browser couldn't order and join its letters. So its
// middle is cut out by measuring, which styles can't do.
fn keep_fitted(label: HTMLElement, name: Text) {
  // What's left of a name runs the same way as the whole of it.
  label.text_content = name
  label.dir = window.get_computed_style(label).direction

  chart = label.closest(".chart") else panic("a name is on the chart")
  ResizeObserver(_ => fit(label, name)).observe(chart)
}

fn fit(label: HTMLElement, name: Str) {
  shorter = labels.shortenings(name)
  if not overflows_with(label, name) or shorter.is_empty() { return }
  first_to_fit = shorter.partition_point(text => overflows_with(label, text))
  label.text_content = shorter[min(first_to_fit, shorter.size - 1)]
}

fn overflows_with(label: HTMLElement, text: Str) -> Bool {
  label.text_content = text
  label.scroll_width > label.client_width
}

view Dot(name: Str, score: Scores, ...span) {
  <span style.left="{along_scale(score, :area)}%" style.bottom="{along_scale(score, :angle)}%" ...>
    <span>{name}</span>
  </span>
}

data Row { id: Text, name: Text, is_kept: Bool, area: F64, angle: F64, distance: F64 }
Row is fields.Fields

fn row_for(id: Str, name: Str, score: Scores, is_kept: Bool = false) -> Row {
  Row {
    id,
    name,
    is_kept,
    area: score.of(:area),
    angle: score.of(:angle),
    distance: score.of(:distance),
  }
}

const standard_rows: List<Row> =
  rivals.standard_rivals.map(rival => row_for(rival.id, rival.name, rival.score))

view Ranking() {
  live kept_rows =
    rivals.kept_rivals.map(rival => row_for(rival.id, rival.name, rival.score, is_kept: true))
  live rows = [row_for(own_name, own_name, editor.score)] + standard_rows + @kept_rows
  live columns = [
    data_table.column("name", "Projection"),
    data_table.column("area", "Area"),
    data_table.column("angle", "Angle"),
    data_table.column("distance", "Distance"),
  ]
  live table = data_table.table(@rows, it => it.id, @columns, default_sort: "angle")

  <data_table.Table table={@table} label="Mean errors" cards={false} class="ranking">
    view cell(row, field) {
      match field {
        "area" => "{row.area.to_fixed(1)}%"
        "angle" => "{row.angle.to_fixed(1)}°"
        "distance" => "{row.distance.to_fixed(1)}%"
        else => if row.is_kept {
          <span class="kept-row">
            <i class="kept" role="img" aria-label="My design"></i>{row.name}
          </span>
        } else {
          <span class.own-row={row.id == own_name}>{row.name}</span>
        }
      }
    }
  </data_table.Table>
}

view Challenges() {
  <ul class="challenges">
    for challenge in Challenge.all {
      is_met = challenge.is_met(editor.current.map, editor.score)
      <li class.met={is_met}>
        <Icon name={if is_met { icons.circle_check } else { icons.circle_dashed }}/>
        <div>
          <strong>{challenge.title}</strong>
          if is_met { <span class="sr-only">" (met)"</span> }
          <p>{challenge.goal}</p>
        </div>
      </li>
    }
  </ul>
}
