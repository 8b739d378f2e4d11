// The chart of angle error against area error, for the design, the standards and the kept designs.
import ../drawing/labels { Patch }
import ../drawing/paths { Pixel }
import ../drawing/score_scales { along_scale }
import ../editor
import ../rivals
import ../rules/kept { own_name }
import ../rules/scores { Scores }
import ../rules/standards { Standard }
import ./fitted_name { FittedName }

pub view TradeOff() {
  <figure
    role="img"
    aria-label="A chart of angle error against area error, for the figures in the table"
  >
    <div class="chart">
      for area in [0, 10, 50, 100, 200] {
        <span class="across" style.left="{along_scale(Scores { area: F64(area) }, :area)}%">
          "{area}%"
        </span>
      }
      for angle in 0..=45 by 15 {
        <span class="up" style.bottom="{along_scale(Scores { angle: F64(angle) }, :angle)}%">
          "{angle}°"
        </span>
      }
      <span class="ideal">"Only a globe is here"</span>
      for standard in Standard.all {
        <Dot score={scores.of_standard(standard)} class="dot-{standard.name}">
          <span class.on-left={is_named_on_left(standard)}>{standard.title}</span>
        </Dot>
      }
      <KeptDots/>
      <Dot score={editor.score} class="mine"/>
    </div>
    <figcaption>"Area error across, and angle error up"</figcaption>
  </figure>
  <ChartKey/>
}

fn is_off_chart(score: Scores) -> Bool {
  max(along_scale(score, :area), along_scale(score, :angle)) == 100.0
}

// It's outside the chart, where its marks can't be taken for points.
view ChartKey() {
  live kept_off = rivals.kept_rivals.count(rival => is_off_chart(rival.score))

  <p class="chart-key">
    <span class="eyebrow">"Key"</span>
    <span class="legend">
      <i class="mine"></i>
      if is_off_chart(editor.score) { "{own_name}, off the chart" } else { {own_name} }
    </span>
    <span><i></i>"Standards"</span>
    if not rivals.kept_rivals.is_empty() {
      <span class="kept-legend">
        <KeptMark/>"My designs" if @kept_off > 0 { ", {@kept_off} off the chart" }
      </span>
    }
  </p>
}

// The shape of a kept design's dot, to put beside its name elsewhere.
pub view KeptMark(...i) {<i class="kept" ...></i>}

fn on_chart(score: Scores) -> Pixel {
  Pixel { x: along_scale(score, :area), y: 100.0 - along_scale(score, :angle) }
}

// Mercator's dot is so far to the right that its name would run off the chart.
fn is_named_on_left(standard: Standard) -> Bool { standard is :mercator }

// The words that are always on the chart: the note in its corner, and the standards' names.
fn fixed_labels() -> List<Patch> {
  var patches: List<Patch> = [Patch { start: Pixel { x: 0.0, y: 97.0 }, width: 40.0 }]
  for standard in Standard.all {
    dot = on_chart(scores.of_standard(standard))
    x = if is_named_on_left(standard) { dot.x - labels.width } else { dot.x }
    patches.push(Patch { start: Pixel { x, y: dot.y }, width: labels.width })
  }

  patches
}

view KeptDots() {
  live dots = rivals.kept_rivals.map(rival => on_chart(rival.score))
  live starts = labels.places(@dots, fixed_labels())

  <svg viewBox="0 0 100 100" preserveAspectRatio="none">
    for index, dot in @dots key index { <path d={paths.line([dot, @starts[index]])}/> }
  </svg>
  for index, rival in rivals.kept_rivals {
    <Dot score={rival.score} class="kept" data-tip={rival.name}/>
    <span
      class="kept-name"
      style.left="{@starts[index].x}%"
      style.top="{@starts[index].y}%"
      style.max-width="{labels.width}%"
      data-tip={rival.name}
    >
      <FittedName name={rival.name} resized_with=".chart"/>
    </span>
  }
}

view Dot(score: Scores, children: view(), ...span) {
  <span
    class="dot"
    style.left="{along_scale(score, :area)}%"
    style.bottom="{along_scale(score, :angle)}%"
    ...
  >
    children()
  </span>
}
