// The two curves that make the projection, and the controls for bending them.
import icons { Icon }
import ../drawing/plots
import ../drawing/sheet { grid_step }
import ../editor
import ../rivals
import ../rules/design { Curve, Reach }
import ../rules/globe
import ../rules/handles { Handle }
import ./grip { Grip }
import ./lock { Lock }
import ./rival { RivalKey }

pub view Curves() {
  <section class="panel curves" aria-label="Curves">
    <div class="plots">
      <div class="latitudes" aria-hidden="true">
        <div>
          for parallel in 0..=90 by grid_step { <span>"{parallel}°"</span> }
        </div>
      </div>
      <Plot curve={:length} hint="of each parallel"/>
      <Plot curve={:spacing} hint="sets the heights"/>
    </div>
    <RivalKey parts="length and spacing"/>
    <Lock/>
    <div class="tools">
      <span class="eyebrow">"Reach"</span>
      <div class="segmented" role="group" aria-label="How far a pull reaches">
        for reach in Reach.all {
          <button
            class="small"
            aria-pressed={editor.reach == reach}
            data-tip="A pull is felt for {reach.degrees}° each way"
            on.click={editor.set_reach(reach)}
          >
            {reach.title}
          </button>
        }
      </div>
      <button class="small ghost smooth" data-tip="Iron out small bumps" on.click={editor.smooth()}>
        <Icon name={icons.spline}/>"Smooth"
      </button>
    </div>
  </section>
}

view Plot(curve: Curve, hint: Str) {
  live map = editor.current.map
  live most = globe.from_millionths(curve.most)

  <h2 class={curve.name}>{curve.title} <small>" {hint}"</small></h2>
  <div
    class="plot {curve.name}"
    on.pointermove={editor.pull(event, across: event.width / @most, up: event.height)}
  >
    <svg viewBox="0 0 100 100" preserveAspectRatio="none" aria-hidden="true">
      for parallel in 0..=90 by grid_step {
        <path class="rule" d="M0,{plots.position(curve, 0, F64(parallel)).y}H100"/>
      }
      for third in 0..=3 { <path class="rule" d="M{F64(third) * 100.0 / 3.0},0V100"/> }
      <path class="region" d={plots.region(curve, @map)}/>
      if rivals.chosen is some(rival) {
        <path class="rival-curve" d={plots.line(curve, rival.map)}/>
      }
      <path class="wanted" d={plots.equal_area_line(curve, @map)}/>
      <path class="curve" d={plots.line(curve, @map)}/>
    </svg>
    for parallel in 0..=90 by grid_step {
      handle = Handle.on_curve(curve, parallel)
      at = plots.position(curve, curve.at(@map, parallel), F64(parallel))
      <Grip handle={handle} label={handle.title()} left={at.x} top={at.y}/>
    }
  </div>
  <div class="axis" aria-hidden="true">
    for third in 0..=3 { <span>"{F64(third) * @most / 3.0}"</span> }
  </div>
}
