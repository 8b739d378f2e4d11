// A card for each score, with a scale that shows where the standard projections fall.
import ../drawing/score_scales { along_scale }
import ../editor
import ../rivals { Rival }
import ../rules/scores { Measure }
import ../rules/standards { Standard }

pub view ScoreCards() {
  <section class="cards" aria-label="Scores">
    for measure in Measure.all { <ScoreCard measure={measure}/> }
  </section>
}

view ScoreCard(measure: Measure) {
  <div class="panel score score-{measure.name}">
    <h2 class="eyebrow" tabindex="0" data-tip="{measure.about}, on average over the globe">
      "{measure.title} error"
    </h2>
    <p>
      <strong>{editor.score.text(measure)}</strong>
      <small>
        "beats {editor.score.standards_beaten(measure)} of {Standard.all.size} standards"
      </small>
    </p>
    if rivals.chosen is some(rival) { <Difference rival={rival} measure={measure}/> }
    <div class="scale" aria-hidden="true">
      for standard in Standard.all {
        other = scores.of_standard(standard)
        <i
          style.left="{along_scale(other, measure)}%"
          data-tip="{standard.title}: {other.text(measure)}"
        ></i>
      }
      <b style.left="{along_scale(editor.score, measure)}%"></b>
    </div>
  </div>
}

view Difference(rival: Rival, measure: Measure) {
  live tenths = editor.score.tenths_over(rival.score, measure)

  <p class="against">
    <span class="difference" class.better={@tenths < 0} class.worse={@tenths > 0}>
      {scores.difference_text(@tenths)}
    </span>
    <span class="rival-name">"vs {rival.name}"</span>
  </p>
}
