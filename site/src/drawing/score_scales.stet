// The scale of each score, which is the same on its card and on the trade-off chart.
import ../rules/scores { Measure, Scores }

// How far along its scale a score is, as a percentage. One that's off the scale stays at the end.
// Mercator's area error dwarfs the rest, so that scale goes by the square root.
pub fn along_scale(score: Scores, measure: Measure) -> F64 {
  share = match measure {
    :area => (score.area / 200.0).sqrt()
    :angle => score.angle / 45.0
    :distance => score.distance / 60.0
  }

  (100.0 * min(share, 1.0)).round_to(1)
}
