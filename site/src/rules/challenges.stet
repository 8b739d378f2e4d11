// Things to aim for. No standard projection meets any of them, even with its area locked.
import ./equal_area
import ./projection { Projection }
import ./scores { Measure, Scores }
import ./standards { Standard }

pub table Challenge | title: Str          | goal: Str {
  fair              | "Fair and shapely"  | "Earn the equal-area label with an angle error under 27°."
  compromise        | "Outdo Robinson"    | "Beat him on area and on angle at once."
  ruler             | "A map for a ruler" | "Bring the distance error under 22%."
}

pub fn Challenge.is_met(self, map: Projection, mine: Scores) -> Bool {
  claim if self is :fair and result { equal_area.is_equal_area(map) }

  match self {
    :fair => equal_area.is_equal_area(map) and mine.of(:angle) < 27.0
    :compromise => beats(mine, :robinson, :area) and beats(mine, :robinson, :angle)
    :ruler => mine.of(:distance) < 22.0
  }
}

pub fn met_by(map: Projection) -> List<Challenge> {
  mine = scores.score(map)
  Challenge.all.filter(challenge => challenge.is_met(map, mine))
}

fn beats(mine: Scores, standard: Standard, measure: Measure) -> Bool {
  mine.of(measure) < scores.of_standard(standard).of(measure)
}
