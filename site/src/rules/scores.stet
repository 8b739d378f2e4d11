// How much a projection distorts, on average over the whole globe. Lower is better, and no flat map
// can score zero on both area and angle.
import ./distortion
import ./globe { degree }
import ./projection { Projection }
import ./standards { Standard }

// `angle` is in degrees, and the others are percentages.
pub data Scores { area: F64 = 0.0, angle: F64 = 0.0, distance: F64 = 0.0 }
pub Scores is vector

// The map is symmetrical, so it's enough to sample one quarter of it.
const samples_per_band = 18

pub fn score(map: Projection) -> Scores {
  var total = Scores {}, total_weight = 0.0
  for band in 0..90 {
    middle = band * degree + degree / 2
    profile = distortion.profile(map, middle)

    // Each sample counts for as much of the globe as it stands for.
    weight = globe.radians(middle).cos()
    for sample in 0..samples_per_band {
      longitude = (F64(sample) + 0.5) * 180.0 / F64(samples_per_band)
      total = total + errors(profile.at(longitude.to_radians())) * weight
      total_weight += weight
    }
  }

  total / total_weight
}

fn errors(stretch: distortion.Stretch) -> Scores {
  (longest, shortest) = stretch.axes()
  Scores {
    area: percent_out(stretch.area()),
    angle: stretch.angle_error(),
    distance: (percent_out(longest) + percent_out(shortest)) / 2.0,
  }
}

// Half the true size is as wrong as twice it, so both are 100% out.
fn percent_out(scale: F64) -> F64 { (max(scale, 1.0 / scale) - 1.0) * 100.0 }

const standard_scores: List<Scores> = Standard.all.map(standard => score(standard.projection()))

pub fn of_standard(standard: Standard) -> Scores { standard_scores[Int(standard)] }

pub table Measure | title: Str | unit: Str | about: Str {
  area            | "Area"     | "%"       | "How far a patch is from its true size"
  angle           | "Angle"    | "°"       | "The most that an angle at a point is bent"
  distance        | "Distance" | "%"       | "How far a short step is from its true length"
}

// Scores are shown to one decimal place and compared as they're shown, so a tie looks like one.
pub fn Scores.of(self, measure: Measure) -> F64 {
  exact = match measure {
    :area => @area
    :angle => @angle
    :distance => @distance
  }

  exact.round_to(1)
}

pub fn Scores.text(self, measure: Measure) -> Text { "{@of(measure).to_fixed(1)}{measure.unit}" }

// How many of the standard projections do strictly worse by this measure.
pub fn Scores.standards_beaten(self, measure: Measure) -> Int {
  standard_scores.count(other => @of(measure) < other.of(measure))
}

// This score minus the other's, both as they're shown, in tenths.
pub fn Scores.tenths_over(self, other: Scores, measure: Measure) -> Int {
  ((@of(measure) - other.of(measure)) * 10.0).round().to_int_clamped()
}

pub fn difference_text(tenths: Int) -> Text {
  size = "{tenths.abs() / 10}.{tenths.abs() % 10}"
  if tenths > 0 { "+{size}, worse" } else if tenths < 0 { "−{size}, better" } else { "same" }
}
