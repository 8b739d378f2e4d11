// Well-known projections, to start from and to compare with. Latitudes here are in radians, and
// lengths and heights are on a globe of radius 1.
import math { pi }
import ./equal_area
import ./globe
import ./projection { Projection }

pub table Standard | title: Str     | about: Str {
  plate_carree     | "Plate carrée" | "A square grid: every parallel is as long as the equator."
  mercator         | "Mercator"     | "Keeps angles true up to 70°, where its spacing reaches this page's limit."
  gall_peters      | "Gall–Peters"  | "An equal-area rectangle, with true shapes at 45°."
  sinusoidal       | "Sinusoidal"   | "Every parallel has its true length and its true spacing."
  mollweide        | "Mollweide"    | "An equal-area ellipse, twice as wide as it is tall."
  equal_earth      | "Equal Earth"  | "Equal area, with flat poles to ease the shapes near them."
  robinson         | "Robinson"     | "A compromise that was tuned by eye, just as you're doing here."
}

const projections: List<Projection> = Standard.all.map(standard => build(standard))

pub fn Standard.projection(self) -> Projection { projections[Int(self)] }

// The standard that this projection is, if it hasn't been bent.
pub fn matching(map: Projection) -> Standard? {
  Standard.all.first_where(standard => projections[Int(standard)] == map)
}

fn build(standard: Standard) -> Projection {
  match standard {
    :plate_carree => sampled(_ => 1.0, latitude => latitude)
    :mercator => sampled(_ => 1.0, mercator_height)
    :gall_peters => with_equal_area(_ => (pi / 4.0).cos())
    :sinusoidal => with_equal_area(latitude => latitude.cos())
    :mollweide => with_equal_area(mollweide_length)
    :equal_earth => with_equal_area(equal_earth_length)
    :robinson => sampled(
      latitude => 0.8487 * look_up(robinson_lengths, latitude),
      latitude => 1.3523 * look_up(robinson_heights, latitude),
    )
  }
}

fn sampled(length: fn(F64) -> F64, height: fn(F64) -> F64) -> Projection {
  step = 1.0.to_radians()
  lengths = List.filled_by(91, parallel => globe.to_millionths(length(F64(parallel) * step)))
  spacings = List.filled_by(90, band => {
    rise = height(F64(band + 1) * step) - height(F64(band) * step)
    globe.to_millionths(rise / step)
  })

  Projection(lengths, spacings)
}

// An equal-area projection is settled by its lengths alone.
fn with_equal_area(length: fn(F64) -> F64) -> Projection {
  equal_area.spacings_follow(sampled(length, latitude => latitude))
}

// Mercator's pole is infinitely far off. The table stops each spacing at its limit, so any height
// that's far enough will do there.
fn mercator_height(latitude: F64) -> F64 { min(latitude, 1.57).tan().asinh() }

fn mollweide_length(latitude: F64) -> F64 {
  angle = quarter_turn_root(guess => 2.0 * guess + (2.0 * guess).sin() - pi * latitude.sin())
  2.0 * 2.0.sqrt() / pi * angle.cos()
}

// Finds by halving where a rising function crosses zero, between 0 and 90°.
fn quarter_turn_root(rising: fn(F64) -> F64) -> F64 {
  var low = 0.0, high = pi / 2.0
  for _ in 0..40 {
    middle = (low + high) / 2.0
    if rising(middle) <= 0.0 { low = middle } else { high = middle }
  }

  high
}

// The formula is from Šavrič, Patterson and Jenny, "The Equal Earth map projection" (2018).
fn equal_earth_length(latitude: F64) -> F64 {
  angle = (3.0.sqrt() / 2.0 * latitude.sin()).asin()
  slope = 1.340264
    - 3.0 * 0.081106 * angle.powi(2)
    + 7.0 * 0.000893 * angle.powi(6)
    + 9.0 * 0.003796 * angle.powi(8)
  2.0 * angle.cos() / (3.0.sqrt() * slope)
}

// Robinson's own table has a row for every 5°.
const robinson_lengths: List<F64> = [
  1.0000, 0.9986, 0.9954, 0.9900, 0.9822, 0.9730, 0.9600, 0.9427, 0.9216, 0.8962,
  0.8679, 0.8350, 0.7986, 0.7597, 0.7186, 0.6732, 0.6213, 0.5722, 0.5322,
]

const robinson_heights: List<F64> = [
  0.0000, 0.0620, 0.1240, 0.1860, 0.2480, 0.3100, 0.3720, 0.4340, 0.4958, 0.5571,
  0.6176, 0.6769, 0.7346, 0.7903, 0.8435, 0.8936, 0.9394, 0.9761, 1.0000,
]

// Reads between the rows along the cubic that passes through the nearest four.
fn look_up(rows: [F64], latitude: F64) -> F64 {
  position = latitude.to_degrees() / 5.0
  first = (position.floor() - 1.0).to_int_clamped(0, rows.size - 4)
  var total = 0.0
  for row in first..first + 4 {
    var weight = 1.0
    for other in first..first + 4 {
      if other != row { weight *= (position - F64(other)) / F64(row - other) }
    }

    total += weight * rows[row]
  }

  total
}
