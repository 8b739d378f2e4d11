// Places on the globe, which is a sphere of radius 1.
//
// Angles and lengths are whole numbers of small units, so that the rules built on them are exact
// and can be proved.

// Angles are counted in hundredths of a degree.
pub const degree = 100
pub const pole = 90 * degree
pub const half_turn = 180 * degree
pub const full_turn = 360 * degree

// Lengths and scales are counted in millionths.
pub const one = 1_000_000

pub type Latitude = Int where -pole <= it <= pole
pub type Longitude = Int where -half_turn <= it <= half_turn
pub data Place { latitude: Latitude, longitude: Longitude }

// A line of latitude, by its whole number of degrees from the equator.
pub type Parallel = Int where 0 <= it <= 90

// The strip between a parallel and the next one toward the pole.
pub type Band = Int where 0 <= it < 90

pub fn Place.at(latitude: Int, longitude: Int) -> Place {
  Place { latitude: latitude * degree, longitude: longitude * degree }
}

// The same meridian, named by a longitude that's in range. One that's already in range is kept.
pub fn wrapped(longitude: Int) -> Longitude {
  claim (result - longitude) % full_turn == 0
  claim if longitude.abs() <= half_turn { result == longitude }

  if longitude.abs() <= half_turn { return longitude }
  (longitude + half_turn).floor_mod(full_turn) - half_turn
}

// The 180th meridian has two names, which are drawn at opposite edges. This always gives the
// eastern.
pub fn standard_longitude(longitude: Int) -> Longitude {
  claim (result - longitude) % full_turn == 0 and result != -half_turn

  if wrapped(longitude) == -half_turn { half_turn } else { wrapped(longitude) }
}

// The same place, with 180°W written as 180°E.
pub fn Place.standard(self) -> Place {
  claim never panics
  claim result.latitude == @latitude
  claim result.longitude == if @longitude == -half_turn { half_turn } else { @longitude }

  Place { latitude: @latitude, longitude: standard_longitude(@longitude) }
}

// The nearest place that's on whole degrees, so that its label is exact. It's never a pole, which
// has no longitude.
pub fn Place.snapped(latitude: Int, longitude: Int) -> Place {
  claim result.latitude % degree == 0 and result.longitude % degree == 0
  claim result.latitude.abs() < pole

  // A route ends at the standard name of its place, and the pin has to be at the same edge.
  claim result == result.standard()

  Place {
    latitude: whole_degrees(latitude).clamp(-89, 89) * degree,
    longitude: standard_longitude(whole_degrees(longitude) * degree),
  }
}

fn whole_degrees(angle: Int) -> Int { (angle + degree / 2).floor_div(degree) }

// The same place, with its longitude counted from `meridian`.
pub fn Place.seen_from(self, meridian: Longitude) -> Place {
  claim never panics
  claim result.latitude == @latitude
  claim (result.longitude + meridian - @longitude) % full_turn == 0

  Place { latitude: @latitude, longitude: wrapped(@longitude - meridian) }
}

pub fn from_degrees(angle: F64) -> Int { (angle * F64(degree)).round().to_int_clamped() }
pub fn degrees(angle: Int) -> F64 { F64(angle) / F64(degree) }
pub fn radians(angle: Int) -> F64 { degrees(angle).to_radians() }

// These are to the nearest degree, as in "12°N, 170°W".
pub fn Place.text(self) -> Text { "{latitude_text(@latitude)}, {longitude_text(@longitude)}" }
pub fn latitude_text(latitude: Latitude) -> Text { angle_text(latitude, "N", "S") }
pub fn longitude_text(longitude: Longitude) -> Text { angle_text(longitude, "E", "W") }

fn angle_text(angle: Int, positive: Str, negative: Str) -> Text {
  whole = (angle.abs() + degree / 2) / degree
  side = if whole is 0 | 180 { "" } else if angle > 0 { positive } else { negative }
  "{whole}°{side}"
}

pub fn from_millionths(count: Int) -> F64 { F64(count) / F64(one) }
pub fn to_millionths(number: F64) -> Int { (number * F64(one)).round().to_int_clamped() }

type Cosine = Int where 17_000 <= it <= one

const cosines: List<Cosine> = List.filled_by(90, parallel => cosine(parallel))

fn cosine(parallel: Int) -> Cosine { to_millionths(F64(parallel).to_radians().cos()) }

// How long a parallel is on the globe, where the equator is `one`.
pub fn true_length(parallel: Parallel) -> Int {
  claim if parallel == 90 { result == 0 } else { 17_000 <= result <= one }

  if parallel == 90 { 0 } else { cosines[parallel] }
}

expect true_length(0) == one and true_length(60) == one / 2 and true_length(89) == 17_452
expect Place { latitude: -12_50, longitude: 179_60 }.text() == "13°S, 180°"
expect Place { latitude: -49, longitude: -3_00 }.text() == "0°, 3°W"

test "the table that the area check relies on has every parallel's cosine" {
  for parallel in 0..=90 {
    expect from_millionths(true_length(parallel))
      .is_near(F64(90 - parallel).to_radians().sin(), 1e-6)
  }
}
