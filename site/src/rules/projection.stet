// A map projection with straight, level parallels, whose south mirrors its north.
//
// It's a table, as Robinson's was. Each whole degree of latitude has a length and a height, and
// whatever lies between two of them is placed in proportion.
import ./globe { Band, Latitude, Parallel, Place, degree, half_turn, one, pole, true_length }

pub const max_length = 3 * one / 2
pub const max_spacing = 3 * one

// How long a parallel is drawn, where the globe's equator is `one`.
pub type Length = Int where 0 <= it <= max_length

// How tall a band is drawn, where its height on the globe is `one`. It can't be zero.
pub type Spacing = Int where 1 <= it <= max_spacing

// A position on the map, with north and east positive. A degree along the globe's equator is
// `units_per_degree` both ways.
pub data Point { x: Int, y: Int }

const units_per_degree = one * degree * degree

// The same position as `(x, y)` for a globe of radius 1, which is how projections are published.
pub fn Point.in_radii(self) -> (F64, F64) { (to_radii(@x), to_radii(@y)) }

pub fn to_radii(units: Int) -> F64 { (F64(units) / F64(units_per_degree)).to_radians() }

pub fn from_radii(radii: F64) -> Int {
  (radii.to_degrees() * F64(units_per_degree)).round().to_int_clamped()
}

pub type Projection {
  pub readonly lengths: List<Length>,
  pub readonly spacings: List<Spacing>,
  heights: List<Int>,
}
  claim @lengths.size == 91 and @spacings.size == 90 and @heights.size == 91
  claim every parallel in 0..=90 { @lengths[parallel] >= min_length(parallel) }
  claim @heights[0] == 0
  claim every band in 0..90 { @heights[band + 1] == @heights[band] + @spacings[band] }
  claim every parallel in 0..=90 { 0 <= @heights[parallel] <= parallel * max_spacing }

// A parallel keeps a third of its true length, so only a pole can shrink to a point. Any shorter,
// and equal area would take more than `max_spacing`.
pub fn min_length(parallel: Parallel) -> Length {
  claim 0 <= 3 * result - true_length(parallel) < 3

  true_length(parallel).ceil_div(3)
}

// Any numbers make a projection, since those that are out of range stop at the nearest limit.
pub fn Projection.new(lengths: [Int], spacings: [Int]) -> Projection {
  require lengths.size == 91 and spacings.size == 90
  claim every parallel in 0..=90 {
    result.lengths[parallel] == lengths[parallel].clamp(min_length(parallel), max_length)
  }

  claim every band in 0..90 {
    result.spacings[band] == spacings[band].clamp(1, max_spacing)
  }

  kept_lengths: List<Length> =
    List.filled_by(91, parallel => lengths[parallel].clamp(min_length(parallel), max_length))
  kept_spacings: List<Spacing> = List.filled_by(90, band => spacings[band].clamp(1, max_spacing))
  Projection { lengths: kept_lengths, spacings: kept_spacings, heights: stacked(kept_spacings) }
}

fn stacked(spacings: [Spacing]) -> List<Int> {
  claim result.size == spacings.size + 1 and result[0] == 0
  claim every band in 0..spacings.size { result[band + 1] == result[band] + spacings[band] }
  claim every parallel in 0..result.size { 0 <= result[parallel] <= parallel * max_spacing }

  var heights: List<Int> = [0]
  for band, spacing in spacings { heights.push(heights[band] + spacing) }
  heights
}

// The projection whose every length and spacing is the mean of these two's.
pub fn halfway(a: Projection, b: Projection) -> Projection {
  claim every parallel in 0..=90 {
    is_mean(result.lengths[parallel], a.lengths[parallel], b.lengths[parallel])
  }

  claim every band in 0..90 {
    is_mean(result.spacings[band], a.spacings[band], b.spacings[band])
  }

  Projection(
    List.filled_by(91, parallel => (a.lengths[parallel] + b.lengths[parallel] + 1) / 2),
    List.filled_by(90, band => (a.spacings[band] + b.spacings[band] + 1) / 2),
  )
}

// It's either exact, or half a millionth over.
spec fn is_mean(middle: Int, a: Int, b: Int) -> Bool { 0 <= 2 * middle - (a + b) <= 1 }

// The band that a latitude is in, and how far into it. The pole is at the top of the last one.
fn band_of(latitude: Latitude) -> (Band, Int) {
  band = min(latitude.abs() / degree, 89)
  (band, latitude.abs() - band * degree)
}

// The `y` of everything at this latitude.
pub fn Projection.height_at(self, latitude: Latitude) -> Int {
  claim never panics

  (band, part) = band_of(latitude)
  height = (@heights[band] * degree + @spacings[band] * part) * degree
  if latitude < 0 { -height } else { height }
}

// How far `x` goes for each hundredth of a degree of longitude, at this latitude.
pub fn Projection.width_at(self, latitude: Latitude) -> Int {
  claim never panics

  (band, part) = band_of(latitude)
  @lengths[band] * (degree - part) + @lengths[band + 1] * part
}

// The longitude is counted from the middle of the map.
pub fn Projection.locate(self, place: Place) -> Point {
  claim never panics

  @point(place.latitude, place.longitude)
}

// A longitude past 180° gives a point beyond the map's edge.
pub fn Projection.point(self, latitude: Latitude, longitude: Int) -> Point {
  Point { x: @width_at(latitude) * longitude, y: @height_at(latitude) }
}

// The place that's drawn at this point. For a point off the map, it's one on the edge beside it.
pub fn Projection.place_near(self, point: Point) -> Place {
  latitude = @latitude_near(point.y)
  longitude = (F64(point.x) / F64(max(@width_at(latitude), 1))).round()
  Place { latitude, longitude: longitude.to_int_clamped(-half_turn, half_turn) }
}

// The place that's drawn at this point, or none if it's off the map by more than a rounding.
pub fn Projection.place_at(self, point: Point) -> Place? {
  place = @place_near(point)
  found = @locate(place)
  if max((found.x - point.x).abs(), (found.y - point.y).abs()) > units_per_degree / 4 {
    return none
  }

  place
}

fn Projection.latitude_near(self, y: Int) -> Latitude {
  band = @heights[1..90].partition_point(height => height * degree * degree <= y.abs())
  rise = y.abs() - @height_at(band * degree)
  step = @spacings[band] * degree
  from_equator = min(band * degree + (rise + step / 2) / step, pole)
  if y < 0 { -from_equator } else { from_equator }
}

pub proof fn is_settled_by_its_curves(a: Projection, b: Projection) {
  require a.lengths == b.lengths and a.spacings == b.spacings
  claim a == b

  heights_agree(a, b, 90)
}

proof fn heights_agree(a: Projection, b: Projection, last: Int) {
  require a.spacings == b.spacings and 0 <= last <= 90
  claim every parallel in 0..=last { a.heights[parallel] == b.heights[parallel] }

  if last > 0 { heights_agree(a, b, last - 1) }
}

// The band north of this latitude is drawn with the lengths and the spacing that the table gives
// it.
pub proof fn bands_follow_the_table(map: Projection, south: Int) {
  require -90 <= south < 90
  claim map.width_at(south * degree) == map.lengths[south.abs()] * degree
  claim map.width_at((south + 1) * degree) == map.lengths[(south + 1).abs()] * degree
  claim map.height_at((south + 1) * degree) - map.height_at(south * degree)
    == map.spacings[min(south.abs(), (south + 1).abs())] * degree * degree
}

// A parallel is level, its meridians are evenly spaced, and its twin in the other hemisphere
// mirrors it.
pub proof fn parallels_are_straight_and_mirrored(map: Projection, place: Place) {
  spec point = map.locate(place)
  spec end = map.locate(Place { latitude: place.latitude, longitude: half_turn })
  spec twin = map.locate(Place { latitude: -place.latitude, longitude: place.longitude })
  claim point.y == end.y and point.x * half_turn == end.x * place.longitude
  claim twin.x == point.x and twin.y == -point.y
}

// Whatever is further north on the globe is higher on the map.
pub proof fn parallels_stay_in_order(map: Projection, south: Place, north: Place) {
  require south.latitude < north.latitude
  claim map.locate(south).y < map.locate(north).y
}

// Along any parallel but a pole, whatever is further east is further right.
pub proof fn meridians_stay_in_order(map: Projection, west: Place, east: Place) {
  require west.latitude == east.latitude and west.latitude.abs() < pole
  require west.longitude < east.longitude
  claim map.locate(west).x < map.locate(east).x
}

// Two places share a spot on the map only if they're the same pole.
pub proof fn never_folds(map: Projection, a: Place, b: Place) {
  require a != b and map.locate(a) == map.locate(b)
  claim a.latitude == b.latitude and a.latitude.abs() == pole

  if a.latitude < b.latitude { parallels_stay_in_order(map, a, b) }
  if b.latitude < a.latitude { parallels_stay_in_order(map, b, a) }
}
