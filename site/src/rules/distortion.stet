// What a projection does to a very small circle on the globe, which is Tissot's indicatrix.
import ./equal_area
import ./globe { Band, Latitude, Place, degree }
import ./projection { Projection }

// A small step east on the globe goes `east` times as far to the right on the map. A small step
// north goes `north` times as far up, and `lean` times as far to the right.
pub data Stretch { east: F64, north: F64, lean: F64 }

pub fn Stretch.area(self) -> F64 { @east * @north }

// The scales that textbooks call h and k.
pub fn Stretch.along_meridian(self) -> F64 { @north.hypot(@lean) }
pub fn Stretch.along_parallel(self) -> F64 { @east }

// The largest and the smallest scale in any direction, which are the ellipse's half-axes.
pub fn Stretch.axes(self) -> (F64, F64) {
  sum = (@east + @north).hypot(@lean)
  difference = (@east - @north).hypot(@lean)
  longest = (sum + difference) / 2.0
  (longest, @area() / longest)
}

// The most that any angle here is changed by, in degrees.
pub fn Stretch.angle_error(self) -> F64 {
  (longest, shortest) = @axes()
  2.0 * ((longest - shortest) / (longest + shortest)).asin().to_degrees()
}

// The stretch all along one parallel. Only the lean varies, by `slope` for each radian of
// longitude.
pub data Profile { east: F64, north: F64, slope: F64 }

pub fn Profile.at(self, longitude: F64) -> Stretch {
  Stretch { east: @east, north: @north, lean: @slope * longitude }
}

// A pole has no scale of its own, so the last half degree takes that of the last checked point.
const last_checked = globe.pole - degree / 2

pub fn profile(map: Projection, latitude: Latitude) -> Profile {
  from_equator = min(latitude.abs(), last_checked)
  east = F64(map.width_at(from_equator)) / F64(true_width(from_equator))

  // Area scales often soar toward a pole. Their reciprocals run nearly straight, and blend better.
  area = 1.0 / between_bands(from_equator, band => 1.0 / equal_area.area_scale(map, band))

  // The south mirrors the north, so the slope passes through zero at the equator.
  mirror = (F64(latitude) / F64(degree / 2)).clamp(-1.0, 1.0)
  slope = mirror * between_bands(from_equator, band => edge_slope(map, band))
  Profile { east, north: area / east, slope }
}

// The longitude is counted from the middle of the map.
pub fn stretch_at(map: Projection, place: Place) -> Stretch {
  profile(map, place.latitude).at(globe.radians(place.longitude))
}

fn true_width(from_equator: Int) -> Int {
  (band, part) = (from_equator / degree, from_equator % degree)
  globe.true_length(band) * (degree - part) + globe.true_length(band + 1) * part
}

fn edge_slope(map: Projection, band: Band) -> F64 {
  globe.from_millionths(map.lengths[band + 1] - map.lengths[band]) / 1.0.to_radians()
}

// Blends a measure that's known at the middle of each band. So an area that's read anywhere lies
// between those of two checked points, and never contradicts the label.
fn between_bands(from_equator: Int, measure: fn(Band) -> F64) -> F64 {
  past_first = max(from_equator - degree / 2, 0)
  band = past_first / degree
  share = F64(past_first % degree) / F64(degree)
  measure(band) * (1.0 - share) + measure(min(band + 1, 89)) * share
}
