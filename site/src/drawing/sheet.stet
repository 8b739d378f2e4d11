// Lays a projection out in the map's frame, and draws its outline, grid and lands.
import ../rules/edge { Leg }
import ../rules/globe { Latitude, Longitude, Place, degree, full_turn, half_turn, pole }
import ../rules/projection { Point, Projection }
import ../rules/world { Land }
import ./paths { Pixel }

pub const width = 1000.0
pub const height = 520.0

// The grid has a line, and the curves have a handle, every so many degrees.
pub const grid_step = 15

// Maps are drawn at this scale while they fit, so that a change of size can be seen.
const usual_scale = 170.0
const side_margin = 44.0
const top_margin = 16.0

// `scale` is how many pixels the globe's radius takes, and `meridian` is in the middle.
pub data Sheet { map: Projection, scale: F64, meridian: Longitude = 0 }

// The scale at which the map just touches the frame.
pub fn largest_scale(map: Projection) -> F64 { scale_within(map, width / 2.0, height / 2.0) }

pub fn fitting_scale(map: Projection) -> F64 {
  min(usual_scale, scale_within(map, width / 2.0 - side_margin, height / 2.0 - top_margin))
}

fn scale_within(map: Projection, half_width: F64, half_height: F64) -> F64 {
  widest = (map.lengths.max() else panic("a map has parallels")) * degree
  (right, top) = Point { x: widest * half_turn, y: map.height_at(pole) }.in_radii()
  min(half_width / right, half_height / top)
}

// The longitude is counted from the middle of the map.
pub fn Sheet.pixel(self, latitude: Latitude, longitude: Int) -> Pixel {
  (x, y) = @map.point(latitude, longitude).in_radii()
  Pixel { x: width / 2.0 + x * @scale, y: height / 2.0 - y * @scale }
}

pub fn Sheet.pixel_of(self, place: Place) -> Pixel {
  @pixel(place.latitude, place.seen_from(@meridian).longitude)
}

// The inverse of `pixel`, as far as a point of the projection.
pub fn Sheet.point_at(self, pixel: Pixel) -> Point {
  Point {
    x: projection.from_radii((pixel.x - width / 2.0) / @scale),
    y: projection.from_radii((height / 2.0 - pixel.y) / @scale),
  }
}

// Each leg is a stroke of its own, so nothing joins the two sides of a split.
pub fn Sheet.strokes(self, legs: [Leg]) -> Text {
  legs
    .map(leg => paths.line([leg.from, leg.to].map(end => @pixel(end.latitude, end.longitude))))
    .join("")
}

// A meridian from south to north, with a corner at each row of the projection's table.
fn Sheet.meridian_pixels(self, longitude: Int) -> List<Pixel> {
  List.filled_by(181, row => @pixel((row - 90) * degree, longitude))
}

pub fn Sheet.outline(self) -> Text {
  paths.ring(@meridian_pixels(-half_turn) + @meridian_pixels(half_turn).reversed())
}

pub fn Sheet.parallel(self, latitude: Latitude) -> Text {
  paths.line([@pixel(latitude, -half_turn), @pixel(latitude, half_turn)])
}

pub fn Sheet.grid(self, step: Int = grid_step) -> Text {
  var path = ""
  for latitude in -90 + step..90 by step { path.add(@parallel(latitude * degree)) }
  for longitude in -180..180 by step {
    path.add(paths.line(@meridian_pixels(globe.wrapped(longitude * degree - @meridian))))
  }

  path
}

// As many of the grid's meridians as can be labeled, if each label takes `room` along the equator.
pub fn Sheet.labeled_longitudes(self, room: F64) -> List<Longitude> {
  step =
    [30, 60, 90, 180].first_where(step => @pixel(0, step * degree).x - width / 2.0 >= room) else 360
  List.filled_by(360 / step, at => globe.standard_longitude(at * step * degree))
}

// A land that lies across the edge is drawn at both sides, and the outline clips what's outside.
pub fn Sheet.coast(self, land: Land) -> Text {
  middle = land.middle.seen_from(@meridian).longitude
  longitudes = land.coast.map(place => middle + place.seen_from(land.middle.longitude).longitude)
  var path = ""
  for shift in [-full_turn, 0, full_turn] {
    if not longitudes.any(longitude => (longitude + shift).abs() < half_turn) { continue }
    path.add(paths.ring(List.filled_by(longitudes.size, at => {
      @pixel(land.coast[at].latitude, longitudes[at] + shift)
    })))
  }

  path
}
