// The pictures of distortion that go over the map: Tissot's ellipses, and two kinds of shading.
import math { pi }
import ../rules/distortion { Profile }
import ../rules/equal_area
import ../rules/globe { Band, Place, degree, half_turn }
import ../rules/projection { Projection }
import ./paths
import ./sheet { Sheet }

// Every ellipse stands for a circle with this radius on the globe, in degrees.
pub const circle_radius = 4.0

const ellipse_step = 30 * degree

// Where the ellipses go, with longitudes from the middle of the map. They're on crossings of the
// grid, and thin out near the poles, where they'd overlap.
pub fn ellipse_places(paper: Sheet) -> List<Place> {
  var places = List<Place>()
  for latitude in [-75, -60, -30, 0, 30, 60, 75] {
    step = if latitude.abs() > 60 { 2 * ellipse_step } else { ellipse_step }
    for longitude in (-paper.meridian).floor_mod(step) - half_turn..=half_turn by step {
      places.push(Place { latitude: latitude * degree, longitude })
    }
  }

  places
}

// The SVG transform that turns a circle of radius 1 into the ellipse at this place.
pub fn ellipse(paper: Sheet, place: Place) -> Text {
  stretch = distortion.stretch_at(paper.map, place)
  size = circle_radius.to_radians() * paper.scale
  middle = paper.pixel(place.latitude, place.longitude)

  // The drawing's y points down, so a lean to the right going north is one to the left going down.
  matrix = [
    stretch.east * size,
    0.0,
    -stretch.lean * size,
    stretch.north * size,
    middle.x,
    middle.y,
  ]
  "matrix({matrix.map(number => "{number.round_to(2) + 0.0}").join(" ")})"
}

pub table AreaClass | label: Str {
  tiny              | "under ×0.5"
  small             | "×0.5–0.8"
  smallish          | "×0.8–1"
  faithful          | "true"
  largish           | "×1–1.25"
  large             | "×1.25–2"
  huge              | "over ×2"
}

// A band is left unshaded just when it passes the equal-area check.
pub fn area_class(map: Projection, band: Band) -> AreaClass {
  claim (result is :faithful) == equal_area.passes(map, band)

  if equal_area.passes(map, band) { return :faithful }
  scale = equal_area.area_scale(map, band)
  if scale < 1.0 {
    if scale < 0.5 { :tiny } else if scale < 0.8 { :small } else { :smallish }
  } else {
    if scale > 2.0 { :huge } else if scale > 1.25 { :large } else { :largish }
  }
}

// The bands of one class, in both hemispheres.
pub fn area_shade(paper: Sheet, class: AreaClass) -> Text {
  var path = ""
  for band in 0..90 {
    if area_class(paper.map, band) != class { continue }
    for sign in [1, -1] {
      (near, far) = (sign * band * degree, sign * (band + 1) * degree)
      path.add(paths.ring([
        paper.pixel(near, -half_turn),
        paper.pixel(near, half_turn),
        paper.pixel(far, half_turn),
        paper.pixel(far, -half_turn),
      ]))
    }
  }

  path
}

// The shading gets darker at each of these errors, in degrees.
pub const angle_levels = [10, 20, 40, 60]

// Everywhere that angles are bent by more than `level` degrees. Along a parallel the error only
// grows toward the edges, so that's the whole map with a hole in the middle, for an even-odd fill.
pub fn angle_shade(paper: Sheet, level: Int) -> Text {
  latitudes = List.filled_by(181, row => (row - 90) * degree)
  limits = latitudes.map(latitude => clear_span(distortion.profile(paper.map, latitude), level))
  west = List.filled_by(181, row => paper.pixel(latitudes[row], -limits[row]))
  east = List.filled_by(181, row => paper.pixel(latitudes[row], limits[row]))
  paper.outline() + paths.ring(west + east.reversed())
}

// How far from the central meridian the angle error stays within `level`. The error ω satisfies
// sin²(ω/2) = ((east − north)² + lean²) / ((east + north)² + lean²), which this solves for the
// lean.
fn clear_span(profile: Profile, level: Int) -> Int {
  limit = (F64(level) / 2.0).to_radians().sin().powi(2)
  slack = limit * (profile.east + profile.north).powi(2) - (profile.east - profile.north).powi(2)
  if slack < 0.0 { return 0 }
  lean = (slack / (1.0 - limit)).sqrt()
  if lean >= profile.slope.abs() * pi { return half_turn }
  globe.from_degrees((lean / profile.slope.abs()).to_degrees())
}
