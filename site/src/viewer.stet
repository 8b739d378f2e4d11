// How the design is being looked at. None of this changes the projection, or is undone.
import ./drawing/sheet { Sheet }
import ./editor
import ./rivals
import ./rules/globe { Longitude, Place, degree }
import ./travel

pub table Shading | title: Str {
  plain           | "None"
  area            | "Area"
  angle           | "Angle"
}

pub var meridian: Longitude = 0
pub var shading = Shading.plain
pub var shows_ellipses = true
pub var shows_routes = true

// The probe is on whole degrees, but its aim isn't, so that slow drags of the globe still add up.
var aim = Place.at(45, 15)
pub live probe = Place.snapped(@aim.latitude, @aim.longitude)

// The pointer that's turning the globe.
pub var globe_pointer: Int? = none

// During a drag the map keeps its scale, so that a handle stays under the pointer. It only shrinks
// if it would otherwise leave the frame.
pub live resting_map = editor.resting.map

pub live resting_scale =
  min(sheet.fitting_scale(@resting_map), sheet.fitting_scale(rivals.chosen?.map else @resting_map))

pub live paper = Sheet {
  map: editor.current.map,
  scale: min(@resting_scale, sheet.largest_scale(editor.current.map)),
  meridian: @meridian,
}

pub live rival_paper = rivals.chosen.map(rival => Sheet { ..@paper, map: rival.map })

pub fn center_on(longitude: Int) { @meridian = globe.wrapped(longitude) }
pub fn shade_by(choice: Shading) { @shading = choice }
pub fn show_ellipses(is_on: Bool) { @shows_ellipses = is_on }

// A pin that's hidden while it's held would never hear that it was let go.
pub fn show_routes(is_on: Bool) {
  @shows_routes = is_on
  if not is_on { travel.drop_pin() }
}

pub fn point_at(place: Place) { @aim = place }

pub fn hold_globe(event: PointerEvent) {
  if event.button == 0 { @globe_pointer = event.id }
}

pub fn let_go_of_globe() { @globe_pointer = none }

pub fn move_probe(north: Int, east: Int) {
  @aim = Place {
    latitude: (@aim.latitude + north).clamp(-89 * degree, 89 * degree),
    longitude: globe.wrapped(@aim.longitude + east),
  }
}
