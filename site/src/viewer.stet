// How the design is being looked at. None of this changes the projection, or is undone.
import ./drawing/sheet { Sheet }
import ./editor
import ./rules/globe { Longitude }

pub table Shading | title: Str {
  plain           | "None"
  area            | "Area"
  angle           | "Angle"
}

pub var meridian: Longitude = 0
pub var shading = Shading.plain
pub var shows_ellipses = true
pub var shows_routes = true

// During a drag the map keeps its scale, so that a handle stays under the pointer. It only shrinks
// if it would otherwise leave the frame.
pub live resting_scale = sheet.fitting_scale(editor.drag?.before.map else editor.current.map)

pub live paper = Sheet {
  map: editor.current.map,
  scale: min(@resting_scale, sheet.largest_scale(editor.current.map)),
  meridian: @meridian,
}

pub fn center_on(longitude: Int) { @meridian = globe.wrapped(longitude) }
pub fn shade_by(choice: Shading) { @shading = choice }
pub fn show_ellipses(is_on: Bool) { @shows_ellipses = is_on }
pub fn show_routes(is_on: Bool) { @shows_routes = is_on }
