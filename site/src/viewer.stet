// How the design is being looked at. None of this changes the projection, or is undone.
import ./drawing/sheet { Sheet }
import ./editor
import ./rules/globe { Longitude }

pub var meridian: Longitude = 0

// During a drag the map keeps its scale, so that a handle stays under the pointer. It only shrinks
// if it would otherwise leave the frame.
pub live resting_scale = sheet.fitting_scale(editor.drag?.before.map else editor.current.map)

pub live paper = Sheet {
  map: editor.current.map,
  scale: min(@resting_scale, sheet.largest_scale(editor.current.map)),
  meridian: @meridian,
}

pub fn center_on(longitude: Int) { @meridian = globe.wrapped(longitude) }
