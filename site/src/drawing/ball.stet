// The globe as it looks from far off, for comparing with the map. Its middle is at 0, 0.
import ../rules/globe { Place }
import ../rules/sphere { Vector }
import ../rules/world
import ./paths { Pixel }

pub const radius = 100.0

pub type Ball { right: Vector, up: Vector, forward: Vector }

pub fn Ball.facing(place: Place) -> Ball {
  Ball { right: sphere.east_of(place), up: sphere.north_of(place), forward: sphere.toward(place) }
}

pub fn Ball.shows(self, point: Vector) -> Bool { point.dot(@forward) >= 0.0 }

// A point on the far side is moved out to the rim, which closes a land that's partly hidden.
pub fn Ball.pixel(self, point: Vector) -> Pixel {
  (x, y) = (point.dot(@right), point.dot(@up))
  scale = if @shows(point) { radius } else { radius / max(x.hypot(y), 1e-9) }
  Pixel { x: x * scale, y: -y * scale }
}

// The parts of a line that are on the near side.
pub fn Ball.line(self, points: [Vector]) -> Text {
  var path = "", is_drawing = false
  for point in points {
    if @shows(point) {
      path.add((if is_drawing { "L" } else { "M" }) + @pixel(point).text())
    }

    is_drawing = @shows(point)
  }

  path
}

pub const coasts: List<List<Vector>> = world.lands.map(land => land.coast.map(sphere.toward))

// This counts on every land being under a quarter turn across. A larger one could show while it
// covered the point straight behind, and would then be drawn inside out.
pub fn Ball.land(self, coast: [Vector]) -> Text {
  if coast.any(point => @shows(point)) { paths.ring(coast.map(point => @pixel(point))) } else { "" }
}

const grid_lines: List<List<Vector>> = parallels() + meridians()

fn parallels() -> List<List<Vector>> {
  List.filled_by(
    11,
    line => List.filled_by(121, at => sphere.toward(Place.at(15 * line - 75, 3 * at - 180))),
  )
}

fn meridians() -> List<List<Vector>> {
  List.filled_by(
    24,
    line => List.filled_by(61, at => sphere.toward(Place.at(3 * at - 90, 15 * line - 180))),
  )
}

pub fn Ball.grid(self) -> Text { grid_lines.map(line => @line(line)).join("") }
