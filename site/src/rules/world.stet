// A made-up world. Each land is sketched as a few corners, and then given a ragged coast.
import random
import ./globe { Place }

// `middle` is where the name goes. An island has no name.
pub data Land { name: Text, middle: Place, coast: List<Place> }

// Each sketch lists latitudes and longitudes in turn.
pub const lands: List<Land> = [
  land(
    "Norvane",
    [53, -58],
    [
      62, -95, 71, -80, 74, -55, 68, -38, 61, -42, 57, -28, 58, -12, 48, -6, 38, -16, 36, -30, 24,
      -34, 14, -44, 20, -53, 33, -50, 40, -62, 32, -74, 36, -88, 47, -85, 52, -100,
    ],
  ),
  land(
    "Ombria",
    [16, 36],
    [
      18, 2, 30, 16, 27, 34, 30, 50, 16, 62, 0, 68, -16, 62, -31, 52, -41, 36, -36, 18, -27, 24,
      -24, 38, -10, 45, 3, 38, 5, 24, -6, 14, -12, 2, 3, -5,
    ],
  ),
  land(
    "Tessary",
    [54, 104],
    [
      58, 48, 70, 62, 76, 90, 72, 120, 66, 146, 54, 150, 49, 135, 36, 138, 22, 126, 8, 115, 16, 105,
      29, 107, 35, 95, 27, 82, 38, 72, 47, 75, 48, 59,
    ],
  ),
  land(
    "Calder",
    [-24, -84],
    [
      -8, -122, 5, -112, -5, -98, -9, -84, 4, -68, -4, -54, -20, -48, -32, -60, -45, -58, -57, -72,
      -52, -90, -39, -92, -41, -110, -31, -122, -21, -112,
    ],
  ),
  land(
    "Selk",
    [-23, 163],
    [
      -14, 138, -5, 154, -11, 170, -7, 186, -20, 200, -36, 196, -46, 181, -37, 168, -44, 156, -38,
      140, -26, 145,
    ],
  ),
  land(
    "Hoarfell",
    [-69, 42],
    [-66, -30, -58, -8, -61, 14, -62, 40, -57, 70, -64, 100, -74, 112, -82, 80, -84, 20, -79, -30],
  ),
  land("Kest", [38, -146], [50, -158, 52, -140, 42, -128, 30, -132, 23, -146, 31, -152, 38, -164]),
  land("", [68, 12], [73, 0, 74, 22, 66, 28, 62, 12, 66, -2]),
  land("", [-22, 94], [-13, 88, -17, 99, -28, 100, -24, 90]),
  land("", [-37, 106], [-34, 103, -36, 112, -42, 106]),
  land("", [-32, -18], [-24, -20, -30, -10, -40, -16, -35, -25]),
  land("", [8, -152], [12, -155, 9, -146, 3, -151]),
  land("", [26, 166], [34, 164, 28, 173, 18, 168, 24, 160]),
  land("", [-58, -146], [-53, -154, -55, -136, -63, -140, -62, -156]),
]

// These are degrees, and a sketch's longitudes may run past 180.
data Corner { north: F64, east: F64 }

fn land(name: Str, middle: [Int], sketch: [Int]) -> Land {
  var corners = List.filled_by(sketch.size / 2, at => Corner {
    north: F64(sketch[2 * at]),
    east: F64(sketch[2 * at + 1]),
  })

  var dice = random.new(u64(sketch.sum(number => number.abs())))
  for _ in 0..4 { corners = roughened(corners, edit dice) }
  Land { name, middle: Place.at(middle[0], middle[1]), coast: corners.map(place_of) }
}

// Puts a new corner in each side, a little to its left or right.
fn roughened(corners: [Corner], edit dice: random.Rng) -> List<Corner> {
  var rougher = List<Corner>()
  for index, from in corners {
    to = corners[(index + 1) % corners.size]
    north = (from.north + to.north) / 2.0
    swerve = (dice.float() - 0.5) * 0.5

    // Degrees of longitude shrink toward the poles, and the coast should be as ragged there.
    shrink = north.to_radians().cos()
    rougher.push(from)
    rougher.push(Corner {
      north: north + swerve * (to.east - from.east) * shrink,
      east: (from.east + to.east) / 2.0 - swerve * (to.north - from.north) / shrink,
    })
  }

  rougher
}

fn place_of(corner: Corner) -> Place {
  Place {
    latitude: globe.from_degrees(corner.north),
    longitude: globe.wrapped(globe.from_degrees(corner.east)),
  }
}
