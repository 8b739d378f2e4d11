import ../rules/samples { jagged }
import ../rules/standards { Standard }

// At this scale, a degree on the plate carrée is two pixels.
fn square_sheet(meridian: Int = 0) -> Sheet {
  Sheet { map: Standard.plate_carree.projection(), scale: 2.0.to_degrees(), meridian }
}

test "north is up, east is right, and the chosen meridian is in the middle" {
  expect square_sheet().pixel_of(Place.at(30, 100)).text() == "700,200"
  expect square_sheet(meridian: 120_00).pixel_of(Place.at(-10, -170)).text() == "640,280"
}

test "every standard fits in the frame" (standard: Standard, place: Place) {
  map = standard.projection()
  pixel = Sheet { map, scale: fitting_scale(map) }.pixel_of(place)
  expect 0.0 < pixel.x < width and 0.0 < pixel.y < height
}

test "any map fits in the frame, and its pixels keep north above south and east right of west" (
  lengths: List<u8>,
  spacings: List<u8>,
) {
  map = jagged(lengths, spacings)
  paper = Sheet { map, scale: each(fitting_scale(map), largest_scale(map)) }
  (west, east) = (paper.meridian_pixels(-half_turn), paper.meridian_pixels(half_turn))
  expect east[180].y > -1e-6 and east[0].y < height + 1e-6
  for row in 0..=180 {
    expect west[row].x > -1e-6 and east[row].x < width + 1e-6 and west[row].y == east[row].y
    if row > 0 { expect east[row].y < east[row - 1].y }
    if 0 < row < 180 { expect west[row].x < east[row].x }
  }
}

test "the pixel that a place is drawn at leads back to that place, on any map" (
  lengths: List<u8>,
  spacings: List<u8>,
  place: Place,
) {
  map = jagged(lengths, spacings)
  paper = Sheet { map, scale: fitting_scale(map) }
  found = map.place_at(paper.point_at(paper.pixel_of(place)))
  expect found?.latitude == place.latitude
  if place.latitude.abs() < pole { expect found == place }
}

test "each leg is a stroke of its own, at its own height" {
  legs = [
    Leg { from: Place.at(10, 170), to: Place.at(-20, 180) },
    Leg { from: Place.at(-20, -180), to: Place.at(-50, -150) },
  ]
  expect square_sheet(meridian: 30_00).strokes(legs) == "M840,240L860,300M140,300L200,360"
}

test "a land across the edge is drawn at both sides, and not stretched between them" {
  land = Land {
    name: "",
    middle: Place.at(0, 175),
    coast: [Place.at(0, 170), Place.at(10, -170), Place.at(-10, -170)],
  }

  expect square_sheet().coast(land) == "M120,260L160,240L160,280ZM840,260L880,240L880,280Z"
  expect square_sheet(meridian: half_turn).coast(land) == "M480,260L520,240L520,280Z"
}

test "the grid's meridians turn with the lands" {
  grid = square_sheet(meridian: 5_00).grid()
  expect grid.contains("M490,440L") and not grid.contains("M510,440L")
  expect grid.contains("M140,140L860,140")  // This is the parallel at 60°N.
}

test "longitudes are labeled less often on a map that has less room" {
  (room, labeled) = each((59.0, 12), (61.0, 6), (121.0, 4), (181.0, 2), (361.0, 1))
  longitudes = square_sheet(meridian: 5_00).labeled_longitudes(room)
  expect longitudes.size == labeled and longitudes[0] == 0
}
