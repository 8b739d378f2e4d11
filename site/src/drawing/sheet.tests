import ../rules/standards { Standard }

// At this scale, a degree on the plate carrée is two pixels.
fn square_sheet(meridian: Int = 0) -> Sheet {
  Sheet { map: Standard.plate_carree.projection(), scale: 2.0.to_degrees(), meridian }
}

test "north is up, east is right, and the chosen meridian is in the middle" {
  expect square_sheet().pixel_of(Place.at(30, 100)).text() == "700,200"
  expect square_sheet(meridian: 120_00).pixel_of(Place.at(-10, -170)).text() == "640,280"
}

test "every standard fits in the frame" (standard: Standard, place: Place) {
  map = standard.projection()
  pixel = Sheet { map, scale: fitting_scale(map) }.pixel_of(place)
  expect 0.0 < pixel.x < width and 0.0 < pixel.y < height
}

test "a land across the edge is drawn at both sides, and not stretched between them" {
  land = Land {
    name: "",
    middle: Place.at(0, 175),
    coast: [Place.at(0, 170), Place.at(10, -170), Place.at(-10, -170)],
  }

  expect square_sheet().coast(land) == "M120,260L160,240L160,280ZM840,260L880,240L880,280Z"
  expect square_sheet(meridian: half_turn).coast(land) == "M480,260L520,240L520,280Z"
}

test "the grid's meridians turn with the lands" {
  grid = square_sheet(meridian: 5_00).grid()
  expect grid.contains("M490,440L") and not grid.contains("M510,440L")
  expect grid.contains("M140,140L860,140")  // This is the parallel at 60°N.
}
