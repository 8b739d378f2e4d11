import ./samples { even_map, square_grid }
import ./standards { Standard }

test "with every length and spacing at one, a degree is the same size everywhere" {
  expect square_grid().locate(Place.at(-40, 75))
    == Point { x: 75 * units_per_degree, y: -40 * units_per_degree }
  expect square_grid().height_at(pole) == 90 * units_per_degree
}

test "a place between two parallels is placed in proportion" {
  var lengths = List.filled(91, one), spacings = List.filled(90, one)
  lengths[11] = one / 2
  spacings[10] = 2 * one
  point = Projection(lengths, spacings).locate(Place { latitude: 10_25, longitude: half_turn })
  expect point.x == 180 * units_per_degree * 7 / 8
  expect point.y == 21 * units_per_degree / 2
}

test "spacings of zero or less still leave the parallels in order" {
  spacing = each(0, -1, -one)
  map = even_map(0, spacing)
  for latitude in -pole..pole { expect map.height_at(latitude) < map.height_at(latitude + 1) }
  expect map.width_at(pole - 1) > 0 and map.width_at(pole) == 0
}

test "a place can be found again from its point" (standard: Standard, place: Place) {
  map = standard.projection()
  found = map.place_at(map.locate(place)) else panic("it's on the map")
  expect found.latitude == place.latitude
  if map.width_at(place.latitude) > 0 { expect found == place }
}

test "a point off the map has no place, but has one nearby on the edge" {
  outside = Point { x: 200 * units_per_degree, y: -30 * units_per_degree }
  expect square_grid().place_at(outside) is none
  expect square_grid().place_near(outside) == Place.at(-30, 180)
  expect square_grid().place_at(Point { x: 0, y: 91 * units_per_degree }) is none
}
