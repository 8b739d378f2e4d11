import ./globe { half_turn }

fn square_grid() -> Projection { Projection(List.filled(91, one), List.filled(90, one)) }

test "with every length and spacing at one, a degree is the same size everywhere" {
  expect square_grid().locate(Place.at(-40, 75))
    == Point { x: 75 * units_per_degree, y: -40 * units_per_degree }
  expect square_grid().height_at(pole) == 90 * units_per_degree
}

test "a place between two parallels is placed in proportion" {
  var lengths = List.filled(91, one), spacings = List.filled(90, one)
  lengths[11] = one / 2
  spacings[10] = 2 * one
  point = Projection(lengths, spacings).locate(Place { latitude: 10_25, longitude: half_turn })
  expect point.x == 180 * units_per_degree * 7 / 8
  expect point.y == 21 * units_per_degree / 2
}

test "spacings of zero or less still leave the parallels in order" {
  spacing = each(0, -1, -one)
  map = Projection(List.filled(91, 0), List.filled(90, spacing))
  for latitude in -pole..pole { expect map.height_at(latitude) < map.height_at(latitude + 1) }
  expect map.width_at(pole - 1) > 0 and map.width_at(pole) == 0
}
