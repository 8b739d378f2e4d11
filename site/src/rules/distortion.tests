import ./samples { jagged }
import ./standards { Standard }

fn stretch_of(standard: Standard, latitude: Int, longitude: Int) -> Stretch {
  stretch_at(standard.projection(), Place.at(latitude, longitude))
}

test "the plate carrée doubles widths at 60°" {
  stretch = stretch_of(:plate_carree, 60, 100)
  expect stretch.along_parallel().is_near(2.0, 0.001)
  expect stretch.along_meridian().is_near(1.0, 0.001)
  expect stretch.area().is_near(2.0, 0.001)
  expect stretch.angle_error().is_near(38.94, 0.02)  // This is twice the arcsine of a third.
}

test "the plate carrée's meridians read as true to scale even beside a pole" {
  expect stretch_of(:plate_carree, 88, 0).along_meridian().is_near(1.0, 0.001)
}

test "the sinusoidal leans toward the pole's point, by the longitude times the latitude's sine" {
  expect stretch_of(:sinusoidal, 30, 90).lean.is_near(-0.7854, 0.001)
  expect stretch_of(:sinusoidal, -30, 90).lean.is_near(0.7854, 0.001)
  expect stretch_of(:sinusoidal, 30, -90).lean.is_near(0.7854, 0.001)
  expect stretch_of(:sinusoidal, 0, 180).angle_error().is_near(0.0, 0.001)
  expect stretch_of(:sinusoidal, 30, 90).angle_error().is_near(42.88, 0.02)
}

test "Mercator keeps circles round" {
  for latitude in -69..=69 {
    expect stretch_of(:mercator, latitude, 120).angle_error() < 0.05
  }
}

test "the stretch matches how the map itself moves nearby points" (
  standard: Standard,
  place: Place,
) {
  // The steps start a quarter degree either side of a band's middle, so they stay inside it.
  latitude = place.latitude.clamp(-7900, 7900).floor_div(degree) * degree + degree / 2
  longitude = place.longitude.clamp(-17_900, 17_900)
  map = standard.projection()
  (south_x, south_y) = map.locate(Place { latitude: latitude - 25, longitude }).in_radii()
  (north_x, north_y) = map.locate(Place { latitude: latitude + 25, longitude }).in_radii()
  (west_x, _) = map.locate(Place { latitude, longitude: longitude - 25 }).in_radii()
  (east_x, _) = map.locate(Place { latitude, longitude: longitude + 25 }).in_radii()

  step = globe.radians(50)
  stretch = stretch_at(map, Place { latitude, longitude })
  expect stretch.east.is_near((east_x - west_x) / step / globe.radians(latitude).cos(), 0.001)
  expect stretch.north.is_near((north_y - south_y) / step, 0.001)
  expect stretch.lean.is_near((north_x - south_x) / step, 0.001)
}

test "an equal-area map reads as true to area everywhere, even at the poles" (place: Place) {
  expect stretch_at(Standard.mollweide.projection(), place).area().is_near(1.0, 0.001)
}

test "wherever a map with the label is probed, its area reads as within 1%" (
  lengths: List<u8>,
  errors: List<i8>,
  place: Place,
) {
  exact = equal_area.spacings_follow(jagged(lengths, []))
  spacings = List.filled_by(90, band => {
    error = Int(errors.get(band % max(errors.size, 1)) else 0).clamp(-95, 95)
    exact.spacings[band] * (10_000 + error) / 10_000
  })

  map = Projection(exact.lengths, spacings)
  expect equal_area.is_equal_area(map)
  expect stretch_at(map, place).area().is_near(1.0, 0.01)
}
