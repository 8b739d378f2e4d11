import ./globe { Place }

// Whether the end of this parallel is where the projection's published formula puts it.
fn ends_at(standard: Standard, latitude: Int, x: F64, y: F64) -> Bool {
  (drawn_x, drawn_y) = standard.projection().locate(Place.at(latitude, 180)).in_radii()
  drawn_x.is_near(x, 0.002) and drawn_y.is_near(y, 0.002)
}

test "each standard agrees with its published coordinates" {
  expect ends_at(:plate_carree, 90, 3.1416, 1.5708)
  expect ends_at(:mercator, 45, 3.1416, 0.8814) and ends_at(:mercator, 70, 3.1416, 1.7354)
  expect ends_at(:gall_peters, 30, 2.2214, 0.7071) and ends_at(:gall_peters, 90, 2.2214, 1.4142)
  expect ends_at(:sinusoidal, 60, 1.5708, 1.0472) and ends_at(:sinusoidal, 90, 0.0, 1.5708)
  expect ends_at(:mollweide, 0, 2.8284, 0.0) and ends_at(:mollweide, 90, 0.0, 1.4142)
  expect ends_at(:mollweide, 45, 2.2795, 0.8373)
  expect ends_at(:equal_earth, 0, 2.7066, 0.0) and ends_at(:equal_earth, 90, 1.6036, 1.3174)
  expect ends_at(:robinson, 50, 2.3141, 0.8352) and ends_at(:robinson, 90, 1.4190, 1.3523)
}

test "just the four equal-area standards earn the label" {
  expect Standard.all.filter(standard => equal_area.is_equal_area(standard.projection()))
    == [:gall_peters, :sinusoidal, :mollweide, :equal_earth]
}

test "a standard is recognized until it's changed" {
  for standard in Standard.all { expect matching(standard.projection()) == standard }
  expect matching(equal_area.spacings_follow(Standard.robinson.projection())) is none
}
