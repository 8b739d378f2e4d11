import ../rules/standards { Standard }

test "the dashed line is where equal area would put a curve, given the other" {
  // At 59.5°, the cosine is 0.5075. That's 33.8% of the length plot, and 16.9% of the other.
  square_grid = Standard.plate_carree.projection()
  expect equal_area_line(:length, square_grid).contains("L33.8,33.9L")
  expect equal_area_line(:spacing, square_grid).contains("L16.9,33.9L")

  // On an equal-area map, it lies under the curve itself.
  expect equal_area_line(:length, Standard.gall_peters.projection()).contains("L47.1,33.9L")
  expect equal_area_line(:spacing, Standard.sinusoidal.projection()).contains("L33.3,33.9L")
}
