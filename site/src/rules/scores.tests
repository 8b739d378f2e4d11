test "the plate carrée's scores are the integrals worked by hand" {
  // The mean of sec − 1 over a sphere is π/2 − 1. Only one of the two axes is stretched.
  expect of_standard(:plate_carree).text(:area) == "57.1%"
  expect of_standard(:plate_carree).text(:distance) == "28.5%"
}

test "mean angle errors agree with Canters and Decleir's published figures" {
  expect of_standard(:plate_carree).angle.is_near(16.8, 0.3)
  expect of_standard(:sinusoidal).angle.is_near(39.0, 0.3)
  expect of_standard(:mollweide).angle.is_near(32.3, 0.3)
  expect of_standard(:gall_peters).angle.is_near(33.0, 0.3)
  expect of_standard(:robinson).angle.is_near(21.3, 0.3)
}

test "a map at half the true area scores as badly as one at twice" {
  lengths = Standard.sinusoidal.projection().lengths
  expect score(Projection(lengths, List.filled(90, globe.one / 2))).text(:area) == "100.0%"
  expect score(Projection(lengths, List.filled(90, globe.one * 2))).text(:area) == "100.0%"
}

test "a tie doesn't count as beating a standard" {
  expect of_standard(:mollweide).text(:area) == "0.0%"
  expect of_standard(:mollweide).standards_beaten(:area) == 3
  expect of_standard(:sinusoidal).standards_beaten(:angle) == 0
  expect of_standard(:mercator).standards_beaten(:angle) == 6
}

test "a difference is between the scores as they're shown, and not the exact ones" {
  (mine, other, text) = each(
    (1.04, 0.96, "same"),
    (1.06, 1.04, "+0.1, worse"),
    (1.04, 1.06, "−0.1, better"),
    (0.3, 0.1, "+0.2, worse"),
    (0.0, 178.3, "−178.3, better"),
  )

  tenths = Scores { angle: mine }.tenths_over(Scores { angle: other }, :angle)
  expect difference_text(tenths) == text
}
