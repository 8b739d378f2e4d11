import ./samples { sinusoidal_with, square_grid }

test "one band that's just over 1% out loses the label, wherever it is" {
  band = each(0, 44, 89)
  expect verdict(sinusoidal_with([(band, 1_010_000)])) == :equal_area
  expect verdict(sinusoidal_with([(band, 1_010_001)])) == :unequal(1)
  expect verdict(sinusoidal_with([(band, 990_000)])) == :equal_area
  expect verdict(sinusoidal_with([(band, 989_999)])) == :unequal(1)
}

test "a square grid enlarges areas by the secant of the latitude" {
  expect area_scale(square_grid(), 60).is_near(2.0308, 0.0002)

  // The secant passes 1.01 at 8.07°, so only the eight bands below that pass.
  expect verdict(square_grid()) == :unequal(82)
}

test "spacing a square grid for equal area makes Lambert's, where the height is the sine" {
  lambert = spacings_follow(square_grid())
  for band in 0..90 {
    expect (F64(lambert.spacings[band]) / 1e6).is_near((F64(band) + 0.5).to_radians().cos(), 1e-4)
  }
}

test "spacing an equal-area map evenly makes the sinusoidal" {
  followed = with_spacings(spacings_follow(square_grid()), square_grid().spacings)
  for parallel in 0..=90 {
    expect (followed.lengths[parallel] - true_length(parallel)).abs() < 200
  }

  expect followed.spacings.all(spacing => (spacing - one).abs() < 500)
}

test "a band that passes with little to spare is left alone when another one changes" {
  before = sinusoidal_with([(80, 1_009_000)])
  expect with_lengths(before, before.lengths.map(length => Int(length))) == before
  asked = List.filled_by(90, band => if band < 10 { 1_200_000 } else { Int(before.spacings[band]) })
  expect with_spacings(before, asked).spacings[10..] == before.spacings[10..]
}

test "either curve can follow a jagged one" (noise: List<u16>) {
  values = List.filled_by(91, at => 50 * Int(noise.get(at % max(noise.size, 1)) else 0))
  jagged = Projection(values, values[..90])
  for followed in [
    spacings_follow(jagged),
    with_lengths(sinusoidal_with([]), values),
    with_spacings(sinusoidal_with([]), values[..90]),
    with_spacings(spacings_follow(jagged), values[..90]),
  ] {
    for band in 0..90 { expect area_scale(followed, band).is_near(1.0, 0.001) }
  }
}
