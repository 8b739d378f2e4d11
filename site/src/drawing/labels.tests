test "a label goes beside its dot, unless something else is there" {
  dot = Pixel { x: 20.0, y: 50.0 }
  expect places([dot], []) == [Pixel { x: 23.0, y: 50.0 }]
  expect places([dot], [Patch { start: Pixel { x: 30.0, y: 49.0 }, width: 10.0 }])
    == [Pixel { x: 23.0, y: 54.5 }]
}

test "twelve labels stay on the chart and apart, even if their dots are all in one place" (
  across: u8,
  down: u8,
  spread: u8,
) {
  dots = List.filled_by(12, at => Pixel {
    x: F64(Int(across) % 101),
    y: F64((Int(down) + at * (Int(spread) % 4)) % 101),
  })

  labels = places(dots, []).map(start => Patch { start, width })
  for at, label in labels {
    expect 0.0 <= label.start.x <= 100.0 - width and 0.0 <= label.start.y <= 100.0
    expect not labels[..at].any(earlier => label.overlaps(earlier))
  }
}
