test "a label goes beside its dot, unless something else is there" {
  dot = Pixel { x: 20.0, y: 50.0 }
  expect places([dot], []) == [Pixel { x: 23.0, y: 50.0 }]
  expect places([dot], [Patch { start: Pixel { x: 30.0, y: 49.0 }, width: 10.0 }])
    == [Pixel { x: 23.0, y: 54.5 }]
}

test "twelve labels stay on the chart and apart, even if their dots are all in one place" (
  across: u8,
  down: u8,
  spread: u8,
) {
  dots = List.filled_by(12, at => Pixel {
    x: F64(Int(across) % 101),
    y: F64((Int(down) + at * (Int(spread) % 4)) % 101),
  })

  labels = places(dots, []).map(start => Patch { start, width })
  for at, label in labels {
    expect 0.0 <= label.start.x <= 100.0 - width and 0.0 <= label.start.y <= 100.0
    expect not labels[..at].any(earlier => label.overlaps(earlier))
  }
}

test "a name's end is up to six columns, in whole words or else whole characters" {
  for (name, end) in [
    ("Wider shoulders, take 1", "take 1"),
    ("Mine", "Mine"),
    ("世界地図その二", "その二"),
    ("Fair try", "try"),
    ("Mone\u{301}cran-2", "cran-2"),
    ("Flags 🇫🇷🇩🇪🇮🇹🇯🇵", "🇩🇪🇮🇹🇯🇵"),
  ] {
    expect end_length(name) == unicode.grapheme_count(end)
  }
}

test "any name has an end, which is no longer than the name" (name: Text) {
  expect end_length(name) <= unicode.grapheme_count(name)
  expect (end_length(name) > 0) == not name.is_empty()
}

test "a name is shortened from the back of its start, and then from the front of its end" {
  expect shortenings("My fair try") == [
    "My fair…try", "My fai…try", "My fa…try", "My f…try", "My…try", "My…try", "M…try", "M…ry",
    "M…y",
  ]

  expect shortenings("Mine") == ["M…ne", "M…e"]
  expect shortenings("e\u{301}t🇫🇷") == ["e\u{301}…🇫🇷"]
  expect shortenings("No").is_empty() and shortenings("").is_empty()
}
