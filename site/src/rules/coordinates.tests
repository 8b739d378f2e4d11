import ./standards { Standard }

test "a table runs from end to end, with a cell under each heading" {
  map = Standard.robinson.projection()
  expect Listing.all.map(listing => listing.rows(map).size) == [7 * 13, 13 * 25, 37 * 73, 19, 91]
  for listing in Listing.all {
    expect listing.rows(map).all(row => row.size == listing.headings().size)
  }
}

test "the sinusoidal's grid has x = longitude × cos latitude, and y = latitude" {
  rows = Listing.grid_30.rows(Standard.sinusoidal.projection())
  expect rows[0] == ["90", "-180", "0.00000", "1.57080", "", "", "", ""]

  // The lean is π/2 × sin 60°, so h is the root of 1 + 1.3603².
  row = rows.first_where(it => it[..2] == ["-60", "90"]) else panic("that's on the grid")
  expect row[2..7] == ["0.78540", "-1.04720", "1.688", "1.000", "1.000"]
}

test "Robinson's table of parallels gives his own numbers back" {
  row = Listing.parallels_5.rows(Standard.robinson.projection())[6]

  // At 30° he has 0.9600 and 0.3720, which are scaled by 0.8487 and 1.3523.
  expect (row[0], row[1], row[4]) == ("30", "0.81475", "0.50306")
}

test "Gall and Peters' table of parallels has each of its formulas" {
  // At 60°, the length is cos 45° and the spacing is cos 60° / cos 45°. The height is √2 sin 60°.
  row = Listing.parallels_5.rows(Standard.gall_peters.projection())[12]
  exact = [60.0, 0.70711, 0.70711, 2.22144, 1.22474, 1.0]
  for column, cell in row {
    expect (cell.to_float() else 0.0).is_near(exact[column], 0.0005)
  }
}
