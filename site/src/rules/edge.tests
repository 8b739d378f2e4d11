test "a step across the edge is cut at the latitude where it crosses" {
  expect split_step(Place.at(10, 170), Place.at(50, -150)) == [
    Leg { from: Place.at(10, 170), to: Place.at(20, 180) },
    Leg { from: Place.at(20, -180), to: Place.at(50, -150) },
  ]
  expect split_step(Place.at(50, -150), Place.at(10, 170))[0].to == Place.at(20, -180)
}

test "a line is split only if it crosses" {
  expect not is_split(split([Place.at(0, -100), Place.at(5, 0), Place.at(0, 180)]))
  expect is_split(split([Place.at(0, 100), Place.at(5, 179), Place.at(0, -179)]))
}

test "a step from one edge to the other doesn't cross the map" {
  legs = split_step(Place.at(0, 180), Place.at(10, -180))
  expect legs.all(leg => leg.from.longitude == leg.to.longitude)
}
