test "north is up, east is right, and the far side is hidden" {
  ball = Ball.facing(Place.at(0, 100))
  expect ball.pixel(sphere.toward(Place.at(30, 100))).y.is_near(-50.0, 1e-9)
  expect ball.pixel(sphere.toward(Place.at(0, 130))).x.is_near(50.0, 1e-9)

  equator = [130, 160, -140, -20, 40, 70].map(east => sphere.toward(Place.at(0, east)))
  expect ball.line(equator) == "M50,0L86.6,0M-86.6,0L-50,0"
}

test "every land is under a quarter turn across" {
  for coast in coasts {
    for a in coast { expect coast.all(b => a.dot(b) > 0.0) }
  }
}
