import ./design { Curve, Design }
import ./handles { Handle }

fn pulled(start: Design, pulls: [(Curve, Int, F64)]) -> Projection {
  var bent = start
  for (curve, parallel, offset) in pulls {
    bent = Handle.on_curve(curve, parallel).moved(bent, offset, :medium)
  }

  bent.map
}

test "no standard meets a challenge, and nor does just locking one" {
  start = Design(each(Standard.all).projection())
  expect met_by(start.with_lock(each(false, true)).map).is_empty()
}

test "each challenge can be met in a few pulls" {
  equal_earth = Design(Standard.equal_earth.projection(), wants_lock: true)
  robinson = Design(Standard.robinson.projection())
  expect met_by(pulled(equal_earth, [(:length, 60, 0.1)])) == [:fair]
  expect met_by(pulled(robinson, [(:length, 60, 0.05), (:spacing, 30, 0.1), (:length, 0, 0.02)]))
    == [:compromise]
  expect met_by(pulled(robinson, [(:length, 60, 0.1), (:spacing, 60, 0.1), (:spacing, 75, 0.2)]))
    == [:ruler]
}

test "a challenge is met a tenth inside its goal, and not by a score that's shown as the goal" {
  map = Standard.sinusoidal.projection()
  expect Challenge.fair.is_met(map, Scores { angle: 26.9 })
  expect not Challenge.fair.is_met(map, Scores { angle: 26.96 })
  expect Challenge.ruler.is_met(map, Scores { distance: 21.9 })
  expect not Challenge.ruler.is_met(map, Scores { distance: 21.96 })

  his = scores.of_standard(:robinson)
  expect Challenge.compromise.is_met(map, his - Scores { area: 0.1, angle: 0.1 })
  expect not Challenge.compromise.is_met(
    map,
    his - each(Scores { area: 0.1 }, Scores { angle: 0.1 }),
  )
}
