import ./design { Curve, Design }
import ./handles { Handle }

fn pulled(start: Design, pulls: [(Curve, Int, F64)]) -> Projection {
  var bent = start
  for (curve, parallel, offset) in pulls {
    bent = Handle.on_curve(curve, parallel).moved(bent, offset, :medium)
  }

  bent.map
}

test "no standard meets a challenge, and nor does just locking one" {
  start = Design(each(Standard.all).projection())
  expect met_by(start.with_lock(each(false, true)).map).is_empty()
}

test "each challenge can be met in a few pulls" {
  equal_earth = Design(Standard.equal_earth.projection(), wants_lock: true)
  robinson = Design(Standard.robinson.projection())
  expect met_by(pulled(equal_earth, [(:length, 60, 0.1)])) == [:fair]
  expect met_by(pulled(robinson, [(:length, 60, 0.05), (:spacing, 30, 0.1), (:length, 0, 0.02)]))
    == [:compromise]
  expect met_by(pulled(robinson, [(:length, 60, 0.1), (:spacing, 60, 0.1), (:spacing, 75, 0.2)]))
    == [:ruler]
}
