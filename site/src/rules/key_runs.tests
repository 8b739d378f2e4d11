import ./design { Curve }
import ./globe { Parallel }
import ./standards { Standard }

test "after presses past a limit, the first one back moves the handle" {
  handle = Handle.on_curve(:length, 60)
  (outward, expected) = each((10, 1.49), (-10, 0.17))
  before = Design(Standard.plate_carree.projection())
  var run = KeyRun(handle, :medium)
  for _ in 0..20 { _ = run.press(before, outward) }
  expect handle.value(run.press(before, -outward / 10).map).is_near(expected, 1e-9)
}

test "however far a handle has been pushed, single steps back come to the design it began with" (
  standard: Standard,
  is_locked: Bool,
  curve: Curve,
  parallel: Parallel,
  reach: Reach,
  steps: i8,
) {
  before = Design(standard.projection()).with_lock(is_locked)
  var run = KeyRun(:on_curve(curve, parallel), reach)
  var now = run.press(before, steps)
  for _ in 0..Int(steps).abs() {
    if now != before {
      now = run.press(before, if steps > 0 { -1 } else { 1 })
    }
  }

  expect now == before
}
