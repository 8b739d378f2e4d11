import ./design { Curve }
import ./globe { Parallel }
import ./standards { Standard }

fn square_grid_run(handle: Handle) -> KeyRun {
  resumed(none, Design(Standard.plate_carree.projection()), handle, :medium)
}

test "after presses past a limit, the first one back moves the handle" {
  handle = Handle.on_curve(:length, 60)
  (outward, expected) = each((10, 1.49), (-10, 0.17))
  var run = square_grid_run(handle)
  for _ in 0..20 { run.press(outward) }
  run.press(-outward / 10)
  expect handle.value(run.design().map).is_near(expected, 1e-9)
}

test "however far a handle has been pushed, single steps back come to the design it began with" (
  standard: Standard,
  is_locked: Bool,
  curve: Curve,
  parallel: Parallel,
  reach: Reach,
  steps: i8,
) {
  before = Design(standard.projection()).with_lock(is_locked)
  var run = resumed(none, before, :on_curve(curve, parallel), reach)
  run.press(steps)
  for _ in 0..Int(steps).abs() {
    if run.design() != before {
      run.press(if steps > 0 { -1 } else { 1 })
    }
  }

  expect run.design() == before
}

test "another handle, another reach or another change starts a new run" {
  handle = Handle.height(60)
  var run = square_grid_run(handle)
  run.press(10)
  now = run.design()
  expect resumed(run, now, handle, :medium) == run
  expect resumed(run, now, :height(30), :medium).before == now
  expect resumed(run, now, handle, :wide).before == now
  expect resumed(run, now.smoothed(), handle, :medium).before == now.smoothed()
}
