import ./standards { Standard }

test "another handle, another reach or another change starts a new run" {
  handle = Handle.height(60)
  first = Design(Standard.plate_carree.projection())
  var history = History(first)
  history.apply(:nudge(handle, :medium, 10))
  bent = history.now.shown
  (actions, run_start) = each<(List<Action>, Design)>(
    ([:nudge(handle, :medium, 1)], first),
    ([:nudge(:height(30), :medium, 1)], bent),
    ([:nudge(handle, :wide, 1)], bent),
    ([:change(bent.smoothed()), :nudge(handle, :medium, 1)], bent.smoothed()),
  )

  for action in actions { history.apply(action) }
  history.apply(:undo)
  expect history.now.shown == run_start
}
