import ./samples { route_of, yard }

test "the path has each step that was taken, but none that was refused or taken back" {
  site = yard()
  var walk = Walk.new(site.plan.gate)
  expect not walk.undo_step()
  expect walk.step(site, 0, :east) and not walk.step(site, 0, :south)
  expect not walk.step(site, 3, :east) and walk.step(site, 7, :east)
  expect walk.step(site, 7, :east) and walk.undo_step() and walk.step(site, 7, :west)
  expect walk.path() == route_of(site, "eew").path
}

test "a step is taken back onto a square that has closed since" {
  site = yard()
  var walk = Walk.new(site.plan.gate)
  for _ in 0..3 { expect walk.step(site, 2, :east) }
  expect not walk.step(site, 3, :west)
  expect walk.undo_step() and walk.position() == samples.spot(3, 1)
}
