import ./samples { site_of, spot, yard }

fn way(site: Site, day: Day, has_cart: Bool, work: Spot, usual: [Spot] = []) -> List<Spot>? {
  Reach.new(site, day, has_cart).shortest_way(work, Set.of(usual))
}

test "the way goes round a trench, and there's none when a crane shuts the other side too" {
  expect way(yard(), 2, false, spot(4, 1)) == some([spot(1, 1), spot(2, 1), spot(3, 1), spot(4, 1)])
  expect way(yard(), 3, false, spot(4, 1))?.size == 10
  expect way(yard(), 5, false, spot(4, 1)) is none
}

test "a cart takes the hoist or nothing, though stairs would do on foot" {
  work = spot(5, 2, floor: 1)
  expect way(yard(), 1, false, work) is not none and way(yard(), 1, true, work) is none
  expect way(yard(), 2, true, spot(5, 1, floor: 1))?.size == 6
  expect way(yard(), 3, true, spot(4, 1)) is none
}

test "nothing can be reached while the gate is closed" {
  site = site_of("floor Yard\nG.", ["Main,trench,0,0,Yard,1,1"])
  expect way(site, 0, false, spot(each(1, 2), 1)) is none
  expect way(site, 1, false, spot(1, 1)) == some([spot(1, 1)])
}

test "of two ways that are as short, it keeps to the usual one" {
  corner = each(spot(5, 1), spot(1, 3))
  before_work = if corner == spot(5, 1) { spot(5, 2) } else { spot(4, 3) }
  expect (way(yard(), 0, false, spot(5, 3), [before_work]) else []).has(corner)
}
