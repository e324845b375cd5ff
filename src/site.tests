import ./samples { spot, yard }

fn days_when(holds: fn(Day) -> Bool) -> List<Int> {
  var days = List<Int>()
  for day in -1..=10 {
    if holds(day) { days.push(day) }
  }

  days
}

test "the schedule runs from its earliest job to its latest" {
  expect yard().first_day == 0 and yard().last_day == 9
  site = samples.site_of("floor A\nG.", [
    "Mid,trench,4,5,A,2,1", "Long,crane,3,9,A,2,1", "Late,crane,6,7,A,2,1",
  ])
  expect site.first_day == 3 and site.last_day == 9
}

test "a closure shuts its own squares on its own days, with or without a cart" {
  site = yard()
  has_cart = each(false, true)
  expect days_when(day => not site.can_stand(day, has_cart, spot(3, 1))) == [3, 4, 5, 6]
  expect days_when(day => not site.can_stand(day, has_cart, spot(2, 3))) == [5]
  expect days_when(day => not site.can_stand(day, has_cart, spot(2, 1))).is_empty()
  expect days_when(day => not site.can_stand(day, has_cart, spot(3, 1, floor: 1))).is_empty()
}

test "a hoist carries anyone either way, on its days" {
  site = yard()
  has_cart = each(false, true)
  (here, there) = each((spot(4, 1), spot(4, 1, floor: 1)), (spot(4, 1, floor: 1), spot(4, 1)))
  expect days_when(day => site.can_step(day, has_cart, here, there)) == [2, 3, 4, 5, 6, 7]
}

test "a cart can neither climb stairs nor cross their square" {
  site = yard()
  expect site.can_step(4, false, spot(5, 2), spot(5, 2, floor: 1))
  expect days_when(day => site.can_step(day, true, spot(5, 2), spot(5, 2, floor: 1))).is_empty()
  expect days_when(day => site.can_step(day, true, spot(5, 1), spot(5, 2))) == [-1, 10]
}

test "nobody steps through a wall, off the plan, on a diagonal or through a floor" {
  site = yard()
  there = each(spot(2, 2), spot(2, 0), spot(1, 2), spot(4, 1), spot(2, 1), spot(2, 1, floor: 1))
  expect not site.can_step(0, false, spot(2, 1), there)
}

test "where jobs overlap, a closure stands over stairs, and stairs over a hoist" {
  site = samples.site_of("floor A\nG.\nfloor B\n..", [
    "Goods,hoist,0,5,A..B,2,1", "Tower,stairs,1,4,A..B,2,1", "Steel,crane,2,3,A,2,1",
  ])
  expect [0, 1, 2, 3, 4, 5, 6].map(day => site.job_standing_at(day, spot(2, 1))?.name else "")
    == ["Goods", "Tower", "Steel", "Steel", "Tower", "Goods", ""]
}
