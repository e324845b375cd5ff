import ./calendar
import ./grid { Spot }
import ./samples { pavers, paving, route_of, site_of, yard }

// Returns each blockage's days, its causes and the number of steps in its detour.
fn summary(site: Site, route: Route) -> List<(Int, Int, List<JobId>, Int?)> {
  survey(site, [route])[0].blockages.map(blockage => {
    (
      Int(blockage.first),
      Int(blockage.last),
      blockage.trouble.causes,
      blockage.trouble.detour.map(way => way.path.size - 1),
    )
  })
}

test "a blockage is split where its detour changes, and joined where nothing does" {
  expect summary(yard(), route_of(yard(), "eee"))
    == [(3, 4, [0], 9), (5, 5, [0], none), (6, 6, [0], 9)]
}

test "a crew on foot takes the stairs when the hoist isn't there, and one with a cart is cut off" {
  site =
    site_of("floor A\nG..\nfloor B\n...", ["Goods,hoist,2,3,A..B,1,1", "Tower,stairs,0,5,A..B,3,1"])
  expect summary(site, route_of(site, "u")) == [(0, 1, [0], 5), (4, 5, [0], 5)]
  expect summary(site, route_of(site, "u", has_cart: true))
    == [(0, 1, [0], none), (4, 5, [0], none)]
}

test "a route that's never broken has no blockages, and nor has one that ends in a wall" {
  [open, walled] = survey(yard(), [route_of(yard(), "e"), route_of(yard(), "es")]) else panic("two")
  expect open.fit is :whole and open.blockages.is_empty()
  expect walled.fit is :end_lost and walled.blockages.is_empty()
}

test "a schedule can run from the first date there is to the last" {
  site = site_of("floor A\nG.", [
    "Early,trench,-719528,-719528,A,2,1", "Late,crane,2932896,2932896,A,1,1",
  ])
  expect summary(site, route_of(site, "e"))
    == [(-719528, -719528, [0], none), (2932896, 2932896, [1], none)]
}

test "a run of days has the status of its worst, wherever in the run that falls" {
  [masons, walled] =
    survey(yard(), [route_of(yard(), "eee"), route_of(yard(), "es")]) else panic("two")
  expect [(-3, 2), (7, 13)].all(
    ((first, last)) => masons.worst_status(yard(), first, last) is :clear
  )
  expect [(-3, 3), (3, 4), (6, 12)].all(
    ((first, last)) => masons.worst_status(yard(), first, last) is :detour
  )
  expect [(5, 5), (3, 5), (5, 6), (0, 9)].all(
    ((first, last)) => masons.worst_status(yard(), first, last) is :cut_off
  )
  expect walled.worst_status(yard(), 0, 9) is :no_route
}

test "of detours that are as short, it's one that keeps to the route, and then a straight one" {
  site = site_of("floor A\nG...\n....\n....", ["Drain,trench,0,0,A,2,1"])
  expect detour_of(site, "eeess") == route_of(site, "seees").path
  expect detour_of(site, "esese") == route_of(site, "seese").path

  field = site_of("floor A\nG...\n....\n....\n....", [
    "North,trench,0,0,A,2..4,1", "East,trench,0,0,A,4,1..3",
  ])
  expect detour_of(field, "eeesss") == route_of(field, "ssseee").path
}

fn detour_of(site: Site, letters: Str) -> List<Spot>? {
  survey(site, [route_of(site, letters)])[0].blockages[0].trouble.detour.map(way => way.path)
}

// Returns the dates of each blockage of a walk across the Pavers' drain.
fn blocked_dates(days: Str) -> List<Text> {
  survey(paving(), [pavers("ee", days)])[0].blockages
    .map(blocked => calendar.period(blocked.first, blocked.last).replace(" Mar 2027", ""))
}

test "a blockage begins and ends on working days, and a day off doesn't split it" {
  expect blocked_dates("") == ["4–5", "6–7", "8–9"]
  expect blocked_dates("Mon..Fri") == ["4–9"]
  expect blocked_dates("Mon..Sat") == ["4–5", "6", "8–9"]
  expect blocked_dates("Mon,Thu") == ["4–8"]
  expect blocked_dates("2027-03-05..2027-03-06") == ["5", "6"]
  expect blocked_dates(each("Wed", "2027-06-01..", "..2027-02-28")).is_empty()
}

test "a working day on which the route is clear ends a blockage, and a day off doesn't" {
  site = site_of(samples.paving_floors, [
    "West,hoist,2027-03-06,2027-03-07,Ground..Level 1,1,1",
    "East,hoist,2027-03-01,2027-03-12,Ground..Level 1,3,1",
  ])
  expect [pavers("u", "Mon..Fri"), pavers("u", "Mon..Sat")].map(route => summary(site, route).size)
    == [1, 2]
}

test "days off, and working days outside the schedule, have no status" {
  surveyed = survey(paving(), [pavers(each("ee", "eee"), "Mon..Fri")])[0]
  monday = paving().first_day
  expect surveyed.worst_status(paving(), monday + 5, monday + 6) is :off
  expect surveyed.worst_status(paving(), monday - 7, monday - 1) is :off
  expect surveyed.worst_status(paving(), monday, monday + 6)
    == if surveyed.fit.is_placed { :detour } else { :no_route }
}

test "a day off has no blockage, even in the middle of one" {
  surveyed = survey(paving(), [pavers("ee", "Mon..Fri")])[0]
  friday = paving().first_day + 4
  expect surveyed.blockage_on(friday) is not none and surveyed.blockage_on(friday + 1) is none
}
