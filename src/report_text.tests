import ./samples { block, block_floors, core_stair, goods_hoist, hired_hoist, route_of, site_of }

// Returns what the report says of one crew, below its heading.
fn blockages(site: Site, moves: Str = "eue", has_cart: Bool = false) -> Text {
  report = write(site, outlook.survey(site, [route_of(site, moves, has_cart)]))
  report.cut('\n').1 else panic("there's a heading")
}

const no_goods_hoist = "Blocked by Goods hoist (hoist, gone after 7 Mar 2027)."

fn detour(weeks: Str, climbs: Str, steps: Int = 7) -> Text {
  """
      Week {weeks} Mar 2027
        {no_goods_hoist}
        Shortest detour: {steps} steps (+4).
        From the gate: 4 east, {climbs}, 2 west.

    """
}

const by_hired_hoist = "up by Hired hoist to Level 1"
const by_core_stair = "up by Core stair to Level 1"

test "a new blockage begins when stairs take the place of the detour's hoist" {
  expect blockages(block())
    == detour("2, 8–14", by_hired_hoist) + detour("3–4, 15–28", by_core_stair)
}

test "a crew with a cart is cut off when stairs take the place of the detour's hoist" {
  expect blockages(block(), has_cart: true) == detour("2, 8–14", by_hired_hoist) + """
      Week 3–4, 15–28 Mar 2027
        {no_goods_hoist}
        Cut off: the other ways are blocked by Core stair (stairs, no carts, 15–28 Mar 2027).

    """
}

test "a new blockage begins for any crew when another hoist takes the place of the detour's" {
  lift = core_stair.replace("Core stair,stairs", "Passenger lift,hoist")
  site = site_of(block_floors, [goods_hoist, hired_hoist, lift])
  expect blockages(site, has_cart: each(false, true))
    == detour("2, 8–14", by_hired_hoist) + detour("3–4, 15–28", "up by Passenger lift to Level 1")
}

test "where two jobs would serve a climb, the one listed first is named" {
  early_stair = core_stair.replace("03-15", "03-11")
  expect blockages(site_of(block_floors, [goods_hoist, hired_hoist, early_stair]))
    == detour("2, 8–14", by_hired_hoist) + detour("3–4, 15–28", by_core_stair)
  expect blockages(site_of(block_floors, [goods_hoist, early_stair, hired_hoist]))
    == detour("2, 8–10", by_hired_hoist) + detour("2–4, 11–28", by_core_stair)
}

test "two lines of the schedule are two jobs, even with the same name" {
  rehired = core_stair.replace("Core stair,stairs", "Hired hoist,hoist")
  expect blockages(site_of(block_floors, [goods_hoist, hired_hoist, rehired]))
    == detour("2, 8–14", by_hired_hoist) + detour("3–4, 15–28", by_hired_hoist)
}

test "new stairs that the directions don't name split no blockage" {
  site = site_of(block_floors, [goods_hoist, hired_hoist.replace("03-14", "03-28"), core_stair])
  expect blockages(site) == detour("2–4, 8–28", by_hired_hoist)
}

test "a new blockage begins when the job for a later climb changes" {
  site = site_of("{block_floors}\nfloor Level 2\n.....", [
    goods_hoist.replace("Level 1", "Level 2"),
    hired_hoist.replace("03-14", "03-28"),
    core_stair.replace("Ground..Level 1", "Level 1..Level 2"),
    "Scaffold stair,stairs,2027-03-01,2027-03-14,Level 1..Level 2,5,1",
  ])
  expect blockages(site, "euue")
    == detour("2, 8–14", "{by_hired_hoist}, up by Scaffold stair to Level 2", steps: 8)
      + detour("3–4, 15–28", "{by_hired_hoist}, up by Core stair to Level 2", steps: 8)
}

test "a crew's own route stays clear when stairs take the place of its hoist" {
  expect blockages(block(), "eeeeu") == "  The route is clear on every day of the schedule.\n"
}

test "when the work itself is closed, no other job is blamed, or splits the blockage" {
  site = site_of("floor Yard\nG....\n.....\nfloor Deck\n.....", [
    "Steel,crane,2027-03-01,2027-03-12,Yard,3..4,1",
    "Drain,trench,2027-03-04,2027-03-05,Yard,3,2",
    "Core stair,stairs,2027-06-01,2027-06-30,Yard..Deck,4,1",
    "Far hoist,hoist,2027-09-01,2027-09-30,Yard..Deck,1,1",
  ])
  expect blockages(site, "ee") == """
      Week 1–2, 1–12 Mar 2027
        Blocked by Steel (crane lift, 1–12 Mar 2027).
        Cut off: there's no other way.

    """
}
