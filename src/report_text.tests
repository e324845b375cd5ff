import ./grid { Spot }
import ./route { Route }
import ./samples {
  block, block_floors, core_stair, goods_hoist, hired_hoist, lasting_stair, moved_hoist, pavers,
  paving, paving_floors, paving_jobs, paving_with_mezz, paving_with_moved_hoist, route_of, site_of,
  with_floor_renamed,
}

// Returns what the report says of one crew, below its heading.
fn blockages(site: Site, letters: Str = "eue", has_cart: Bool = false) -> Text {
  report = write(site, outlook.survey(site, [route_of(site, letters, has_cart)]))
  report.cut('\n').1 else panic("there's a heading")
}

const no_goods_hoist = "Blocked by Goods hoist (hoist, gone after 7 Mar 2027)."

fn detour(weeks: Str, climbs: Str, steps: Int = 7) -> Text {
  """
      Week {weeks} Mar 2027
        {no_goods_hoist}
        Shortest detour: {steps} steps (+4).
        From the gate: 4 east, {climbs}, 2 west.

    """
}

const by_hired_hoist = "up by Hired hoist to Level 1"
const by_core_stair = "up by Core stair to Level 1"

test "a new blockage begins when stairs take the place of the detour's hoist" {
  expect blockages(block())
    == detour("2, 8–14", by_hired_hoist) + detour("3–4, 15–28", by_core_stair)
}

test "a crew with a cart is cut off when stairs take the place of the detour's hoist" {
  expect blockages(block(), has_cart: true) == detour("2, 8–14", by_hired_hoist) + """
      Week 3–4, 15–28 Mar 2027
        {no_goods_hoist}
        Cut off: the other ways are blocked by Core stair (stairs, no carts, 15–28 Mar 2027).

    """
}

test "a new blockage begins for any crew when another hoist takes the place of the detour's" {
  lift = core_stair.replace("Core stair,stairs", "Passenger lift,hoist")
  site = site_of(block_floors, [goods_hoist, hired_hoist, lift])
  expect blockages(site, has_cart: each(false, true))
    == detour("2, 8–14", by_hired_hoist) + detour("3–4, 15–28", "up by Passenger lift to Level 1")
}

test "where two jobs would serve a climb, the one listed first is named" {
  early_stair = core_stair.replace("03-15", "03-11")
  expect blockages(site_of(block_floors, [goods_hoist, hired_hoist, early_stair]))
    == detour("2, 8–14", by_hired_hoist) + detour("3–4, 15–28", by_core_stair)
  expect blockages(site_of(block_floors, [goods_hoist, early_stair, hired_hoist]))
    == detour("2, 8–10", by_hired_hoist) + detour("2–4, 11–28", by_core_stair)
}

test "two lines of the schedule are two jobs, even with the same name" {
  rehired = core_stair.replace("Core stair,stairs", "Hired hoist,hoist")
  expect blockages(site_of(block_floors, [goods_hoist, hired_hoist, rehired]))
    == detour("2, 8–14", by_hired_hoist) + detour("3–4, 15–28", by_hired_hoist)
}

test "new stairs that the directions don't name split no blockage" {
  site = site_of(block_floors, [goods_hoist, hired_hoist.replace("03-14", "03-28"), core_stair])
  expect blockages(site) == detour("2–4, 8–28", by_hired_hoist)
}

test "a new blockage begins when the job for a later climb changes" {
  site = site_of("{block_floors}\nfloor Level 2\n.....", [
    goods_hoist.replace("Level 1", "Level 2"),
    hired_hoist.replace("03-14", "03-28"),
    core_stair.replace("Ground..Level 1", "Level 1..Level 2"),
    "Scaffold stair,stairs,2027-03-01,2027-03-14,Level 1..Level 2,5,1",
  ])
  expect blockages(site, "euue")
    == detour("2, 8–14", "{by_hired_hoist}, up by Scaffold stair to Level 2", steps: 8)
      + detour("3–4, 15–28", "{by_hired_hoist}, up by Core stair to Level 2", steps: 8)
}

test "a crew's own route stays clear when stairs take the place of its hoist" {
  expect blockages(block(), "eeeeu") == "  The route is clear on every day of the schedule.\n"
}

test "when the work itself is closed, no other job is blamed, or splits the blockage" {
  site = site_of("floor Yard\nG....\n.....\nfloor Deck\n.....", [
    "Steel,crane,2027-03-01,2027-03-12,Yard,3..4,1",
    "Drain,trench,2027-03-04,2027-03-05,Yard,3,2",
    "Core stair,stairs,2027-06-01,2027-06-30,Yard..Deck,4,1",
    "Far hoist,hoist,2027-09-01,2027-09-30,Yard..Deck,1,1",
  ])
  expect blockages(site, "ee") == """
      Week 1–2, 1–12 Mar 2027
        Blocked by Steel (crane lift, 1–12 Mar 2027).
        Cut off: there's no other way.

    """
}

const misfit = "  The route no longer fits the site, on any date. Walk it and save it again.\n"

// A blockage of a route that no longer fits.
fn misfit_entry(weeks: Str, remedy: Str) -> Text {
  "  Week {weeks} Mar 2027\n    The saved route no longer fits.\n    {remedy}\n"
}

const by_moved_hoist = "Shortest detour: 6 steps (+2).\n"
  + "    From the gate: 3 east, up by Goods hoist to Level 1, 2 west."

const by_lasting_stair = "Shortest detour: 8 steps (+4).\n"
  + "    From the gate: 4 east, up by Core stair to Level 1, 3 west."

test "a crew whose hoist has moved is given the shortest way to its work on each day" {
  site = site_of(block_floors, [moved_hoist, lasting_stair])
  expect write(site, outlook.survey(site, [route_of(site, "eeuw", crew: "Joiners")])) == """
    Joiners, on foot: 4 steps to Level 1, column 2, row 1
      The route no longer fits the site, on any date. Walk it and save it again.
      Week 1–2, 1–14 Mar 2027
        The saved route no longer fits.
        Shortest detour: 6 steps (+2).
        From the gate: 3 east, up by Goods hoist to Level 1, 2 west.
      Week 3, 15–21 Mar 2027
        The saved route no longer fits.
        Shortest detour: 8 steps (+4).
        From the gate: 4 east, up by Core stair to Level 1, 3 west.

    """
}

test "a crew with a cart, whose hoist has moved, is told when it's cut off" {
  no_hoist = "Cut off: the other ways are blocked by Goods hoist (hoist, gone after 14 Mar 2027)."
  expect blockages(site_of(block_floors, [moved_hoist, lasting_stair]), "eeuw", has_cart: true)
    == misfit + misfit_entry("1–2, 1–14", by_moved_hoist) + misfit_entry("3, 15–21", no_hoist)
}

test "a route that no longer fits has a new blockage whenever its remedy changes" {
  drain = "Drain,trench,2027-03-03,2027-03-04,Ground,2,1"
  cut_off = "Cut off: the other ways are blocked by Drain (trench, 3–4 Mar 2027)."
  expect blockages(site_of(block_floors, [moved_hoist, lasting_stair, drain]), "eeuw")
    == misfit
      + misfit_entry("1, 1–2", by_moved_hoist)
      + misfit_entry("1, 3–4", cut_off)
      + misfit_entry("1–2, 5–14", by_moved_hoist)
      + misfit_entry("3, 15–21", by_lasting_stair)
}

test "when the only hoist is struck off, a cart has no other way, and no job is named" {
  site = site_of(block_floors, [lasting_stair])
  expect blockages(site, "eeuw") == misfit + misfit_entry("1–3, 1–21", by_lasting_stair)
  expect blockages(site, "eeuw", has_cart: true)
    == misfit + misfit_entry("1–3, 1–21", "Cut off: there's no other way.")
}

test "a closure on the gate is only named if some dates would open a way" {
  site = site_of(block_floors, [lasting_stair, "Steel,crane,2027-03-21,2027-03-21,Ground,1,1"])
  cut_off = "Cut off: the other ways are blocked by Steel (crane lift, 21 Mar 2027)."
  expect blockages(site, "eeuw")
    == misfit + misfit_entry("1–3, 1–20", by_lasting_stair) + misfit_entry("3, 21", cut_off)
  expect blockages(site, "eeuw", has_cart: true)
    == misfit + misfit_entry("1–3, 1–21", "Cut off: there's no other way.")
}

fn paving_yard(first_row: Str) -> Site {
  site_of("floor Ground\n{first_row}\n....", [
    "Lift,crane,2027-03-01,2027-03-02,Ground,2,2", "Duct,trench,2027-03-07,2027-03-07,Ground,4,1",
  ])
}

test "a crew is sent round a wall that's drawn across its route" {
  cut_off = "Cut off: the other ways are blocked by Lift (crane lift, 1–2 Mar 2027)."
  round = "Shortest detour: 4 steps (+2).\n    From the gate: 1 south, 2 east, 1 north."
  expect blockages(paving_yard("G#.."), "ee")
    == misfit + misfit_entry("1, 1–2", cut_off) + misfit_entry("1, 3–7", round)
}

test "a route whose work can't be placed has no blockages, and its work isn't named" {
  pavers = route_of(paving_yard("G..."), "ee", crew: "Pavers")
  edited = each(
    paving_yard("G.#."),
    paving_yard("G. ."),
    paving_yard("..G."),
    site_of("floor Ground\nG.", ["Lift,crane,0,0,Ground,2,1"]),
  )
  expect write(edited, outlook.survey(edited, [pavers])) == "Pavers, on foot: 2 steps\n{misfit}"
}

test "a route whose floor has been renamed has no blockages either" {
  before = site_of(block_floors, [moved_hoist, lasting_stair])
  saved = route_of(before, "eeuw", has_cart: each(false, true))
  site = with_floor_renamed(before, "Level 1", "First")
  expect write(site, outlook.survey(site, [saved]))
    .ends_with(": 4 steps\n{misfit}  Its work was saved as Level 1, column 2, row 1.\n")
}

test "a hand-edited route's work is named whatever its numbers, if its floor has a name" {
  far = Route { ..pavers("", ""), path: [Spot { floor: 1, row: Int.max_value(), column: -1 }] }
  expect report_on(Route { ..far, floor_names: ["Ground", "Loft"] })
    .ends_with("  Its work was saved as Loft, column 0, row 9223372036854775808.\n")
  floor_names: List<Text> = each(["Ground"], ["Ground", "\x1b[2J"])
  expect report_on(Route { ..far, floor_names }).ends_with(misfit)
}

fn report_on(saved: Route, site: Site = paving()) -> Text {
  write(site, outlook.survey(site, [saved]))
}

fn dates_in(report: Str) -> List<Text> {
  report.lines().filter(line => line.starts_with("  Week ")).map(line => "{line.trim()}")
}

test "a route whose floor has been moved or renamed says where its work was saved" {
  site = each(paving_with_mezz(), with_floor_renamed(paving(), "Level 1", "First"))
  expect report_on(pavers("seeuww", "2027-03-15..2027-03-19"), site) == """
    Pavers, on foot: 6 steps
      Works every day, 15–19 Mar 2027.
      The route no longer fits the site, on any date. Walk it and save it again.
      Its work was saved as Level 1, column 1, row 2.

    """
}

test "a route with a When has its days, and a job on its days off isn't named" {
  expect report_on(pavers("ee", "..2027-03-12 Mon..Fri")) == """
    Pavers, on foot: 2 steps to Ground, column 3, row 1
      Works Mon–Fri, until 12 Mar 2027.
      Week 1–2, 4–9 Mar 2027 (4 working days)
        Blocked by Drain (trench, 4–9 Mar 2027).
        Shortest detour: 4 steps (+2).
        From the gate: 1 south, 2 east, 1 north.

    """
}

test "each blockage counts its working days" {
  saturdays = report_on(pavers("ee", "..2027-03-12 Mon..Sat"))
  expect dates_in(saturdays) == [
    "Week 1, 4–5 Mar 2027 (2 working days)",
    "Week 1, 6 Mar 2027 (1 working day)",
    "Week 2, 8–9 Mar 2027 (2 working days)",
  ]
  expect saturdays.count("Shortest detour: 4 steps (+2).") == 2
    and saturdays.contains("Cut off: the other ways are blocked by Lift")
  expect dates_in(report_on(pavers("ee", "..2027-03-12 Mon,Thu")))
    == ["Week 1–2, 4–8 Mar 2027 (2 working days)"]
}

test "a route that no longer fits is only reported on its working days" {
  upstairs = pavers("seeuww", "2027-03-15..2027-03-19", has_cart: true)
  round = "Shortest detour: 4 steps (-2).\n    From the gate: 1 south, 1 east, up by Hoist to Level 1, 1 west."
  expect report_on(upstairs, paving_with_moved_hoist()) == """
    Pavers, with a cart: 6 steps to Level 1, column 1, row 2
      Works every day, 15–19 Mar 2027.
      The route no longer fits the site, on any date. Walk it and save it again.
      Week 3, 15–16 Mar 2027 (2 working days)
        The saved route no longer fits.
        {round}
      Week 3, 17–18 Mar 2027 (2 working days)
        The saved route no longer fits.
        Cut off: the other ways are blocked by Planks (crane lift, 17–18 Mar 2027).
      Week 3, 19 Mar 2027 (1 working day)
        The saved route no longer fits.
        {round}

    """
}

test "a route isn't called clear on days that it isn't worked" {
  expect report_on(pavers("ee", "Wed")).ends_with(
    "  Works Wed.\n  The route is clear on every day of the schedule that it's worked.\n"
  )

  none_in = "  None of its days is in the schedule.\n"
  expect report_on(pavers("ee", "2027-06-01..")).ends_with("from 1 Jun 2027.\n{none_in}")
  expect report_on(pavers("ee", "2027-03-28.. Mon")).ends_with("from 28 Mar 2027.\n{none_in}")
  expect report_on(pavers(each("u", "eee"), "2027-06-01..")).ends_with(misfit + none_in)
}

test "a hoist that's only there on days off is said to be missing both before and after" {
  site =
    site_of(paving_floors, [paving_jobs[0], "West,hoist,2027-03-06,2027-03-07,Ground..Level 1,1,1"])
  report = report_on(pavers("u", "Mon..Fri"), site)
  expect dates_in(report) == ["Week 1–4, 1–26 Mar 2027 (20 working days)"]
  expect report.contains("Blocked by West (hoist, not in until 6 Mar 2027, gone after 7 Mar 2027).")
}

test "a hoist can't pass a closed landing" {
  site = site_of("{paving_floors}\nfloor Level 2\n...\n...", [
    "Hoist,hoist,2027-03-01,2027-03-28,Ground..Level 2,3,2",
    "Planks,crane,2027-03-17,2027-03-18,Level 1,3,2",
  ])
  expect report_on(route_of(site, "seeuu", crew: "Roofers"), site) == """
    Roofers, on foot: 5 steps to Level 2, column 3, row 2
      Week 3, 17–18 Mar 2027
        Blocked by Planks (crane lift, 17–18 Mar 2027).
        Cut off: there's no other way.

    """
}
