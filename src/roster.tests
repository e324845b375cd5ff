import ./samples { pavers, route_of, yard }

fn route(crew: Str, letters: Str) -> Route { route_of(yard(), letters, crew: crew) }

test "a route is replaced where it stands, and saving it again asks nothing" {
  var saved = Roster { routes: [route("Masons", "e"), route("Tilers", "e")] }
  saved.put(route("Masons", "e"), [])
  saved.put(route("MASONS", "s"), [route("Masons", "e")])
  expect saved.routes == [route("MASONS", "s"), route("Tilers", "e")]
}

test "agreeing to lose one crew's route replaces no other's" {
  var saved = Roster { routes: [route("Masons", "e"), route("Tilers", "e")] }
  expect saved.put(route("Tilers", "s"), [route("Masons", "e")]) fails DaysTaken { .. }
  saved.put(route("Roofers", "s"), [route("Masons", "e")])
  expect saved.routes == [route("Masons", "e"), route("Tilers", "e"), route("Roofers", "s")]
}

test "a crew can have routes that share no working day, even outside the schedule" {
  (had, wanted, is_shared) = each(
    ("Mon..Fri", "Sat..Sun", false),
    ("..2027-03-12", "2027-03-13..", false),
    ("..2027-03-12", "2027-03-12..", true),
    ("..2027-03-14 Mon", "2027-03-09.. Mon", false),
    ("..2027-03-15 Mon", "2027-03-09.. Mon", true),
    ("2027-06-01..", "9999-12-31", true),
    ("..1900-01-01", "", true),
  )
  var saved = Roster { routes: [pavers("e", had)] }
  saved.put(pavers("s", wanted), []) catch DaysTaken(taken) { expect taken.routes == saved.routes }
  expect saved.routes.size == if is_shared { 1 } else { 2 }
}

test "routes are only replaced if she agreed to lose every one that's in the way" {
  [monday, tuesday, sunday] = ["Mon", "Tue", "Sun"].map(day => pavers("e", day)) else panic("three")
  weekdays = pavers("s", "Mon..Fri")
  var saved = Roster { routes: [monday, sunday, tuesday] }
  expect saved.put(weekdays, [monday, sunday]) fails DaysTaken(taken)
    and taken.routes == [monday, tuesday]
  saved.put(weekdays, [monday, tuesday, sunday])
  expect saved.routes == [weekdays, sunday]
}

test "a crew's routes come together by first date, where none is earliest and ties stay as saved" {
  routes = [
    pavers("e", "2027-03-02.. Tue"),
    route("Masons", "e"),
    pavers("e", "2027-03-01.. Fri", crew: "pavers"),
    pavers("e", "0000-01-01"),
    pavers("e", "Sun"),
    pavers("e", "2027-03-01.. Mon"),
    pavers("e", "..2027-03-12 Wed"),
  ]
  expect in_order(routes) == [4, 6, 3, 2, 5, 0, 1].map(at => routes[at])
}

// Returns the Whens, in the order of the file, after the route with the When at `from` has moved.
fn whens_after(whens: [Str], from: Size, offset: Offset) -> List<Text> {
  var saved = Roster { routes: whens.map(days => pavers("e", days)) }
  route = saved.routes[from]
  _ = saved.move_dates(route, whens[..from].count(days => days == whens[from]), offset)
  saved.routes.map(it => it.days().typed())
}

test "a move takes the crew's later routes with it, and each keeps its place in the file" {
  masons = pavers("e", "2027-03-22..", crew: "Masons")
  var saved = Roster {
    routes: [
      pavers("s", "2027-03-15..", has_cart: true, crew: "PAVERS"),
      masons,
      pavers("e", "2027-03-08"),
      pavers("ee", "2027-03-01"),
    ],
  }

  moved = saved.move_dates(pavers("e", "2027-03-08"), 0, :later)
  expect moved.route == pavers("e", "2027-03-15") and moved.group.size == 2
  expect saved.routes == [
    pavers("s", "2027-03-22..", has_cart: true, crew: "PAVERS"),
    masons,
    pavers("e", "2027-03-15"),
    pavers("ee", "2027-03-01"),
  ]
}

test "a route may move onto the days that the next one gives up, even if they have one walk" {
  early: List<Text> = ["2027-03-01", "2027-03-08"]
  late: List<Text> = ["2027-03-08", "2027-03-15"]
  expect whens_after(early, 0, :later) == late and whens_after(late, 0, :earlier) == early
}

test "of routes with the same first date, those that were saved later move too" {
  expect whens_after(["2027-03-01.. Wed", "2027-03-01.. Mon", "2027-03-01.. Tue"], 1, :later)
    == ["2027-03-01.. Wed", "2027-03-08.. Mon", "2027-03-08.. Tue"]
  expect whens_after(["..2027-03-31 Wed", "..2027-03-15 Mon", "Sun", "..2027-03-02 Tue"], 1, :later)
    == ["..2027-03-31 Wed", "..2027-03-22 Mon", "Sun", "..2027-03-09 Tue"]
}

test "a move is refused whole if any of its routes would share a day, even outside the schedule" {
  (whens, from, offset): (List<Str>, Size, Offset) = each(
    (["2027-03-01", "2027-03-08", "2027-03-22"], 1, :earlier),
    (["2030-01-01", "2030-01-08"], 1, :earlier),

    // It's the last of these that runs into the one that stays.
    (["..2027-03-15 Mon", "2027-03-09", "2027-03-22"], 1, :earlier),

    // The second gains its first Monday, which the first has too.
    (["..2027-03-01 Mon", "..0000-01-02"], 0, :later),
  )
  before = Roster { routes: whens.map(days => pavers("e", days)) }
  var saved = copy before
  expect saved.move_dates(before.routes[from], 0, offset) fails MoveRefusal.clash(_, _)
  expect saved == before
}

test "a move is refused whole if its last route would leave the calendar" {
  before = Roster { routes: [pavers("e", "2027-03-01"), pavers("e", "2027-03-08..9999-12-31")] }
  var saved = copy before
  expect saved.move_dates(before.routes[0], 0, :later) fails MoveRefusal.off_calendar
  expect saved == before
}

test "in a hand-edited file, a move can part routes that overlap, but can't take both along" {
  twins = ["2027-03-01", "2027-03-01"]
  expect whens_after(twins, 1, :later) == ["2027-03-01", "2027-03-08"]
  expect whens_after(twins, 0, :later) fails MoveRefusal.clash(_, _)
  expect whens_after(["2027-03-01", "2027-03-01", "2027-03-02"], 2, :later)
    == ["2027-03-01", "2027-03-01", "2027-03-09"]
}
