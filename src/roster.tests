import ./samples { pavers, route_of, yard }

fn route(crew: Str, letters: Str) -> Route { route_of(yard(), letters, crew: crew) }

test "a route is replaced where it stands, and saving it again asks nothing" {
  var saved = Roster { routes: [route("Masons", "e"), route("Tilers", "e")] }
  saved.put(route("Masons", "e"), [])
  saved.put(route("MASONS", "s"), [route("Masons", "e")])
  expect saved.routes == [route("MASONS", "s"), route("Tilers", "e")]
}

test "agreeing to lose one crew's route replaces no other's" {
  var saved = Roster { routes: [route("Masons", "e"), route("Tilers", "e")] }
  expect saved.put(route("Tilers", "s"), [route("Masons", "e")]) fails DaysTaken { .. }
  saved.put(route("Roofers", "s"), [route("Masons", "e")])
  expect saved.routes == [route("Masons", "e"), route("Tilers", "e"), route("Roofers", "s")]
}

test "a crew can have routes that share no working day, even outside the schedule" {
  (had, wanted, is_shared) = each(
    ("Mon..Fri", "Sat..Sun", false),
    ("..2027-03-12", "2027-03-13..", false),
    ("..2027-03-12", "2027-03-12..", true),
    ("..2027-03-14 Mon", "2027-03-09.. Mon", false),
    ("..2027-03-15 Mon", "2027-03-09.. Mon", true),
    ("2027-06-01..", "9999-12-31", true),
    ("..1900-01-01", "", true),
  )
  var saved = Roster { routes: [pavers("e", had)] }
  saved.put(pavers("s", wanted), []) catch DaysTaken(taken) { expect taken.routes == saved.routes }
  expect saved.routes.size == if is_shared { 1 } else { 2 }
}

test "routes are only replaced if she agreed to lose every one that's in the way" {
  [monday, tuesday, sunday] = ["Mon", "Tue", "Sun"].map(day => pavers("e", day)) else panic("three")
  weekdays = pavers("s", "Mon..Fri")
  var saved = Roster { routes: [monday, sunday, tuesday] }
  expect saved.put(weekdays, [monday, sunday]) fails DaysTaken(taken)
    and taken.routes == [monday, tuesday]
  saved.put(weekdays, [monday, tuesday, sunday])
  expect saved.routes == [weekdays, sunday]
}

test "a crew's routes come together by first date, where none is earliest and ties stay as saved" {
  routes = [
    pavers("e", "2027-03-02.. Tue"),
    route("Masons", "e"),
    pavers("e", "2027-03-01.. Fri", crew: "pavers"),
    pavers("e", "0000-01-01"),
    pavers("e", "Sun"),
    pavers("e", "2027-03-01.. Mon"),
    pavers("e", "..2027-03-12 Wed"),
  ]
  expect in_order(routes) == [4, 6, 3, 2, 5, 0, 1].map(at => routes[at])
}
