import ./samples { pavers, route_of, yard }

fn route(crew: Str, moves: Str) -> Route { route_of(yard(), moves, crew: crew) }

test "a route is replaced where it stands, and saving it again asks nothing" {
  var saved = Roster { routes: [route("Masons", "e"), route("Tilers", "e")] }
  saved.put(route("Masons", "e"), none)
  saved.put(route("MASONS", "s"), route("Masons", "e"))
  expect saved.routes == [route("MASONS", "s"), route("Tilers", "e")]
}

test "agreeing to lose one crew's route replaces no other's" {
  var saved = Roster { routes: [route("Masons", "e"), route("Tilers", "e")] }
  expect saved.put(route("Tilers", "s"), route("Masons", "e")) fails CrewHasRoute { .. }
  saved.put(route("Roofers", "s"), route("Masons", "e"))
  expect saved.routes == [route("Masons", "e"), route("Tilers", "e"), route("Roofers", "s")]
}

test "a crew's routes come together by first date, where none is earliest and ties stay as saved" {
  routes = [
    pavers("e", "2027-03-02.. Tue"),
    route("Masons", "e"),
    pavers("e", "2027-03-01.. Fri", crew: "pavers"),
    pavers("e", "0000-01-01"),
    pavers("e", "Sun"),
    pavers("e", "2027-03-01.. Mon"),
    pavers("e", "..2027-03-12 Wed"),
  ]
  expect in_order(routes) == [4, 6, 3, 2, 5, 0, 1].map(at => routes[at])
}
