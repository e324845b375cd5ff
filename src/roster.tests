import ./samples { route_of, yard }

fn route(crew: Str, moves: Str) -> Route { route_of(yard(), moves, crew: crew) }

test "a route is replaced where it stands, and saving it again asks nothing" {
  var saved = Roster { routes: [route("Masons", "e"), route("Tilers", "e")] }
  saved.put(route("Masons", "e"), none)
  saved.put(route("MASONS", "s"), route("Masons", "e"))
  expect saved.routes == [route("MASONS", "s"), route("Tilers", "e")]
}

test "agreeing to lose one crew's route replaces no other's" {
  var saved = Roster { routes: [route("Masons", "e"), route("Tilers", "e")] }
  expect saved.put(route("Tilers", "s"), route("Masons", "e")) fails CrewHasRoute { .. }
  saved.put(route("Roofers", "s"), route("Masons", "e"))
  expect saved.routes == [route("Masons", "e"), route("Tilers", "e"), route("Roofers", "s")]
}
