import sim
import system { FakeDisk }
import tasks
import ./samples { pavers, route_of, yard }

with Fs, Disk, FileInfo, FileControl = FakeDisk.new()

fn route(crew: Str, letters: Str = "e") -> Route { route_of(yard(), letters, crew: crew) }

fn crews() -> List<Text> { load_routes(".").map(saved => "{saved.crew}") }

test "routes are read back as they were saved, and one can be deleted" {
  expect load_routes(".").is_empty()
  carters = route_of(yard(), "eeeu", has_cart: true, crew: "Carters \"ü\"")
  _ = save_route(".", route("Masons"), [])
  expect save_route(".", carters, []) == [route("Masons"), carters]
  expect load_routes(".") == [route("Masons"), carters]
  expect delete_route(".", route("Masons")) == [carters] and load_routes(".") == [carters]
}

test "a route that was saved without its floors' names is still read, and goes by their order" {
  io.save(
    "routes.json",
    """
      \{"routes":[\{"crew":"Masons","has_cart":false,"path":[
        \{"floor":0,"row":0,"column":0},\{"floor":0,"row":0,"column":1}]}]}
      """,
  )
  older = Route { ..route("Masons"), floor_names: [] }
  expect load_routes(".") == [older] and older.fit(yard()) is :whole
  _ = save_route(".", route("Roofers"), [])
  expect load_routes(".") == [older, route("Roofers")]
}

test "a When is saved with its route, and a route with none is written as it always was" {
  _ = save_route(".", route("Masons"), [])
  expect not io.read_text("routes.json").contains("when")

  weekdays = pavers("e", "2027-03-08.. Mon,Fri")
  _ = save_route(".", weekdays, [])
  expect load_routes(".") == [route("Masons"), weekdays]
  expect io.read_text("routes.json")
    .contains(`"when":{"first":"2027-03-08","weekdays":["monday","friday"]}`)
}

test "only the route that the user saw is replaced or deleted" {
  first = route("Masons", "e")
  second = route("MASONS", "s")
  _ = save_route(".", first, [])
  expect save_route(".", second, []) fails roster.DaysTaken { .. }
  expect save_route(".", second, [first]) == [second]
  expect save_route(".", route("Masons", "ee"), [first]) fails roster.DaysTaken { .. }
  expect delete_route(".", first) == [second]
}

test "two routes that were put in the file for one crew are kept, until one is deleted" {
  (first, second) = (route("Masons", "e"), route("masons", "s"))
  io.save("routes.json", json.encode(Roster { routes: [first, second] }))
  expect load_routes(".") == [first, second]
  expect save_route(".", route("Masons", "ee"), [first]) fails roster.DaysTaken { .. }
  expect save_route(".", route("Tilers"), []) == [first, second, route("Tilers")]
  expect delete_route(".", second) == [first, route("Tilers")]
}

test "a file that can't be read is left alone" {
  damaged = each(
    "shopping list",
    `{"routes":[],"newer":1}`,
    `{"routes":[{"crew":"Masons","has_cart":false,"path":[]}]}`,
    `{"routes":[{"crew":"\u001b","has_cart":false,"path":[{"floor":0,"row":0,"column":0}]}]}`,
    json.encode(Roster { routes: [pavers("e", "2027-03-08 Mon")] }).replace("monday", "friday"),
  )
  io.save("routes.json", damaged)
  expect load_routes(".") fails FileProblem { .. }
  expect save_route(".", route("Masons"), []) fails FileProblem { .. }
  expect io.read_text("routes.json") == damaged
}

test "a file that may not be opened isn't taken for an empty one" {
  _ = save_route(".", route("Masons"), [])
  Fs.denied = ["routes.json"]
  expect load_routes(".") fails FileProblem { .. }
  expect save_route(".", route("Roofers"), []) fails FileProblem { .. }
  Fs.denied = []
  expect crews() == ["Masons"]
}

test "routes that are saved at the same time are all kept" {
  names: List<Text> = ["A", "B", "C"]
  outcomes = simulate(() => tasks.map(names, name => {
    _ = save_route(".", route(name), []) catch _ { return false }
    true
  }))

  kept = crews()
  for at, is_saved in outcomes { expect kept.has(names[at]) or not is_saved }
}

test "on a sound disk, saves and a delete at the same time all succeed" {
  _ = save_route(".", route("Old"), [])
  names: List<Text> = ["A", "Old", "B"]
  _ = simulate(only: [], () => tasks.map(names, name => {
    if name == "Old" { delete_route(".", route(name)) } else { save_route(".", route(name), []) }
  }))

  expect crews().sorted() == ["A", "B"]
}

test "of two routes that are saved for one crew at the same time, one is kept and one refused" {
  rivals = [route("Masons", "e"), route("MASONS", "s")]
  outcomes = simulate(only: [], () => tasks.map(rivals, rival => {
    _ = save_route(".", rival, []) catch roster.DaysTaken(_) { return false }
    true
  }))

  expect outcomes[0] != outcomes[1]
  expect load_routes(".") == [rivals[if outcomes[0] { 0 } else { 1 }]]
}

test "of an edit and a save that want the same day at the same time, one is kept and one refused" {
  (mondays, fridays) = (pavers("e", "Mon"), pavers("s", "Fri"))
  edited = pavers("e", "Mon..Fri")
  _ = save_route(".", mondays, [])
  outcomes = simulate(only: [], () => tasks.map([true, false], is_edit => {
    _ = (if is_edit {
      set_when(".", mondays, edited.when)
    } else {
      save_route(".", fridays, [])
    }) catch roster.DaysTaken(_) {
      return false
    }

    true
  }))

  expect outcomes[0] != outcomes[1]
  expect load_routes(".") == if outcomes[0] { [edited] } else { [mondays, fridays] }
}

test "of a move and a save that want the same day at the same time, one is kept and one refused" {
  (first, second) = (pavers("e", "2027-03-08"), pavers("s", "2027-03-09"))
  early = pavers("ee", "..2027-03-02 Tue")
  for saved in [first, second] { _ = save_route(".", saved, []) }
  outcomes = simulate(only: [], () => tasks.map([true, false], is_move => {
    if is_move {
      _ = move_dates(".", move.first_move(first, :earlier)) catch move.MoveRefusal(_) {
        return false
      }
    } else {
      _ = save_route(".", early, []) catch roster.DaysTaken(_) { return false }
    }

    true
  }))

  expect outcomes[0] != outcomes[1]
  expect load_routes(".")
    == if outcomes[0] {
      [pavers("e", "2027-03-01"), pavers("s", "2027-03-02")]
    } else {
      [first, second, early]
    }
}

test "two copies that move the same route at the same time move it once, and keep a third's save" {
  (first, second) = (pavers("e", "2027-03-01"), pavers("s", "2027-03-08"))
  for saved in [first, second] { _ = save_route(".", saved, []) }
  outcomes = simulate(only: [], () => tasks.map([true, true, false], is_move => {
    if is_move {
      _ = move_dates(".", move.first_move(first, :later)) catch move.MoveRefusal(_) { return false }
    } else {
      _ = save_route(".", route("Masons"), [])
    }

    true
  }))

  expect outcomes[0] != outcomes[1]
  expect load_routes(".") == [pavers("e", "2027-03-08"), pavers("s", "2027-03-15"), route("Masons")]
}

test "a crash or a power cut during a move leaves all of its routes moved, or none" {
  before = [pavers("e", "2027-03-01"), route("Masons"), pavers("s", "2027-03-08")]
  after = [pavers("e", "2027-03-08"), route("Masons"), pavers("s", "2027-03-15")]
  for saved in before { _ = save_route(".", saved, []) }
  is_done = simulate(() => sim.with_crashes(() => {
    _ = move_dates(".", move.first_move(before[0], :later)) catch _ { return false }
    true
  }))

  Disk.restart(Sim.below(9))
  expect load_routes(".") == after[..] or (not is_done and load_routes(".") == before[..])
}

test "a crash or a power cut while a When is edited leaves the route with the old one or the new" {
  (before, after) = (pavers("e", "Mon"), pavers("e", "Tue"))
  _ = save_route(".", before, [])
  is_done = simulate(() => sim.with_crashes(() => {
    _ = set_when(".", before, after.when) catch _ { return false }
    true
  }))

  Disk.restart(Sim.below(9))
  expect load_routes(".") == [after] or (not is_done and load_routes(".") == [before])
}

test "a crash or a power cut while one route is replaced or deleted loses no other" {
  (masons, before) = (route("Masons"), route("Roofers", "e"))
  replacement: Route? = each(none, route("Roofers", "s"))
  _ = save_route(".", masons, [])
  _ = save_route(".", before, [])
  is_done = simulate(() => sim.with_crashes(() => {
    _ = match replacement {
      some(after) => save_route(".", after, [before])
      none => delete_route(".", before)
    } catch _ {
      return false
    }

    true
  }))

  Disk.restart(Sim.below(9))
  kept = load_routes(".")
  expect kept == (if replacement is some(after) { [masons, after] } else { [masons] })
    or (not is_done and kept == [masons, before])
}

test "a crash or a power cut during a save loses no route" {
  _ = save_route(".", route("Masons"), [])
  is_saved = simulate(() => sim.with_crashes(() => {
    _ = save_route(".", route("Roofers"), []) catch _ { return false }
    true
  }))

  Disk.restart(Sim.below(9))
  expect crews() == ["Masons", "Roofers"] or (not is_saved and crews() == ["Masons"])
}
