import ./samples { pavers }

// A move that has no other before it.
pub fn first_move(route: Route, offset: Offset, twins_before: Size = 0) -> Move {
  Move { route, twins_before, offset, previous: none }
}

// Returns the Whens, in the order of the file, after the route with the When at `from` has moved.
fn whens_after(whens: [Str], from: Size, offset: Offset) -> List<Text> {
  var saved = Roster { routes: whens.map(days => pavers("e", days)) }
  twins_before = whens[..from].count(days => days == whens[from])
  _ = first_move(saved.routes[from], offset, twins_before).apply(edit saved)
  saved.routes.map(it => it.days().typed())
}

test "a move takes the crew's later routes with it, and each keeps its place in the file" {
  masons = pavers("e", "2027-03-22..", crew: "Masons")
  var saved = Roster {
    routes: [
      pavers("s", "2027-03-15..", has_cart: true, crew: "PAVERS"),
      masons,
      pavers("e", "2027-03-08"),
      pavers("ee", "2027-03-01"),
    ],
  }

  moved = first_move(pavers("e", "2027-03-08"), :later).apply(edit saved)
  expect moved.route == pavers("e", "2027-03-15") and moved.group.size == 2
  expect saved.routes == [
    pavers("s", "2027-03-22..", has_cart: true, crew: "PAVERS"),
    masons,
    pavers("e", "2027-03-15"),
    pavers("ee", "2027-03-01"),
  ]
}

test "a route may move onto the days that the next one gives up, even if they have one walk" {
  early: List<Text> = ["2027-03-01", "2027-03-08"]
  late: List<Text> = ["2027-03-08", "2027-03-15"]
  expect whens_after(early, 0, :later) == late and whens_after(late, 0, :earlier) == early
}

test "of routes with the same first date, those that were saved later move too" {
  expect whens_after(["2027-03-01.. Wed", "2027-03-01.. Mon", "2027-03-01.. Tue"], 1, :later)
    == ["2027-03-01.. Wed", "2027-03-08.. Mon", "2027-03-08.. Tue"]
  expect whens_after(["..2027-03-31 Wed", "..2027-03-15 Mon", "Sun", "..2027-03-02 Tue"], 1, :later)
    == ["..2027-03-31 Wed", "..2027-03-22 Mon", "Sun", "..2027-03-09 Tue"]
}

test "a move is refused whole if any of its routes would share a day, even outside the schedule" {
  (whens, from, offset): (List<Str>, Size, Offset) = each(
    (["2027-03-01", "2027-03-08", "2027-03-22"], 1, :earlier),
    (["2030-01-01", "2030-01-08"], 1, :earlier),

    // It's the last of these that runs into the one that stays.
    (["..2027-03-15 Mon", "2027-03-09", "2027-03-22"], 1, :earlier),

    // The second gains its first Monday, which the first has too.
    (["..2027-03-01 Mon", "..0000-01-02"], 0, :later),
  )
  before = Roster { routes: whens.map(days => pavers("e", days)) }
  var saved = copy before
  expect first_move(before.routes[from], offset).apply(edit saved) fails MoveRefusal.clash(_, _)
  expect saved == before
}

test "a move is refused whole if its last route would leave the calendar" {
  before = Roster { routes: [pavers("e", "2027-03-01"), pavers("e", "2027-03-08..9999-12-31")] }
  var saved = copy before
  expect first_move(before.routes[0], :later).apply(edit saved) fails MoveRefusal.off_calendar
  expect saved == before
}

test "in a hand-edited file, a move can part routes that overlap, but can't take both along" {
  twins = ["2027-03-01", "2027-03-01"]
  expect whens_after(twins, 1, :later) == ["2027-03-01", "2027-03-08"]
  expect whens_after(twins, 0, :later) fails MoveRefusal.clash(_, _)
  expect whens_after(["2027-03-01", "2027-03-01", "2027-03-02"], 2, :later)
    == ["2027-03-01", "2027-03-01", "2027-03-09"]
}
