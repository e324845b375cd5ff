// Moves the dates of some of a crew's routes by a week, all at once or not at all.
import unicode
import ./roster { Roster, has_no_overlap, overlap, overlaps, rank, share_crew }
import ./route { Route }
import ./when { Offset }

// One press of < or >.
pub data Move {
  route: Route,
  // A hand-edited file may have the very same route more than once. This many come before this one.
  twins_before: Size,
  offset: Offset,
  previous: LastMove?,
}

// What a move did. These routes have their new dates.
pub data Moved {
  route: Route,        // The one that was asked to move.
  group: List<Route>,  // All that moved. They overlap no route, so none has a twin.
}

// What's remembered of a move, so that the next one can take the same routes.
pub data LastMove {
  crew: Text,
  group: List<Route>,
  crew_routes: List<Route>,  // All of that crew's, as the move left them in the file.
}

// `routes` are those that the file holds after the move.
pub fn LastMove.new(moved: Moved, routes: [Route]) -> LastMove {
  claim remembers(result, moved, routes)

  crew = moved.route.crew
  LastMove { crew, group: moved.group, crew_routes: routes_of_crew(routes, crew) }
}

// It has the routes that moved, and all of their crew's.
pub spec fn remembers(last_move: LastMove, moved: Moved, routes: [Route]) -> Bool {
  last_move.crew == moved.route.crew
    and last_move.group == moved.group
    and has_crew_routes(last_move, routes)
}

// Says whether the crew's routes are still as this move left them.
pub fn LastMove.is_current(self, routes: [Route]) -> Bool {
  claim result == has_crew_routes(self, routes)

  routes_of_crew(routes, @crew) == @crew_routes
}

spec fn has_crew_routes(last_move: LastMove, routes: [Route]) -> Bool {
  last_move.crew_routes == routes.filter(saved => belongs_to(saved, last_move.crew))
}

spec fn belongs_to(route: Route, crew: Str) -> Bool {
  unicode.name_key(route.crew) == unicode.name_key(crew)
}

fn routes_of_crew(routes: [Route], crew: Str) -> List<Route> {
  claim result == routes.filter(saved => belongs_to(saved, crew))

  routes.filter(saved => saved.is_for(crew))
}

pub type MoveRefusal =
  | lost(List<Route>)  // Another copy has changed or deleted the route, and left these.
  | off_calendar
  | clash(Route, Route)  // These two would overlap.

// Moves a route's dates, and those of its crew's routes that are shown after it. But if it was
// in the previous move, and the crew's routes haven't changed since, just those move again.
pub fn Move.apply(self, edit saved: Roster) -> Moved {
  claim if succeeds {
    any from in 0..saved.routes.size {
      old saved.routes[from] == @route
        and is_move(old saved.routes, saved.routes, from, @offset, @previous)
        and lists_moved_routes(result, old saved.routes, saved.routes, from, @previous)
    }
  } else {
    saved == old saved
  }

  claim if has_no_overlap(old saved.routes) { has_no_overlap(saved.routes) }
  claim if fails MoveRefusal.lost(left) { left == saved.routes }
  claim if fails MoveRefusal.clash(one, other) { overlap(one, other) }

  positions: List<Size> = List.filled_by(saved.routes.size, at => at)
  from = positions.filter(at => saved.routes[at] == @route).get(@twins_before)
    else fail MoveRefusal.lost(saved.routes)
  moving = find_moving(saved.routes, from, @previous)

  // They all move before any is checked, since one may be taking the days that the next gives up.
  var moved = saved.routes
  for done, at in moving {
    invariant every i, route in saved.routes {
      if moving[..done].has(i) { is_moved(route, moved[i], @offset) } else { moved[i] == route }
    }

    days = saved.routes[at].days().moved(@offset) else fail MoveRefusal.off_calendar
    moved[at].when = days
  }

  for done, at in moving {
    invariant every i in moving[..done] {
      every other, rival in moved { other == i or not overlap(moved[i], rival) }
    }

    for other, rival in moved {
      invariant every i in 0..other { i == at or not overlap(moved[at], moved[i]) }

      if other != at and overlaps(moved[at], rival) { fail MoveRefusal.clash(moved[at], rival) }
    }
  }

  prove is_move(saved.routes, moved, from, @offset, @previous)
  outcome = Moved { route: moved[from], group: moving.map(at => moved[at]) }

  prove every route in moved { overlap(route, route) } by { overlaps_itself(route) }
  prove every at, route in moved {
    if moving.has(at) { outcome.group.has(route) }
  }

  prove every at, route in moved {
    if outcome.group.has(route) { moving.has(at) }
  }

  prove lists_moved_routes(outcome, saved.routes, moved, from, @previous)
  saved.routes = moved
  outcome
}

proof fn overlaps_itself(route: Route) { claim overlap(route, route) }

// `moved` has the route at `from`, and just the routes that went with it.
pub spec fn lists_moved_routes(
  moved: Moved,
  was: [Route],
  now: [Route],
  from: Int,
  previous: LastMove?,
) -> Bool {
  moved.route == now[from]
    and every at, saved in now { moved.group.has(saved) == goes_with(was, from, previous, at) }
}

// A move that's given the one before it, and goes the other way, leaves every route as it was.
pub proof fn move_is_undone(
  first: [Route],
  second: [Route],
  third: [Route],
  from: Size,
  back_from: Size,
  there: Offset,
  back: Offset,
  previous: LastMove?,
  moved: Moved,
  last_move: LastMove,
) {
  require from < first.size and first[from].days().has_date() and there != back
  require is_move(first, second, from, there, previous)
  require lists_moved_routes(moved, first, second, from, previous)
    and remembers(last_move, moved, second)
  require back_from < second.size and second[back_from] == moved.route
  require is_move(second, third, back_from, back, last_move)
  claim third == first
}

// Just the route at `from` and those that go with it have moved, and they overlap no route.
pub spec fn is_move(
  was: [Route],
  now: [Route],
  from: Int,
  offset: Offset,
  previous: LastMove?,
) -> Bool {
  now.size == was.size and every at, saved in was {
    if goes_with(was, from, previous, at) {
      is_moved(saved, now[at], offset)
        and every other, rival in now { other == at or not overlap(now[at], rival) }
    } else {
      now[at] == saved
    }
  }
}

spec fn is_moved(was: Route, now: Route, offset: Offset) -> Bool {
  now == Route { ..was, when: now.when }
    and was.when is some(had)
    and now.when is some(days)
    and when.is_moved(had, days, offset)
}

// It's the same crew's, and it has a date. If the previous move still counts, it was in that.
// Otherwise it doesn't come before the route at `from`.
spec fn goes_with(routes: [Route], from: Int, previous: LastMove?, at: Int) -> Bool {
  share_crew(routes[at], routes[from])
    and routes[at].when is some(days)
    and (days.first is not none or days.last is not none)
    and if previous is some(last_move)
        and last_move.group.has(routes[from])
        and has_crew_routes(last_move, routes) {
          last_move.group.has(routes[at])
        } else {
          is_no_earlier(routes, from, at)
        }
}

// A route with no first date comes before any that has one, and ties go by the file.
spec fn is_no_earlier(routes: [Route], from: Int, at: Int) -> Bool {
  match (routes[from].days().first, routes[at].days().first) {
    (some(start), some(date)) => start.day_number() < date.day_number()
      or (start.day_number() == date.day_number() and from <= at)
    (some(_), none) => false
    (none, some(_)) => true
    (none, none) => from <= at
  }
}

// Returns the positions of the route at `from` and of those that go with it.
fn find_moving(routes: [Route], from: Size, previous: LastMove?) -> List<Size> {
  claim every at in result { at < routes.size }
  claim every at in 0..routes.size { result.has(at) == goes_with(routes, from, previous, at) }
  claim every later in 0..result.size {
    every earlier in 0..later { result[earlier] < result[later] }
  }

  positions: List<Size> = List.filled_by(routes.size, at => at)
  dated =
    positions.filter(at => routes[at].is_for(routes[from].crew) and routes[at].days().has_date())
  if previous is some(last_move)
      and last_move.group.has(routes[from])
      and last_move.is_current(routes) {
    dated.filter(at => last_move.group.has(routes[at]))
  } else {
    dated.filter(at => (rank(routes[at]), at) >= (rank(routes[from]), from))
  }
}
