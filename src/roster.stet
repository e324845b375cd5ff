// The saved routes, no two of which have one crew on one day.
import json { Json }
import unicode
import ./route { Route, is_worked }
import ./when { Offset, When }

pub data Roster { routes: List<Route> = [] }

pub Roster is Json { is_saved = true }

// The crew already has these routes on some of those days.
pub data DaysTaken { routes: List<Route> }

pub spec fn share_crew(one: Route, other: Route) -> Bool {
  unicode.name_key(one.crew) == unicode.name_key(other.crew)
}

// They give one crew two routes on some date, in the schedule or not.
pub spec fn overlap(one: Route, other: Route) -> Bool {
  share_crew(one, other) and any day: Int { is_worked(one, day) and is_worked(other, day) }
}

fn overlaps(one: Route, other: Route) -> Bool {
  claim result == overlap(one, other)

  one.is_for(other.crew) and not one.days().shared_with(other.days()).is_empty()
}

// This isn't a claim on Roster, so that a file in which someone has put routes that overlap can
// still be opened, and put right.
pub spec fn has_no_overlap(routes: [Route]) -> Bool {
  every later in 0..routes.size {
    every earlier in 0..later { not overlap(routes[earlier], routes[later]) }
  }
}

// The routes that overlap this one are only replaced if the user agreed to lose them all. Another
// copy of the program may have saved more since she was asked.
pub fn Roster.put(edit self, take route: Route, replacing: [Route]) {
  claim if succeeds { @routes.has(route) } else { self == old self }
  claim every kept in old @routes {
    @routes.has(kept) or (replacing.has(kept) and overlap(kept, route))
  }

  claim @routes.size >= (old @routes).size - replacing.size
  claim every saved in @routes { saved == route or (old @routes).has(saved) }
  claim if succeeds {
    every saved in @routes { saved == route or not overlap(saved, route) }
  }

  claim if has_no_overlap(old @routes) { has_no_overlap(@routes) }

  // It only refuses for the sake of other routes that overlap this one, and it names them all.
  claim if fails DaysTaken(taken) {
    (every rival in taken.routes {
      @routes.has(rival) and rival != route and overlap(rival, route)
    })
      and (every saved in @routes {
        if saved != route and overlap(saved, route) { taken.routes.has(saved) }
      })
      and (taken.routes.size > replacing.size
        or any rival in taken.routes { not replacing.has(rival) })
  }

  rivals = @routes.filter(saved => is_rival(saved, route))
  if rivals.size > replacing.size or rivals.any(rival => not replacing.has(rival)) {
    fail DaysTaken { routes: rivals }
  }

  at = @routes.find_where(saved => is_rival(saved, route)) else @routes.size
  @routes.retain(saved => not is_rival(saved, route))
  prove if has_no_overlap(old @routes) { has_no_overlap(@routes) }
  prove every saved in @routes {
    saved == route or not (overlap(saved, route) or overlap(route, saved))
  }

  if not @routes.has(route) { @routes.insert(at, route) }
}

// Saving a route again, just as it is, loses nothing.
fn is_rival(saved: Route, route: Route) -> Bool { saved != route and overlaps(saved, route) }

// Changes a route's When and nothing else. If another copy of the program has changed or deleted
// that route, this does nothing.
pub fn Roster.set_when(edit self, route: Route, days: When?) {
  spec edited = Route { ..route, when: days }
  claim if succeeds and (old @routes).has(route) {
    any at in 0..@routes.size {
      old @routes[at] == route
        and @routes[at] == edited
        and @routes.size == (old @routes).size
        and every other, saved in @routes {
          other == at or (saved == old @routes[other] and not overlap(saved, edited))
        }
    }
  } else {
    self == old self
  }

  claim if has_no_overlap(old @routes) { has_no_overlap(@routes) }

  // It only refuses for the sake of another route that would overlap it, which it names.
  claim if fails DaysTaken(taken) {
    not taken.routes.is_empty()
      and (every rival in taken.routes { @routes.has(rival) and overlap(rival, edited) })
      and if has_no_overlap(@routes) { not taken.routes.has(route) }
  }

  at = @routes.find(route) else return
  changed = Route { ..route, when: days }
  rivals = (@routes[..at] + @routes[at + 1..]).filter(saved => overlaps(saved, changed))
  if not rivals.is_empty() { fail DaysTaken { routes: rivals } }
  @routes[at] = changed
}

// What a move left, so that the next one can take the same routes.
pub data Moved {
  route: Route,              // The one that was asked to move.
  group: List<Route>,        // All that moved. They overlap no route, so none has a twin.
  crew_routes: List<Route>,  // All of that crew's, in the order of the file.
}

// Says whether the crew's routes are still as this move left them.
pub fn Moved.is_current(self, routes: [Route]) -> Bool {
  claim result == has_crew_routes(self, routes)

  routes_of_crew(routes, @route) == @crew_routes
}

spec fn has_crew_routes(moved: Moved, routes: [Route]) -> Bool {
  moved.crew_routes == routes.filter(saved => share_crew(saved, moved.route))
}

fn routes_of_crew(routes: [Route], route: Route) -> List<Route> {
  claim result == routes.filter(saved => share_crew(saved, route))

  routes.filter(saved => saved.is_for(route.crew))
}

pub type MoveRefusal =
  | lost(List<Route>)  // Another copy has changed or deleted the route, and left these.
  | off_calendar
  | clash(Route, Route)  // These two would overlap.

// Moves a route's dates, and those of its crew's routes that are shown after it. But if it was
// in the `previous` move, and the crew's routes haven't changed since, just those move again.
//
// A hand-edited file may have the very same route more than once, and `twins_before` of those come
// before this one.
pub fn Roster.move_dates(
  edit self,
  route: Route,
  twins_before: Size,
  offset: Offset,
  previous: Moved? = none,
) -> Moved {
  claim if succeeds {
    any from in 0..@routes.size {
      old @routes[from] == route
        and is_move(old @routes, @routes, from, offset, previous)
        and describes(result, old @routes, @routes, from, previous)
    }
  } else {
    self == old self
  }

  claim if has_no_overlap(old @routes) { has_no_overlap(@routes) }
  claim if fails MoveRefusal.lost(left) { left == @routes }
  claim if fails MoveRefusal.clash(one, other) { overlap(one, other) }

  positions: List<Size> = List.filled_by(@routes.size, at => at)
  from = positions.filter(at => @routes[at] == route).get(twins_before)
    else fail MoveRefusal.lost(@routes)
  moving = find_moving(@routes, from, previous)

  // They all move before any is checked, since one may be taking the days that the next gives up.
  var moved = @routes
  for done, at in moving {
    invariant every i, saved in @routes {
      if moving[..done].has(i) { is_moved(saved, moved[i], offset) } else { moved[i] == saved }
    }

    days = @routes[at].days().moved(offset) else fail MoveRefusal.off_calendar
    moved[at].when = days
  }

  for done, at in moving {
    invariant every i in moving[..done] {
      every other, rival in moved { other == i or not overlap(moved[i], rival) }
    }

    for other, rival in moved {
      invariant every i in 0..other { i == at or not overlap(moved[at], moved[i]) }

      if other != at and overlaps(moved[at], rival) { fail MoveRefusal.clash(moved[at], rival) }
    }
  }

  prove is_move(@routes, moved, from, offset, previous)
  outcome = Moved {
    route: moved[from],
    group: moving.map(at => moved[at]),
    crew_routes: routes_of_crew(moved, moved[from]),
  }

  prove every saved in moved { overlap(saved, saved) } by { overlaps_itself(saved) }
  prove every at, saved in moved {
    if moving.has(at) { outcome.group.has(saved) }
  }

  prove every at, saved in moved {
    if outcome.group.has(saved) { moving.has(at) }
  }

  prove describes(outcome, @routes, moved, from, previous)
  @routes = moved
  outcome
}

proof fn overlaps_itself(route: Route) { claim overlap(route, route) }

// It has the route at `from`, just the routes that went with it, and all of the crew's.
pub spec fn describes(
  moved: Moved,
  was: [Route],
  now: [Route],
  from: Int,
  previous: Moved?,
) -> Bool {
  moved.route == now[from]
    and has_crew_routes(moved, now)
    and every at, saved in now { moved.group.has(saved) == goes_with(was, from, previous, at) }
}

// A move that's given the one before it, and goes the other way, leaves every route as it was.
pub proof fn move_is_undone(
  first: [Route],
  second: [Route],
  third: [Route],
  from: Size,
  back_from: Size,
  there: Offset,
  back: Offset,
  previous: Moved?,
  moved: Moved,
) {
  require from < first.size and first[from].days().has_date() and there != back
  require is_move(first, second, from, there, previous)
  require describes(moved, first, second, from, previous)
  require back_from < second.size and second[back_from] == moved.route
  require is_move(second, third, back_from, back, moved)
  claim third == first
}

// Just the route at `from` and those that go with it have moved, and they overlap no route.
pub spec fn is_move(
  was: [Route],
  now: [Route],
  from: Int,
  offset: Offset,
  previous: Moved?,
) -> Bool {
  now.size == was.size and every at, saved in was {
    if goes_with(was, from, previous, at) {
      is_moved(saved, now[at], offset)
        and every other, rival in now { other == at or not overlap(now[at], rival) }
    } else {
      now[at] == saved
    }
  }
}

spec fn is_moved(was: Route, now: Route, offset: Offset) -> Bool {
  now == Route { ..was, when: now.when }
    and was.when is some(had)
    and now.when is some(days)
    and when.is_moved(had, days, offset)
}

// It's the same crew's, and it has a date. If the previous move still counts, it was in that.
// Otherwise it doesn't come before the route at `from`.
spec fn goes_with(routes: [Route], from: Int, previous: Moved?, at: Int) -> Bool {
  share_crew(routes[at], routes[from])
    and routes[at].when is some(days)
    and (days.first is not none or days.last is not none)
    and if previous is some(moved)
        and moved.group.has(routes[from])
        and has_crew_routes(moved, routes) {
          moved.group.has(routes[at])
        } else {
          is_no_earlier(routes, from, at)
        }
}

// A route with no first date comes before any that has one, and ties go by the file.
spec fn is_no_earlier(routes: [Route], from: Int, at: Int) -> Bool {
  match (routes[from].days().first, routes[at].days().first) {
    (some(start), some(date)) => start.day_number() < date.day_number()
      or (start.day_number() == date.day_number() and from <= at)
    (some(_), none) => false
    (none, some(_)) => true
    (none, none) => from <= at
  }
}

// Returns the positions of the route at `from` and of those that go with it.
fn find_moving(routes: [Route], from: Size, previous: Moved?) -> List<Size> {
  claim every at in result { at < routes.size }
  claim every at in 0..routes.size { result.has(at) == goes_with(routes, from, previous, at) }
  claim every later in 0..result.size {
    every earlier in 0..later { result[earlier] < result[later] }
  }

  positions: List<Size> = List.filled_by(routes.size, at => at)
  dated =
    positions.filter(at => routes[at].is_for(routes[from].crew) and routes[at].days().has_date())
  if previous is some(moved) and moved.group.has(routes[from]) and moved.is_current(routes) {
    dated.filter(at => moved.group.has(routes[at]))
  } else {
    dated.filter(at => (rank(routes[at]), at) >= (rank(routes[from]), from))
  }
}

// If the file has been edited to have this route twice, one of the two stays.
pub fn Roster.remove(edit self, route: Route) {
  claim @routes.size == (old @routes).size - (if (old @routes).has(route) { 1 } else { 0 })
  claim if has_no_overlap(old @routes) { not @routes.has(route) }
  claim every kept in old @routes { @routes.has(kept) or kept == route }
  claim every saved in @routes { (old @routes).has(saved) }
  claim if has_no_overlap(old @routes) { has_no_overlap(@routes) }

  if @routes.find(route) is some(at) { _ = @routes.remove(at) }
}

// Returns the routes as they're shown. Crews are in the order of the file, and a crew's routes go
// by their first dates.
pub fn in_order(routes: [Route]) -> List<Route> {
  claim is_permutation(result, routes)

  var places = Map<Text, Int>()
  for at, route in routes { _ = places.get_or_insert(route.crew_key(), at) }
  routes.sorted_by(route => (places[route.crew_key()], rank(route)))
}

// A crew's routes are shown in order of this, and ties in the order of the file.
fn rank(route: Route) -> (Bool, Int) { (route.days().first is not none, route.days().start()) }
