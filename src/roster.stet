// The saved routes, no two of which have one crew on one day.
import json { Json }
import unicode
import ./route { Route, is_worked }
import ./when { When }

pub data Roster { routes: List<Route> = [] }

pub Roster is Json { is_saved = true }

// The crew already has these routes on some of those days.
pub data DaysTaken { routes: List<Route> }

pub spec fn share_crew(one: Route, other: Route) -> Bool {
  unicode.name_key(one.crew) == unicode.name_key(other.crew)
}

// They give one crew two routes on some date, in the schedule or not.
pub spec fn overlap(one: Route, other: Route) -> Bool {
  share_crew(one, other) and any day: Int { is_worked(one, day) and is_worked(other, day) }
}

pub fn overlaps(one: Route, other: Route) -> Bool {
  claim result == overlap(one, other)

  one.is_for(other.crew) and not one.days().shared_with(other.days()).is_empty()
}

// This isn't a claim on Roster, so that a file in which someone has put routes that overlap can
// still be opened, and put right.
pub spec fn has_no_overlap(routes: [Route]) -> Bool {
  every later in 0..routes.size {
    every earlier in 0..later { not overlap(routes[earlier], routes[later]) }
  }
}

// The routes that overlap this one are only replaced if the user agreed to lose them all. Another
// copy of the program may have saved more since she was asked.
pub fn Roster.put(edit self, take route: Route, replacing: [Route]) {
  claim if succeeds { @routes.has(route) } else { self == old self }
  claim every kept in old @routes {
    @routes.has(kept) or (replacing.has(kept) and overlap(kept, route))
  }

  claim @routes.size >= (old @routes).size - replacing.size
  claim every saved in @routes { saved == route or (old @routes).has(saved) }
  claim if succeeds {
    every saved in @routes { saved == route or not overlap(saved, route) }
  }

  claim if has_no_overlap(old @routes) { has_no_overlap(@routes) }

  // It only refuses for the sake of other routes that overlap this one, and it names them all.
  claim if fails DaysTaken(taken) {
    (every rival in taken.routes {
      @routes.has(rival) and rival != route and overlap(rival, route)
    })
      and (every saved in @routes {
        if saved != route and overlap(saved, route) { taken.routes.has(saved) }
      })
      and (taken.routes.size > replacing.size
        or any rival in taken.routes { not replacing.has(rival) })
  }

  rivals = @routes.filter(saved => is_rival(saved, route))
  if rivals.size > replacing.size or rivals.any(rival => not replacing.has(rival)) {
    fail DaysTaken { routes: rivals }
  }

  at = @routes.find_where(saved => is_rival(saved, route)) else @routes.size
  @routes.retain(saved => not is_rival(saved, route))
  prove if has_no_overlap(old @routes) { has_no_overlap(@routes) }
  prove every saved in @routes {
    saved == route or not (overlap(saved, route) or overlap(route, saved))
  }

  if not @routes.has(route) { @routes.insert(at, route) }
}

// Saving a route again, just as it is, loses nothing.
fn is_rival(saved: Route, route: Route) -> Bool { saved != route and overlaps(saved, route) }

// Changes a route's When and nothing else. If another copy of the program has changed or deleted
// that route, this does nothing.
pub fn Roster.set_when(edit self, route: Route, days: When?) {
  spec edited = Route { ..route, when: days }
  claim if succeeds and (old @routes).has(route) {
    any at in 0..@routes.size {
      old @routes[at] == route
        and @routes[at] == edited
        and @routes.size == (old @routes).size
        and every other, saved in @routes {
          other == at or (saved == old @routes[other] and not overlap(saved, edited))
        }
    }
  } else {
    self == old self
  }

  claim if has_no_overlap(old @routes) { has_no_overlap(@routes) }

  // It only refuses for the sake of another route that would overlap it, which it names.
  claim if fails DaysTaken(taken) {
    not taken.routes.is_empty()
      and (every rival in taken.routes { @routes.has(rival) and overlap(rival, edited) })
      and if has_no_overlap(@routes) { not taken.routes.has(route) }
  }

  at = @routes.find(route) else return
  changed = Route { ..route, when: days }
  rivals = (@routes[..at] + @routes[at + 1..]).filter(saved => overlaps(saved, changed))
  if not rivals.is_empty() { fail DaysTaken { routes: rivals } }
  @routes[at] = changed
}

// If the file has been edited to have this route twice, one of the two stays.
pub fn Roster.remove(edit self, route: Route) {
  claim @routes.size == (old @routes).size - (if (old @routes).has(route) { 1 } else { 0 })
  claim if has_no_overlap(old @routes) { not @routes.has(route) }
  claim every kept in old @routes { @routes.has(kept) or kept == route }
  claim every saved in @routes { (old @routes).has(saved) }
  claim if has_no_overlap(old @routes) { has_no_overlap(@routes) }

  if @routes.find(route) is some(at) { _ = @routes.remove(at) }
}

// Returns the routes as they're shown. Crews are in the order of the file, and a crew's routes go
// by their first dates.
pub fn in_order(routes: [Route]) -> List<Route> {
  claim is_permutation(result, routes)

  var places = Map<Text, Int>()
  for at, route in routes { _ = places.get_or_insert(route.crew_key(), at) }
  routes.sorted_by(route => (places[route.crew_key()], rank(route)))
}

// A crew's routes are shown in order of this, and ties in the order of the file.
pub fn rank(route: Route) -> (Bool, Int) { (route.days().first is not none, route.days().start()) }
