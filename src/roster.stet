// The saved routes, one for each crew.
import json { Json }
import unicode
import ./route { Route }

pub data Roster { routes: List<Route> = [] }

pub Roster is Json { is_saved = true }

// The crew already has this route.
pub data CrewHasRoute { route: Route }

pub spec fn share_crew(one: Route, other: Route) -> Bool {
  unicode.name_key(one.crew) == unicode.name_key(other.crew)
}

// This isn't a claim on Roster, so that a file in which someone has put two routes for a crew can
// still be opened, and one of them deleted.
pub spec fn has_one_for_each_crew(routes: [Route]) -> Bool {
  every later in 0..routes.size {
    every earlier in 0..later { not share_crew(routes[earlier], routes[later]) }
  }
}

// A crew's route is only replaced if it's the one that the user agreed to lose. Another copy of the
// program may have saved a different one since she was asked.
pub fn Roster.put(edit self, take route: Route, replacing: Route?) {
  claim if succeeds { @routes.has(route) } else { self == old self }
  claim every kept in old @routes {
    @routes.has(kept) or (replacing == kept and share_crew(kept, route))
  }

  claim every saved in @routes { saved == route or (old @routes).has(saved) }
  claim if has_one_for_each_crew(old @routes) { has_one_for_each_crew(@routes) }

  // It only refuses for the sake of another route of this crew's, which it names.
  claim if fails CrewHasRoute(taken) {
    @routes.has(taken.route)
      and share_crew(taken.route, route)
      and taken.route != route
      and replacing != taken.route
  }

  at = @routes.find_where(saved => saved.is_for(route.crew)) else return @routes.push(route)
  if replacing != @routes[at] and route != @routes[at] {
    fail CrewHasRoute { route: copy @routes[at] }
  }

  @routes[at] = route
}

// If the file has been edited to have this route twice, one of the two stays.
pub fn Roster.remove(edit self, route: Route) {
  claim @routes.size == (old @routes).size - (if (old @routes).has(route) { 1 } else { 0 })
  claim if has_one_for_each_crew(old @routes) { not @routes.has(route) }
  claim every kept in old @routes { @routes.has(kept) or kept == route }
  claim every saved in @routes { (old @routes).has(saved) }
  claim if has_one_for_each_crew(old @routes) { has_one_for_each_crew(@routes) }

  if @routes.find(route) is some(at) { _ = @routes.remove(at) }
}

// Returns the routes as they're shown. Crews are in the order of the file, and a crew's routes go
// by their first dates.
pub fn in_order(routes: [Route]) -> List<Route> {
  claim is_permutation(result, routes)

  var places = Map<Text, Int>()
  for at, route in routes { _ = places.get_or_insert(route.crew_key(), at) }
  routes.sorted_by(
    route => (places[route.crew_key()], route.days().first is not none, route.days().start())
  )
}
