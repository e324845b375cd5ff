// The saved routes, one for each crew.
import json { Json }
import ./route { Route }

pub data Roster { routes: List<Route> = [] }

pub Roster is Json { is_saved = true }

// The crew already has this route.
pub data CrewHasRoute { route: Route }

// A crew's route is only replaced if it's the one that the user agreed to lose. Another copy of the
// program may have saved a different one since she was asked.
pub fn Roster.put(edit self, take route: Route, replacing: Route?) {
  claim if succeeds { @routes.has(route) } else { self == old self }
  claim every kept in old @routes { @routes.has(kept) or replacing == kept }

  at = @routes.find_where(saved => saved.is_for(route.crew)) else return @routes.push(route)
  if replacing != @routes[at] and route != @routes[at] {
    fail CrewHasRoute { route: copy @routes[at] }
  }

  @routes[at] = route
}

pub fn Roster.remove(edit self, route: Route) {
  claim not @routes.has(route)
  claim every kept in old @routes { @routes.has(kept) or kept == route }

  @routes.retain(saved => saved != route)
}
