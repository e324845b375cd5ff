// A crew's daily route, from the gate to its work.
import json { Json }
import unicode
import ./grid { Spot }
import ./job { Day }
import ./job_ids { add_new }
import ./mistake
import ./rules
import ./site { JobId, Site }
import ./when { Days, When }

pub type CrewName = Text where mistake.is_name(it), "has to be a name, on one line"

pub data Route {
  crew: CrewName,
  has_cart: Bool,
  path: List<Spot>,
  // What the path's floor numbers meant when it was walked. Older files don't say.
  floor_names: List<Text> = [],
  when: When? = none,  // With none, it's worked every day.
} where not path.is_empty(), "a route can't be empty"

pub Route is Json

// This is the same for all of a crew's routes, however its name was typed.
pub fn Route.crew_key(self) -> Text { unicode.name_key(@crew) }

pub fn Route.is_for(self, crew: Str) -> Bool { @crew_key() == unicode.name_key(crew) }

pub fn Route.days(self) -> Days {
  claim every day: Int { when.includes(result, day) == is_worked(self, day) }

  @when else Days {}
}

// It's one of the route's working days, in the schedule or not.
pub spec fn is_worked(route: Route, day: Int) -> Bool {
  when.earliest <= day <= when.latest and if route.when is some(days) { when.includes(days, day) }
}

pub fn Route.work(self) -> Spot { @path[@path.size - 1] }

// How well a route fits the site. It's whole when it's saved, but the site's files may have been
// edited since. It's placed if its last square is still the crew's work.
pub table Fit    | is_placed: Bool {
  whole          | true   // Only dates can stop the crew.
  way_lost       | true   // A wall has been drawn across it, or its hoist moved.
  end_lost       | false  // Its work can't be stood on, or the gate has moved.
  floors_changed | false  // A floor that it touches has been moved or renamed.
}

pub spec fn has_fit(site: Site, route: Route, fit: Fit) -> Bool {
  is_on_same_floors = rules.is_on_same_floors(site.plan, route.floor_names, route.path)
  could_be_way = rules.could_be_way(site.plan, site.jobs, route.has_cart, route.path)
  (fit is :whole) == (could_be_way and is_on_same_floors)
    and fit.is_placed == rules.can_place_work(site.plan, route.floor_names, route.path)
    and (fit is :floors_changed) == not is_on_same_floors
}

pub fn Route.fit(self, site: Site) -> Fit {
  claim has_fit(site, self, result)

  if not @is_on_same_floors(site) { return :floors_changed }
  if @path[0] != site.plan.gate or not site.plan.is_ground(@work()) { return :end_lost }
  is_unbroken = every i in 1..@path.size { site.could_step(@has_cart, @path[i - 1], @path[i]) }
  if is_unbroken { :whole } else { :way_lost }
}

// Says whether no floor that the route touches has been moved or renamed, as far as can be told.
fn Route.is_on_same_floors(self, site: Site) -> Bool {
  claim result == rules.is_on_same_floors(site.plan, @floor_names, @path)

  @floor_names.is_empty() or @path.all(spot => site.plan.is_named_as_in(@floor_names, spot.floor))
}

// Returns the jobs that break the route on that day, in the order that the crew would meet them.
pub fn Route.causes(self, site: Site, day: Day) -> List<JobId> {
  proved require rules.could_be_way(site.plan, site.jobs, @has_cart, @path)
  claim rules.are_causes(site.jobs, day, @has_cart, @path, result)
  claim result.is_empty() == rules.is_way(site.plan, site.jobs, day, @has_cart, @path)

  var causes = List<JobId>()
  for at, there in @path {
    invariant every id in causes {
      id < site.jobs.size and rules.breaks(site.jobs, site.jobs[id], day, @has_cart, @path)
    }

    invariant every i in 0..at {
      every id, job in site.jobs {
        if rules.obstructs(site.jobs, job, day, @has_cart, @path[max(i - 1, 0)], @path[i]) {
          causes.has(id)
        }
      }
    }

    add_new(edit causes, site.obstacles(day, @has_cart, @path[max(at - 1, 0)], there))
  }

  causes
}

// Returns the first square of the route that the crew can't get to on that day.
pub fn Route.first_break(self, site: Site, day: Day) -> Spot? {
  for at, there in @path {
    if not site.obstacles(day, @has_cart, @path[max(at - 1, 0)], there).is_empty() { return there }
  }

  none
}
