// What happens to each route over the whole schedule.
import parallel
import ./barriers
import ./detour { Detour }
import ./job { Day }
import ./reach { Reach }
import ./route { Fit, Route, has_fit, is_worked }
import ./rules
import ./site { JobId, Site, Stretch, end_of }

// A run of working days on which the same jobs break a route, and the same detour is the shortest,
// by the same stairs and hoists. It says nothing of any days off between them.
pub data Blockage { first: Day, last: Day, trouble: Trouble } where first <= last

pub data Trouble {
  causes: List<JobId>,         // This is empty just if the route no longer fits the site.
  detour: Detour?,             // This is none if the crew is cut off.
  barriers: List<JobId> = [],  // If it's cut off, the jobs that shut every way to the work.
}

fn Trouble.is_like(self, other: Trouble) -> Bool {
  claim result == are_same(self, other)

  @detour == other.detour
    and Set.of(@causes) == Set.of(other.causes)
    and Set.of(@barriers) == Set.of(other.barriers)
}

// A route that doesn't fit the site is in a blockage on every working day, as long as its work can
// be placed. If that can't be, it has none.
pub data Outlook { route: Route, fit: Fit, blockages: List<Blockage> = [] }

pub fn Outlook.blockage_on(self, day: Day) -> read Blockage? {
  claim if not is_worked(@route, day) { result is none }
  claim every site: Site {
    if is_true(site, self)
        and @fit.is_placed
        and is_worked(@route, day)
        and site.first_day <= day <= site.last_day {
      match result {
        some(blockage) =>
          blockage.first <= day <= blockage.last and is_trouble(site, @route, day, blockage.trouble)
        none => is_open(site, @route, day)
      }
    }
  }

  if not @route.days().has(day) { return none }
  @blockages.first_where(blockage => blockage.first <= day <= blockage.last)
}

// These are in order from the best to the worst.
pub table Status | title: Str {
  off            | "off"
  clear          | "clear"
  detour         | "detour"
  no_route       | "no route"
  cut_off        | "cut off"
}

pub fn Blockage.status(self) -> Status {
  if @trouble.detour is none { :cut_off } else { :detour }
}

// Only the route's working days within the schedule count.
pub fn Outlook.worst_status(self, site: Site, first: Int, last: Int) -> Status {
  claim if is_true(site, self) {
    is_worst_status(site, @route, max(first, site.first_day), min(last, site.last_day), result)
  }

  days = @route.days()
  start = days.first_in(max(first, site.first_day), min(last, site.last_day)) else return :off
  end = days.last_in(start, min(last, site.last_day)) else panic("it has a working day")
  if not @fit.is_placed { return :no_route }
  statuses = @blockages.filter_map(blockage => {
    if blockage.first <= end and start <= blockage.last { blockage.status() } else { none }
  })

  statuses.max_by(status => Int(status)) else :clear
}

// This goes by the site alone, and not by any blockage.
pub spec fn is_worst_status(
  site: Site,
  route: Route,
  first: Int,
  last: Int,
  status: Status,
) -> Bool {
  is_ever_worked = is_worked_in(route, first, last)
  is_ever_broken = any day in first..=last {
    is_worked(route, day) and not is_open(site, route, day)
  }

  is_ever_cut_off = any day in first..=last {
    is_worked(route, day) and is_cut_off(site, route, day)
  }

  match status {
    :off => not is_ever_worked
    :clear => is_placed(site, route) and is_ever_worked and not is_ever_broken
    :detour => is_placed(site, route) and is_ever_broken and not is_ever_cut_off
    :no_route => not is_placed(site, route) and is_ever_worked
    :cut_off => is_placed(site, route) and is_ever_cut_off
  }
}

// No way at all leads to the crew's work.
spec fn is_cut_off(site: Site, route: Route, day: Int) -> Bool {
  work = route.path[route.path.size - 1]
  rules.is_shortest(site.plan, site.jobs, day, route.has_cart, work, none)
}

// The outlook tells the truth about every working day of the schedule.
pub spec fn is_true(site: Site, outlook: Outlook) -> Bool {
  is_true_until(site, outlook, site.last_day + 1)
}

// The blockages are in order, and tell the truth about each working day before `end`.
spec fn is_true_until(site: Site, outlook: Outlook, end: Int) -> Bool {
  route = outlook.route
  blockages = outlook.blockages
  is_fit_known(site, outlook)
    and (every i in 1..blockages.size { are_separate(route, blockages[i - 1], blockages[i]) })
    and (every blockage in blockages {
      site.first_day <= blockage.first
        and blockage.last < end
        and is_worked(route, blockage.first)
        and is_worked(route, blockage.last)
        and every day in blockage.first..=blockage.last {
          if is_worked(route, day) { is_trouble(site, route, day, blockage.trouble) }
        }
    })
    and if outlook.fit.is_placed {
      every day in site.first_day..end {
        not is_worked(route, day)
          or is_open(site, route, day)
          or any blockage in blockages { blockage.first <= day <= blockage.last }
      }
    }
}

spec fn is_fit_known(site: Site, outlook: Outlook) -> Bool {
  has_fit(site, outlook.route, outlook.fit)
}

// Either there's a working day between the two, or something has changed.
spec fn are_separate(route: Route, earlier: Blockage, later: Blockage) -> Bool {
  earlier.last < later.first
    and (is_worked_in(route, earlier.last + 1, later.first - 1)
      or not are_same(earlier.trouble, later.trouble))
}

spec fn is_worked_in(route: Route, first: Int, last: Int) -> Bool {
  any day in first..=last { is_worked(route, day) }
}

// They have the same detour, and blame the same jobs, in whatever order.
spec fn are_same(one: Trouble, other: Trouble) -> Bool {
  one.detour == other.detour
    and have_same_jobs(one.causes, other.causes)
    and have_same_jobs(one.barriers, other.barriers)
}

spec fn have_same_jobs(ids: [JobId], others: [JobId]) -> Bool {
  (every id in ids { others.has(id) }) and every id in others { ids.has(id) }
}

spec fn is_placed(site: Site, route: Route) -> Bool {
  rules.can_place_work(site.plan, route.floor_names, route.path)
}

pub spec fn fits(site: Site, route: Route) -> Bool {
  rules.could_be_way(site.plan, site.jobs, route.has_cart, route.path)
    and rules.is_on_same_floors(site.plan, route.floor_names, route.path)
}

pub spec fn is_open(site: Site, route: Route, day: Int) -> Bool {
  rules.is_way(site.plan, site.jobs, day, route.has_cart, route.path)
}

// The route is broken on that day, by just these jobs, or by none if it no longer fits. The detour
// is the shortest, is safe, and climbs by stairs and hoists that are there.
pub spec fn is_trouble(site: Site, route: Route, day: Int, trouble: Trouble) -> Bool {
  work = route.path[route.path.size - 1]
  is_placed(site, route)
    and not is_open(site, route, day)
    and trouble.causes.is_empty() == not fits(site, route)
    and (if fits(site, route) {
      rules.are_causes(site.jobs, day, route.has_cart, route.path, trouble.causes)
    })
    and if trouble.detour is some(way) {
      rules.is_shortest(site.plan, site.jobs, day, route.has_cart, work, way.path)
        and rules.are_carriers(site.jobs, day, route.has_cart, way.path, way.carriers)
        and trouble.barriers.is_empty()
        and rules.avoids_closures(site.jobs, day, way.path)
        and (not route.has_cart or rules.avoids_stairs(site.jobs, day, way.path))
    } else {
      rules.is_shortest(site.plan, site.jobs, day, route.has_cart, work, none)
        and rules.bar_every_way(site.plan, site.jobs, day, route.has_cart, work, trouble.barriers)
    }
}

// This looks once at each stretch of like days. Searching takes most of the time, so the stretches
// are shared among the cores.
pub fn survey(site: Site, routes: [Route]) -> List<Outlook> {
  claim result.size == routes.size
  claim every i, outlook in result { outlook.route == routes[i] and is_true(site, outlook) }

  var outlooks = routes.map(route => Outlook { route, fit: route.fit(site) })
  stretches = site.stretches()
  findings = parallel.map(stretches, stretch => find_troubles(site, outlooks, stretch))
  for done, troubles in take findings {
    invariant every i, outlook in outlooks {
      outlook.route == routes[i] and is_true_until(site, outlook, end_of(site, stretches[..done]))
    }

    first = stretches[done].first
    last = stretches[done].last
    for at, trouble in take troubles {
      invariant every i, outlook in outlooks {
        outlook.route == routes[i]
          and is_true_until(site, outlook, if i < at { last + 1 } else { first })
      }

      outlooks[at].record(site, first, last, trouble)
    }
  }

  outlooks
}

// Returns each route's trouble in that stretch, or none if it's open, it isn't worked then, or its
// work can't be placed.
fn find_troubles(site: Site, outlooks: [Outlook], stretch: Stretch) -> List<Trouble?> {
  proved require every outlook in outlooks { is_fit_known(site, outlook) }
  claim result.size == outlooks.size
  claim every i, found in result { is_found_in(site, outlooks[i].route, stretch, found) }

  day = stretch.first

  // Crews with the same load share a search, which is only made if one of them needs it.
  var on_foot: Reach? = none, with_cart: Reach? = none, troubles = List<Trouble?>()
  for at, outlook in outlooks {
    invariant troubles.size == at
    invariant every i, found in troubles { is_found_in(site, outlooks[i].route, stretch, found) }
    invariant is_search_of(on_foot, site, day, false) and is_search_of(with_cart, site, day, true)

    route = outlook.route
    matters = outlook.fit.is_placed and route.days().first_in(day, stretch.last) is not none
    causes = if matters and outlook.fit is :whole { route.causes(site, day) } else { [] }
    if not matters or (outlook.fit is :whole and causes.is_empty()) {
      troubles.push(none)
      continue
    }

    if route.has_cart and with_cart is none { with_cart = Reach.new(site, day, true) }
    if not route.has_cart and on_foot is none { on_foot = Reach.new(site, day, false) }
    reach = (if route.has_cart { with_cart } else { on_foot }) else panic("it was just made")
    troubles.push(match reach.shortest_way(route.work(), Set.of(route.path)) {
      some(path) => Trouble { causes, detour: Detour.along(site, day, route.has_cart, path) }
      none => Trouble {
        barriers: barriers.find(reach, route.work(), causes).sorted(),
        causes,
        detour: none,
      }
    })
  }

  troubles
}

spec fn is_search_of(search: Reach?, site: Site, day: Day, has_cart: Bool) -> Bool {
  if search is some(reach) {
    reach.site == site and reach.day == day and reach.has_cart == has_cart
  }
}

spec fn is_found_in(site: Site, route: Route, stretch: Stretch, found: Trouble?) -> Bool {
  if is_worked_in(route, stretch.first, stretch.last) {
    is_finding(site, route, stretch.first, found)
  }
}

spec fn is_finding(site: Site, route: Route, day: Int, found: Trouble?) -> Bool {
  match found {
    some(trouble) => is_trouble(site, route, day, trouble)
    none => not is_placed(site, route) or is_open(site, route, day)
  }
}

// Adds what was found for a stretch of like days. Only the claims read `site`.
fn Outlook.record(edit self, site: Site, first: Day, last: Day, take found: Trouble?) {
  proved require site.first_day <= first <= last and is_true_until(site, self, first)
  proved require every day in first..=last { rules.are_alike(site.jobs, first, day) }
  proved require if is_worked_in(@route, first, last) { is_finding(site, @route, first, found) }
  claim @route == old @route and is_true_until(site, self, last + 1)

  days = @route.days()
  start = days.first_in(first, last) else return
  end = days.last_in(first, last) else panic("it has a working day")
  prove every day in first..=last { is_finding(site, @route, day, found) } by {
    holds_on_like_day(site, @route, first, day, found)
  }

  trouble = take found else return
  if edit @blockages.last() is some(latest)
      and days.first_in(latest.last + 1, start) == start
      and latest.trouble.is_like(trouble) {
    prove every day in first..=last { is_trouble(site, old @route, day, latest.trouble) } by {
      holds_in_any_order(site, old @route, day, trouble, latest.trouble)
    }

    latest.last = end
  } else {
    @blockages.push(Blockage { first: start, last: end, trouble })
  }
}

proof fn holds_on_like_day(site: Site, route: Route, day: Int, other_day: Int, found: Trouble?) {
  require rules.are_alike(site.jobs, day, other_day) and is_finding(site, route, day, found)
  claim is_finding(site, route, other_day, found)
}

proof fn holds_in_any_order(site: Site, route: Route, day: Int, trouble: Trouble, other: Trouble) {
  require is_trouble(site, route, day, trouble) and are_same(other, trouble)
  claim is_trouble(site, route, day, other)
}
