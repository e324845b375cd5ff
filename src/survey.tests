// Compares the survey and the printed report with the model, on small sites that are written out as
// files. The proofs start from a site that has been read, so this also covers reading it.
import random
import ./generators { add_shafts, random_shift, random_world, revise, wander }
import ./model { Place, Shift, World }
import ./outlook
import ./report_readers { blamed_in, entries_in, follow }
import ./report_text
import ./route { Route }
import ./samples { spot }
import ./site { Site }
import ./when
import ./wording

// `path` has the places of the route.
fn World.check_report(self, site: Site, route: Route, path: [Place], shift: Shift = Shift {}) {
  (has_cart, work) = (route.has_cart, path[path.size - 1])
  fits = @fits(has_cart, path)
  report = report_text.write(site, outlook.survey(site, [route]))
  expect report.contains("The route no longer fits the site") == not fits
  var reported = List<Int>()
  for entry in entries_in(report) {
    days = @days().filter(day => entry.first <= day <= entry.last and shift.has(day))
    expect (days.first(), days.last()) == (some(entry.first), some(entry.last))
    expect entry.tally
      == if shift == Shift {} {
        ""
      } else {
        " ({days.size} working day{if days.size > 1 { "s" } else { "" }})"
      }

    expect entry.weeks == (@week(entry.first), @week(entry.last))
    expect (entry.blocked_by.trim() == "The saved route no longer fits.") == not fits
    for day in days {
      reported.push(day)
      culprits = if fits { @culprits(day, has_cart, path) } else { [] }
      expect blamed_in(entry.blocked_by) == @blame(days, culprits)
      if @fewest_steps(day, has_cart, work) is some(count) {
        expect entry.remedy.trim().starts_with("Shortest detour: {count} step")
        expect entry.remedy.cut('(').1?.trim_suffix(").").to_int() == count - (path.size - 1)
      } else {
        others = @barriers(day, has_cart, work, culprits).filter(id => not culprits.has(id))
        expect entry.remedy.trim().starts_with("Cut off: ")
          and blamed_in(entry.remedy) == @blame(days, others)
      }
    }
  }

  is_placed = not @walls.has(work)
  worked = @days().filter(day => shift.has(day))
  expect report.contains("None of its days") == worked.is_empty()
  expect report.contains("is clear") == (fits and reported.is_empty() and not worked.is_empty())
  expect reported
    == worked.filter(day => is_placed and not (fits and @culprits(day, has_cart, path).is_empty()))
}

fn World.check_directions(self, site: Site, route: Route, work: Place, shift: Shift = Shift {}) {
  surveyed = outlook.survey(site, [route])[0]
  blockages = surveyed.blockages
  sentences = blockages.map(blocked => wording.blockage_in_full(site, surveyed, blocked))
  for at, blocked in blockages {
    if blocked.status() is :detour {
      for day in blocked.first..=blocked.last {
        if shift.has(day) {
          expect follow(self, day, route.has_cart, sentences[at][2]) == work
        }
      }
    }

    // Days off, or the same jobs in another order, are no reason to split a blockage.
    if at > 0 and every day in blockages[at - 1].last + 1..blocked.first { not shift.has(day) } {
      earlier = blockages[at - 1].trouble

      // The earlier one is worded for these dates, so that a job's "not in until" isn't a change.
      expect earlier.causes.sorted() != blocked.trouble.causes.sorted()
        or wording.blockage_in_full(site, surveyed, outlook.Blockage {
          ..blocked,
          trouble: earlier,
        })[1..] != sentences[at][1..]
    }
  }
}

test "every day of the survey matches the model" (seed: Int) {
  var rng = random.new(seed)
  world = random_world(edit rng)
  site = world.site()
  loads = [false, true, true, false]
  walks = loads.map(has_cart => wander(world, has_cart, edit rng))
  routes = List.filled_by(loads.size, at => samples.route_of(site, walks[at].0, loads[at]))
  (first_day, last_day) = (world.first_day(), world.last_day())

  for at, surveyed in outlook.survey(site, routes) {
    path = walks[at].1
    expect surveyed.fit is :whole
    for day in first_day - 1..=last_day + 1 {
      culprits = if first_day <= day <= last_day {
        world.culprits(day, loads[at], path)
      } else {
        []
      }

      blockage = surveyed.blockage_on(day) else {
        expect culprits.is_empty()
        continue
      }

      expect blockage.trouble.causes.map(id => Int(id)).sorted() == culprits
      expect blockage.trouble.detour.map(way => way.path.size - 1)
        == world.fewest_steps(day, loads[at], path[path.size - 1])
      if blockage.trouble.detour is some(way) {
        places = way.path.map(spot => (spot.column + 1, spot.row + 1, spot.floor))
        expect world.culprits(day, loads[at], places).is_empty()
      }
    }
  }
}

test "directions hold on every day of their blockage, and none is split needlessly" (seed: Int) {
  var rng = random.new(seed), world = random_world(edit rng)
  add_shafts(edit world, edit rng)
  site = world.site()
  for has_cart in [false, true, true, false] {
    (letters, path) = wander(world, has_cart, edit rng)
    if letters.is_empty() { continue }  // A route can't end at the gate.
    world.check_directions(site, samples.route_of(site, letters, has_cart), path[path.size - 1])
  }
}

test "the printed report has each blocked day once, with its week and just the jobs to blame" (
  seed: Int,
) {
  var rng = random.new(seed), world = random_world(edit rng)
  if rng.below(2) == 0 { add_shafts(edit world, edit rng) }
  site = world.site()
  for has_cart in [false, true] {
    (letters, path) = wander(world, has_cart, edit rng)
    world.check_report(site, samples.route_of(site, letters, has_cart), path)
  }
}

test "however the site is revised under a route, each day is reported if its work can be placed" (
  seed: Int,
) {
  var rng = random.new(seed), world = random_world(edit rng)
  if rng.below(3) > 0 { add_shafts(edit world, edit rng) }
  for has_cart in [false, true, true, false] {
    (letters, path) = wander(world, has_cart, edit rng)
    if letters.is_empty() { continue }  // A route can't end at the gate.
    route = samples.route_of(world.site(), letters, has_cart)
    var revised = copy world
    revise(edit revised, path, edit rng)
    site = revised.site()
    revised.check_report(site, route, path)
    revised.check_directions(site, route, path[path.size - 1])
  }
}

test "a route with a When is reported on just its working days, whether or not it fits" (
  seed: Int,
) {
  var rng = random.new(seed), world = random_world(edit rng)
  if rng.below(3) > 0 { add_shafts(edit world, edit rng) }
  for has_cart in [false, true, true, false] {
    (letters, path) = wander(world, has_cart, edit rng)
    if letters.is_empty() { continue }  // A route can't end at the gate.
    shift = random_shift(edit rng)
    route = Route {
      ..samples.route_of(world.site(), letters, has_cart),
      when: when.parse(shift.typed()),
    }

    var revised = copy world
    if rng.below(2) == 0 { revise(edit revised, path, edit rng) }
    site = revised.site()
    revised.check_report(site, route, path, shift)
    revised.check_directions(site, route, path[path.size - 1], shift)
  }
}

test "each job that's blamed for the other ways breaks one that the route's own blockers don't" (
  seed: Int,
) {
  var rng = random.new(seed), world = random_world(edit rng)
  add_shafts(edit world, edit rng)
  site = world.site()
  for has_cart in [false, true, true, false] {
    (letters, path) = wander(world, has_cart, edit rng)
    route = samples.route_of(site, letters, has_cart)
    surveyed = outlook.survey(site, [route])[0]
    for blocked in surveyed.blockages {
      culprits = world.culprits(blocked.first, has_cart, path)
      remedy = wording.blockage(site, surveyed, blocked)[1]
      for id in 0..world.tasks.size {
        if remedy.contains("T{id} (") {
          expect world.matters(id, blocked.first, has_cart, path[path.size - 1], culprits)
        }
      }
    }
  }
}
