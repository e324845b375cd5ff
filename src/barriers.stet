// Why a crew that's cut off has no detour.
import ./grid { Grid, Spot }
import ./job_ids { add_new }
import ./reach { Reach }
import ./rules
import ./site { JobId }

// Returns the jobs that break the crew's route, which are its `causes`, and the first that it would
// meet on each way to its work that those don't break. It spreads out from the work as if every
// other date were in the crew's favor, and stops where the crew can get to. If the gate is shut,
// it returns just the jobs that shut it. A route that no longer fits has no causes, and then this
// returns no job if no dates would open a way.
pub fn find(reach: Reach, work: Spot, causes: [JobId]) -> List<JobId> {
  proved require rules.is_ground(reach.site.plan, work) and not reach.has(work)
  claim rules.bar_every_way(
    reach.site.plan, reach.site.jobs, reach.day, reach.has_cart, work, result,
  )

  site = reach.site
  gate = site.plan.gate
  on_gate = site.obstacles(reach.day, reach.has_cart, gate, gate)

  // A route that has causes is itself a way that other dates would open, so it needs no search.
  if not reach.has(gate) and not causes.is_empty() { return on_gate }

  var beyond = Region { grid: site.plan.tiles.map((_, _) => false) }
  var pending: List<Spot> = [work], ids = copy causes
  beyond.add(work)
  while pending.pop() is some(there) {
    invariant beyond.has(work) and every spot in pending { not reach.has(spot) }
    invariant every spot: Spot {
      if beyond.has(spot) { not reach.has(spot) }
    }

    invariant every spot: Spot {
      if beyond.has(spot) { pending.has(spot) or is_fenced(reach, beyond, ids, spot) }
    }

    look_around(reach, causes, there, edit beyond, edit pending, edit ids)
  }

  // Only a shut gate lets the search spread to it.
  if beyond.has(gate) { return on_gate }

  prove every path: List<Spot> {
    if rules.could_be_way(site.plan, site.jobs, reach.has_cart, path)
        and path[path.size - 1] == work {
      any id in ids {
        id < site.jobs.size
          and rules.breaks(site.jobs, site.jobs[id], reach.day, reach.has_cart, path)
      }
    }
  } by {
    crosses_fence(reach, beyond, ids, path, path.size - 1)
  }

  ids
}

type Region { grid: Grid<Bool> }

fn Region.has(self, spot: Spot) -> Bool { @grid.get(spot) is some(true) }

fn Region.add(edit self, spot: Spot) {
  claim every other: Spot { @has(other) == (other == spot or (old self).has(other)) }

  @grid.put(spot, true)
}

fn look_around(
  reach: Reach,
  causes: [JobId],
  there: Spot,
  edit beyond: Region,
  edit pending: List<Spot>,
  edit ids: List<JobId>,
) {
  proved require not reach.has(there) and every id in causes { ids.has(id) }
  claim has_grown(reach, old beyond, beyond, old pending, pending)
  claim every id in old ids { ids.has(id) }
  claim is_fenced(reach, beyond, ids, there)

  site = reach.site
  neighbors = there.neighbors()
  for tried, here in neighbors {
    invariant every spot in neighbors[..tried] { is_fenced_from(reach, beyond, ids, spot, there) }

    if beyond.has(here)
        or not site.plan.is_ground(here)
        or not site.could_step(reach.has_cart, here, there) {
      continue
    }

    obstacles = site.obstacles(reach.day, reach.has_cart, here, there)
    if obstacles.any(id => causes.has(id)) { continue }
    if reach.has(here) {
      // Something stops this step, or the search would have taken it. Saying so steadies the proof.
      prove not rules.may_step(site.plan, site.jobs, reach.day, reach.has_cart, here, there)
      prove not obstacles.is_empty()  // So some job is to blame.
      add_new(edit ids, obstacles)
      prove ids.has(obstacles[0])
    } else {
      beyond.add(here)
      pending.push(here)
    }
  }
}

// The region has only gained squares that the crew can't reach, and they're waiting their turn.
spec fn has_grown(
  reach: Reach,
  before: Region,
  after: Region,
  was_pending: [Spot],
  pending: [Spot],
) -> Bool {
  (every spot in was_pending { pending.has(spot) })
    and (every spot in pending { was_pending.has(spot) or not reach.has(spot) })
    and every spot: Spot {
      if before.has(spot) {
        after.has(spot)
      } else {
        not after.has(spot) or (pending.has(spot) and not reach.has(spot))
      }
    }
}

// One of the jobs obstructs each step onto this square from outside the region.
spec fn is_fenced(reach: Reach, beyond: Region, ids: [JobId], there: Spot) -> Bool {
  every here: Spot { is_fenced_from(reach, beyond, ids, here, there) }
}

spec fn is_fenced_from(
  reach: Reach,
  beyond: Region,
  ids: [JobId],
  here: Spot,
  there: Spot,
) -> Bool {
  plan = reach.site.plan
  jobs = reach.site.jobs
  if rules.is_ground(plan, here) and rules.could_step(plan, jobs, reach.has_cart, here, there) {
    beyond.has(here) or any id in ids {
      id < jobs.size and rules.obstructs(jobs, jobs[id], reach.day, reach.has_cart, here, there)
    }
  }
}

proof fn crosses_fence(reach: Reach, beyond: Region, ids: [JobId], path: [Spot], at: Int) {
  require rules.could_be_way(reach.site.plan, reach.site.jobs, reach.has_cart, path)
  require 0 <= at < path.size and beyond.has(path[at]) and not beyond.has(path[0])
  require every spot: Spot {
    if beyond.has(spot) { is_fenced(reach, beyond, ids, spot) }
  }

  claim any id in ids {
    id < reach.site.jobs.size
      and rules.breaks(reach.site.jobs, reach.site.jobs[id], reach.day, reach.has_cart, path)
  }

  if beyond.has(path[at - 1]) { crosses_fence(reach, beyond, ids, path, at - 1) }
}
