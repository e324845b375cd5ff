// Where a crew may go, in the terms that the claims use. None of this runs, and it calls none of
// the code that it judges.
import unicode
import ./grid { Spot }
import ./job { Job }
import ./plan { Plan }

pub spec fn is_ground(plan: Plan, spot: Spot) -> Bool {
  floors = plan.tiles.floors
  0 <= spot.floor < floors.size
    and 0 <= spot.row < floors[spot.floor].size
    and 0 <= spot.column < floors[spot.floor][spot.row].size
    and floors[spot.floor][spot.row][spot.column] is :ground
}

pub spec fn applies(job: Job, day: Int) -> Bool { job.first <= day and day <= job.last }

pub spec fn is_inside(job: Job, spot: Spot) -> Bool {
  job.floors.low <= spot.floor <= job.floors.high
    and job.rows.low <= spot.row <= job.rows.high
    and job.columns.low <= spot.column <= job.columns.high
}

// The job keeps the crew off this square.
pub spec fn shuts(job: Job, day: Int, has_cart: Bool, spot: Spot) -> Bool {
  applies(job, day)
    and is_inside(job, spot)
    and (job.kind is :trench | :crane or (job.kind is :stairs and has_cart))
}

// On the days when it applies, the job takes the crew between these squares.
pub spec fn carries(job: Job, has_cart: Bool, here: Spot, there: Spot) -> Bool {
  is_inside(job, here)
    and is_inside(job, there)
    and (job.kind is :hoist or (job.kind is :stairs and not has_cart))
}

// The job is a closure, or it takes someone on foot from each of its floors to the next.
pub spec fn joins_its_floors(plan: Plan, job: Job) -> Bool {
  job.kind is :trench | :crane or every floor in job.floors.low..job.floors.high {
    any here: Spot {
      there = Spot { floor: floor + 1, row: here.row, column: here.column }
      here.floor == floor
        and is_ground(plan, here)
        and is_ground(plan, there)
        and carries(job, false, here, there)
    }
  }
}

pub spec fn is_beside(here: Spot, there: Spot) -> Bool {
  here.floor == there.floor
    and (here.row - there.row).abs() + (here.column - there.column).abs() == 1
}

pub spec fn is_over_or_under(here: Spot, there: Spot) -> Bool {
  (here.floor - there.floor).abs() == 1 and here.row == there.row and here.column == there.column
}

pub spec fn may_stand(plan: Plan, jobs: [Job], day: Int, has_cart: Bool, spot: Spot) -> Bool {
  is_ground(plan, spot) and every job in jobs { not shuts(job, day, has_cart, spot) }
}

pub spec fn is_joined(jobs: [Job], day: Int, has_cart: Bool, here: Spot, there: Spot) -> Bool {
  is_beside(here, there)
    or (is_over_or_under(here, there)
      and any job in jobs { applies(job, day) and carries(job, has_cart, here, there) })
}

// It doesn't matter whether `here` is open, so that a worker can step out of a new closure.
pub spec fn may_step(
  plan: Plan,
  jobs: [Job],
  day: Int,
  has_cart: Bool,
  here: Spot,
  there: Spot,
) -> Bool {
  may_stand(plan, jobs, day, has_cart, there) and is_joined(jobs, day, has_cart, here, there)
}

// The step would be possible if every job's dates were in the crew's favor.
pub spec fn could_step(plan: Plan, jobs: [Job], has_cart: Bool, here: Spot, there: Spot) -> Bool {
  is_ground(plan, there)
    and (is_beside(here, there)
      or (is_over_or_under(here, there)
        and any job in jobs { carries(job, has_cart, here, there) }))
}

// The job is responsible for a step being impossible. Either it shuts the square, or it would have
// carried the crew there on another day and nothing does on this one.
pub spec fn obstructs(
  jobs: [Job],
  job: Job,
  day: Int,
  has_cart: Bool,
  here: Spot,
  there: Spot,
) -> Bool {
  shuts(job, day, has_cart, there)
    or (is_over_or_under(here, there)
      and carries(job, has_cart, here, there)
      and not is_joined(jobs, day, has_cart, here, there))
}

// The crew can walk this path from the gate on that day.
pub spec fn is_way(plan: Plan, jobs: [Job], day: Int, has_cart: Bool, path: [Spot]) -> Bool {
  path.size > 0
    and path[0] == plan.gate
    and may_stand(plan, jobs, day, has_cart, path[0])
    and every i in 1..path.size { may_step(plan, jobs, day, has_cart, path[i - 1], path[i]) }
}

pub spec fn is_way_to(
  plan: Plan,
  jobs: [Job],
  day: Int,
  has_cart: Bool,
  work: Spot,
  path: [Spot],
) -> Bool {
  is_way(plan, jobs, day, has_cart, path) and path[path.size - 1] == work
}

// The detour is a way to the work and no way is shorter, or it's none and there's no way at all.
pub spec fn is_shortest(
  plan: Plan,
  jobs: [Job],
  day: Int,
  has_cart: Bool,
  work: Spot,
  detour: List<Spot>?,
) -> Bool {
  (if detour is some(path) { is_way_to(plan, jobs, day, has_cart, work, path) })
    and every other: List<Spot> {
      if is_way_to(plan, jobs, day, has_cart, work, other) {
        detour is some(path) and path.size <= other.size
      }
    }
}

// The job takes the crew between these squares on that day, and none that's listed before it does.
pub spec fn is_first_carrier(
  jobs: [Job],
  day: Int,
  has_cart: Bool,
  here: Spot,
  there: Spot,
  id: Size,
) -> Bool {
  id < jobs.size
    and applies(jobs[id], day)
    and carries(jobs[id], has_cart, here, there)
    and every earlier in 0..id {
      not (applies(jobs[earlier], day) and carries(jobs[earlier], has_cart, here, there))
    }
}

// Each step of the path that changes floor has its first carrier, and no other step has one.
pub spec fn are_carriers(
  jobs: [Job],
  day: Int,
  has_cart: Bool,
  path: [Spot],
  ids: [Size?],
) -> Bool {
  ids.size == path.size - 1 and every i, carrier in ids {
    if path[i].floor == path[i + 1].floor {
      carrier is none
    } else {
      carrier is some(id) and is_first_carrier(jobs, day, has_cart, path[i], path[i + 1], id)
    }
  }
}

// The harm, put without the rules above: the path touches no stairs, and only changes floor in a
// hoist.
pub spec fn avoids_stairs(jobs: [Job], day: Int, path: [Spot]) -> Bool {
  (every spot in path {
    every job in jobs {
      not (job.kind is :stairs and job.first <= day <= job.last and is_inside(job, spot))
    }
  })
    and every i in 1..path.size {
      path[i - 1].floor == path[i].floor or any job in jobs {
        job.kind is :hoist
          and job.first <= day <= job.last
          and is_inside(job, path[i - 1])
          and is_inside(job, path[i])
      }
    }
}

// Another harm: the path enters no trench, and passes under no crane's load.
pub spec fn avoids_closures(jobs: [Job], day: Int, path: [Spot]) -> Bool {
  every spot in path {
    every job in jobs {
      not (job.kind is :trench | :crane and job.first <= day <= job.last and is_inside(job, spot))
    }
  }
}

// The path would be a way if every job's dates were in the crew's favor.
pub spec fn could_be_way(plan: Plan, jobs: [Job], has_cart: Bool, path: [Spot]) -> Bool {
  path.size > 0
    and path[0] == plan.gate
    and is_ground(plan, path[0])
    and every i in 1..path.size { could_step(plan, jobs, has_cart, path[i - 1], path[i]) }
}

// The path still says where the crew works, whatever has happened between its two ends.
pub spec fn can_place_work(plan: Plan, walked_on: [Text], path: [Spot]) -> Bool {
  path.size > 0
    and path[0] == plan.gate
    and is_ground(plan, path[path.size - 1])
    and is_on_same_floors(plan, walked_on, path)
}

// Each floor that the path touches is still the one that it was walked on, if those are known.
pub spec fn is_on_same_floors(plan: Plan, walked_on: [Text], path: [Spot]) -> Bool {
  opaque
  walked_on.is_empty() or every spot in path {
    floor_key(plan.floor_names, spot) == floor_key(walked_on, spot)
  }
}

// This isn't a spec fn, so that a proof needn't show that `name_key` returns.
fn floor_key(names: [Text], spot: Spot) -> Text? {
  if 0 <= spot.floor < names.size { unicode.name_key(names[spot.floor]) } else { none }
}

// The ids are those of all the jobs that obstruct the path on that day, and of no others.
pub spec fn are_causes(jobs: [Job], day: Int, has_cart: Bool, path: [Spot], ids: [Size]) -> Bool {
  (every id in ids {
    id < jobs.size and breaks(jobs, jobs[id], day, has_cart, path)
  })
    and every id, job in jobs {
      if breaks(jobs, job, day, has_cart, path) { ids.has(id) }
    }
}

pub spec fn breaks(jobs: [Job], job: Job, day: Int, has_cart: Bool, path: [Spot]) -> Bool {
  any i in 0..path.size {
    obstructs(jobs, job, day, has_cart, path[max(i - 1, 0)], path[i])
  }
}

// The same jobs apply on both days.
pub spec fn are_alike(jobs: [Job], day: Int, other_day: Int) -> Bool {
  every job in jobs { applies(job, day) == applies(job, other_day) }
}

// Whatever path the crew might try to its work, one of these jobs breaks it.
pub spec fn bar_every_way(
  plan: Plan,
  jobs: [Job],
  day: Int,
  has_cart: Bool,
  work: Spot,
  ids: [Size],
) -> Bool {
  every path: List<Spot> {
    if could_be_way(plan, jobs, has_cart, path) and path[path.size - 1] == work {
      any id in ids {
        id < jobs.size and breaks(jobs, jobs[id], day, has_cart, path)
      }
    }
  }
}
