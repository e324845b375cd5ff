// A plan and its schedule, which together say where a crew can go on any day.
import ./grid { Grid, Spot }
import ./job { Day, Job }
import ./plan { Plan }
import ./rules
import ./schedule { Jobs }

// A job's position in `Site.jobs`.
pub type JobId = Size

// The text of floors.txt and of schedule.csv.
pub data Source { floors: Text, schedule: Text }

pub type Site {
  pub readonly source: Source,  // What it was read from.
  pub readonly plan: Plan,
  pub readonly jobs: List<Job>,
  pub readonly first_day: Day,
  pub readonly last_day: Day,
  // The jobs that cover each square, or none where there's no ground. With this, a step takes no
  // longer to check as the schedule grows.
  squares: Grid<List<JobId>?>,
}
  claim @first_day <= @last_day
  claim every job in @jobs { @first_day <= job.first and job.last <= @last_day }
  claim (any job in @jobs { job.first == @first_day })
    and any job in @jobs { job.last == @last_day }
  claim every spot: Spot {
    (@squares.get(spot) is some(some(_))) == rules.is_ground(@plan, spot)
  }
  claim every spot: Spot {
    if @squares.get(spot) is some(some(ids)) { lists_jobs_at(@jobs, spot, ids) }
  }

spec fn lists_jobs_at(jobs: [Job], spot: Spot, ids: [JobId]) -> Bool {
  (every id in ids { id < jobs.size and rules.is_inside(jobs[id], spot) })
    and every id, job in jobs {
      if rules.is_inside(job, spot) { ids.has(id) }
    }
    and ids.is_sorted()
}

pub fn Site.new(take source: Source, take plan: Plan, take jobs: Jobs) -> Site {
  claim result.source == source and result.plan == plan and result.jobs == jobs

  first_day = (jobs.min_by(job => job.first) else panic("there's a job")).first
  last_day = (jobs.max_by(job => job.last) else panic("there's a job")).last
  squares =
    plan.tiles.map((spot, tile) => if tile is :ground { some(find_jobs(jobs, spot)) } else { none })
  Site { source, plan, jobs, first_day, last_day, squares }
}

fn find_jobs(jobs: [Job], spot: Spot) -> List<JobId> {
  claim lists_jobs_at(jobs, spot, result)

  var ids = List<JobId>()
  for id, job in jobs {
    if job.covers(spot) { ids.push(id) }
  }

  ids
}

// A run of days on which no job starts or ends.
pub data Stretch { first: Day, last: Day }

// The day after the last of these stretches.
pub spec fn end_of(site: Site, stretches: [Stretch]) -> Int {
  if stretches.last() is some(latest) { latest.last + 1 } else { site.first_day }
}

spec fn are_stretches(site: Site, stretches: [Stretch]) -> Bool {
  every i, stretch in stretches {
    stretch.first == end_of(site, stretches[..i])
      and site.first_day <= stretch.first <= stretch.last
      and every day in stretch.first..=stretch.last {
        rules.are_alike(site.jobs, stretch.first, day)
      }
  }
}

// Divides the whole schedule at each change.
pub fn Site.stretches(self) -> List<Stretch> {
  claim are_stretches(self, result) and end_of(self, result) == @last_day + 1

  var stretches = List<Stretch>(), first: Int = @first_day
  while first <= @last_day {
    last = @last_day_like(first)
    stretches.push(Stretch { first, last })
    first = last + 1
  }

  stretches
}

// Returns the last day before the site next changes, or the last of the schedule.
fn Site.last_day_like(self, day: Day) -> Day {
  require day <= @last_day
  claim day <= result <= @last_day
  claim every later in day..=result { rules.are_alike(@jobs, day, later) }

  var last = @last_day
  for job in @jobs {
    if day < job.first { last = min(last, job.first - 1) }
    if day <= job.last { last = min(last, job.last) }
  }

  last
}

// Returns the jobs that cover a square of ground, on any day.
pub fn Site.jobs_at(self, spot: Spot) -> [JobId] {
  claim every id in result { id < @jobs.size and rules.is_inside(@jobs[id], spot) }
  claim if rules.is_ground(@plan, spot) {
    every id, job in @jobs {
      if rules.is_inside(job, spot) { result.has(id) }
    }
  }

  if @squares.get(spot) is some(some(ids)) { ids } else { [] }
}

// Where jobs overlap, this returns the one that keeps the most people out.
pub fn Site.job_standing_at(self, day: Day, spot: Spot) -> read Job? {
  claim if result is some(job) {
    @jobs.has(job) and rules.applies(job, day) and rules.is_inside(job, spot)
  }

  claim every job in @jobs {
    if rules.is_ground(@plan, spot) and rules.applies(job, day) and rules.is_inside(job, spot) {
      result is some(shown) and every has_cart: Bool {
        if rules.shuts(job, day, has_cart, spot) { rules.shuts(shown, day, has_cart, spot) }
      }
    }
  }

  standing = @jobs_at(spot).filter(id => @jobs[id].is_on(day))
  id = try standing.min_by(
    each_id => (@jobs[each_id].kind.admits(false), @jobs[each_id].kind.admits(true))
  )
  @jobs[id]
}

pub fn Site.can_stand(self, day: Day, has_cart: Bool, spot: Spot) -> Bool {
  claim result == rules.may_stand(@plan, @jobs, day, has_cart, spot)

  @squares.get(spot) is some(some(ids)) and not ids.any(id => @jobs[id].shuts(day, has_cart))
}

pub fn Site.can_step(self, day: Day, has_cart: Bool, here: Spot, there: Spot) -> Bool {
  claim result == rules.may_step(@plan, @jobs, day, has_cart, here, there)

  if not (here.touches(there) and @can_stand(day, has_cart, there)) { return false }
  here.floor == there.floor or @carrier(day, has_cart, here, there) is not none
}

pub fn Site.could_step(self, has_cart: Bool, here: Spot, there: Spot) -> Bool {
  claim result == rules.could_step(@plan, @jobs, has_cart, here, there)

  if not (here.touches(there) and @plan.is_ground(there)) { return false }
  here.floor == there.floor or @jobs_at(there).any(id => @jobs[id].carries(has_cart, here))
}

// Returns stairs or a hoist that the crew can use between the two squares on that day. Of several,
// it's the one listed first in the schedule.
pub fn Site.carrier(self, day: Day, has_cart: Bool, here: Spot, there: Spot) -> JobId? {
  claim if result is some(id) {
    rules.is_first_carrier(@jobs, day, has_cart, here, there, id)
  }

  @jobs_at(there).first_where(id => @jobs[id].is_on(day) and @jobs[id].carries(has_cart, here))
}

// Returns the jobs responsible for a step being impossible. If both squares are the same, they're
// the jobs that shut it.
pub fn Site.obstacles(self, day: Day, has_cart: Bool, here: Spot, there: Spot) -> List<JobId> {
  claim every id in result {
    id < @jobs.size and rules.obstructs(@jobs, @jobs[id], day, has_cart, here, there)
  }

  claim if rules.is_ground(@plan, there) {
    every id, job in @jobs {
      if rules.obstructs(@jobs, job, day, has_cart, here, there) { result.has(id) }
    }
  }

  is_unserved = here.floor != there.floor
    and here.touches(there)
    and @carrier(day, has_cart, here, there) is none
  @jobs_at(there).filter(id => {
    @jobs[id].shuts(day, has_cart) or (is_unserved and @jobs[id].carries(has_cart, here))
  })
}
