// Puts jobs and blockages into words.
import ./calendar
import ./grid { Spot }
import ./job { Day, Job }
import ./route { Route }
import ./site { JobId, Site }

// Names each of the jobs that are in a crew's way on that day, and says why it is.
pub fn causes(site: Site, day: Day, ids: [JobId]) -> Text {
  ids.map(id => cause(site.jobs[id], day)).join("; ")
}

fn cause(job: Job, day: Day) -> Text {
  if day < job.first {
    return "{job.name} ({job.kind.title}, not in until {calendar.period(job.first, job.first)})"
  }

  if day > job.last {
    return "{job.name} ({job.kind.title}, gone after {calendar.period(job.last, job.last)})"
  }

  what = if job.kind is :stairs { "stairs, no carts" } else { job.kind.title }
  "{job.name} ({what}, {calendar.period(job.first, job.last)})"
}

pub fn steps(count: Int) -> Text { count.with_noun("step", "steps") }

pub fn load(has_cart: Bool) -> Str {
  if has_cart { "with a cart" } else { "on foot" }
}

pub fn place(site: Site, spot: Spot) -> Text {
  "{site.plan.floor_names[spot.floor]}, column {spot.column + 1}, row {spot.row + 1}"
}

// A route that doesn't fit the site may end on a floor that's gone, so its end isn't given.
pub fn route(site: Site, saved: Route) -> Text {
  summary = "{saved.crew}, {load(saved.has_cart)}: {steps(saved.path.size - 1)}"
  if saved.fits(site) { "{summary}\nto {place(site, saved.work())}" } else { summary }
}
