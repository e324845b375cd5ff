// Puts jobs and blockages into words.
import ./calendar
import ./job { Day, Job }
import ./site { JobId, Site }

// Names each of the jobs that are in a crew's way on that day, and says why it is.
pub fn causes(site: Site, day: Day, ids: [JobId]) -> Text {
  ids.map(id => cause(site.jobs[id], day)).join("; ")
}

fn cause(job: Job, day: Day) -> Text {
  if day < job.first {
    return "{job.name} ({job.kind.title}, not in until {calendar.period(job.first, job.first)})"
  }

  if day > job.last {
    return "{job.name} ({job.kind.title}, gone after {calendar.period(job.last, job.last)})"
  }

  what = if job.kind is :stairs { "stairs, no carts" } else { job.kind.title }
  "{job.name} ({what}, {calendar.period(job.first, job.last)})"
}

pub fn steps(count: Int) -> Text { count.with_noun("step", "steps") }

pub fn load(has_cart: Bool) -> Str {
  if has_cart { "with a cart" } else { "on foot" }
}
