// Puts jobs and blockages into words.
import ./calendar
import ./detour { Detour }
import ./grid { Move, Spot }
import ./job { Day, Job }
import ./outlook { Blockage }
import ./route { Route }
import ./site { JobId, Site }

// Names each of the jobs that are in a crew's way on that day, and says why it is.
pub fn causes(site: Site, day: Day, ids: [JobId]) -> Text {
  ids.map(id => cause(site.jobs[id], day)).join("; ")
}

fn cause(job: Job, day: Day) -> Text {
  if day < job.first {
    return "{job.name} ({job.kind.title}, not in until {calendar.period(job.first, job.first)})"
  }

  if day > job.last {
    return "{job.name} ({job.kind.title}, gone after {calendar.period(job.last, job.last)})"
  }

  what = if job.kind is :stairs { "stairs, no carts" } else { job.kind.title }
  "{job.name} ({what}, {calendar.period(job.first, job.last)})"
}

pub fn steps(count: Int) -> Text { count.with_noun("step", "steps") }

pub fn load(has_cart: Bool) -> Str {
  if has_cart { "with a cart" } else { "on foot" }
}

pub fn place(site: Site, spot: Spot) -> Text {
  "{site.plan.floor_names[spot.floor]}, column {spot.column + 1}, row {spot.row + 1}"
}

// Work that can't be placed may be on a floor that's gone, so it isn't named.
pub fn route(site: Site, saved: Route, separator: Str = " ") -> Text {
  summary = "{saved.crew}, {load(saved.has_cart)}: {steps(saved.path.size - 1)}"
  if saved.is_placed(site) { "{summary}{separator}to {place(site, saved.work())}" } else { summary }
}

// Says which weeks of the schedule the days fall in, as in "3" or "3–5".
pub fn weeks(site: Site, first: Day, last: Day) -> Text {
  (start, end) = (calendar.week(site.first_day, first), calendar.week(site.first_day, last))
  if start == end { "{start}" } else { "{start}–{end}" }
}

// Says which items `start..end` are, as in "1–5 of 12".
pub fn part(start: Int, end: Int, count: Int) -> Text { "{start + 1}–{end} of {count}" }

pub const misfit = "The route no longer fits the site, on any date. Walk it and save it again."

pub const never_blocked = "The route is clear on every day of the schedule."

// Returns two sentences: what breaks the route, and then what the crew can do about it.
pub fn blockage(site: Site, saved: Route, blocked: Blockage) -> List<Text> {
  [reason(site, blocked), remedy(site, saved, blocked)]
}

// The same, with the directions for a detour.
pub fn blockage_in_full(site: Site, saved: Route, blocked: Blockage) -> List<Text> {
  var sentences = blockage(site, saved, blocked)
  if blocked.trouble.detour is some(way) {
    sentences.push("From the gate: {directions(site, way)}.")
  }

  sentences
}

fn reason(site: Site, blocked: Blockage) -> Text {
  if blocked.trouble.causes.is_empty() { return "The saved route no longer fits." }
  "Blocked by {causes(site, blocked.first, blocked.trouble.causes)}."
}

fn remedy(site: Site, saved: Route, blocked: Blockage) -> Text {
  trouble = blocked.trouble
  if trouble.detour is some(way) { return "Shortest detour: {detour_length(saved, way.path)}." }
  others = trouble.barriers.filter(id => not trouble.causes.has(id))
  if others.is_empty() { return "Cut off: there's no other way." }
  "Cut off: the other ways are blocked by {causes(site, blocked.first, others)}."
}

// The saved walk needn't have been the shortest, so a detour may save steps.
pub fn detour_length(saved: Route, path: [Spot]) -> Text {
  extra = path.size - saved.path.size
  "{steps(path.size - 1)} ({if extra >= 0 { "+" } else { "" }}{extra})"
}

// Spells out a detour, as in "3 east, up by Goods hoist to Level 2, 1 north".
pub fn directions(site: Site, way: Detour) -> Text {
  // Each leg is a run of steps in one direction, by one job if it climbs.
  var legs = List<Leg>()
  for at, carrier in way.carriers {
    (here, there) = (way.path[at], way.path[at + 1])
    move = Move.all.first_where(it => here.after(it) == there) else panic("a way has no jumps")
    if edit legs.last() is some(leg) and leg.move == move and leg.carrier == carrier {
      leg.count += 1
      leg.end = there
    } else {
      legs.push(Leg { move, carrier, count: 1, end: there })
    }
  }

  legs.map(leg => leg.text(site)).join(", ")
}

type Leg { move: Move, carrier: JobId?, count: Int, end: Spot }

fn Leg.text(self, site: Site) -> Text {
  id = @carrier else return "{@count} {@move.name}"
  "{@move.name} by {site.jobs[id].name} to {site.plan.floor_names[@end.floor]}"
}
