// Puts jobs and blockages into words.
import ./calendar
import ./detour { Detour }
import ./grid { Direction, Spot }
import ./job { Day, Job }
import ./mistake
import ./move { MoveRefusal }
import ./outlook { Blockage, Outlook }
import ./route { Fit, Route }
import ./site { JobId, Site }
import ./when

// Names each of the jobs that are in a crew's way on those days, and says why it is.
pub fn causes(site: Site, first: Day, last: Day, ids: [JobId]) -> Text {
  ids.map(id => "{site.jobs[id].name} ({why_in_the_way(site.jobs[id], first, last)})").join("; ")
}

fn why_in_the_way(job: Job, first: Day, last: Day) -> Text {
  early = "not in until {calendar.period(job.first, job.first)}"
  late = "gone after {calendar.period(job.last, job.last)}"

  // Stairs or a hoist may come and go on a crew's days off, within one blockage.
  if first < job.first and job.last < last { return "{job.kind.title}, {early}, {late}" }
  if first < job.first { return "{job.kind.title}, {early}" }
  if job.last < first { return "{job.kind.title}, {late}" }
  what = if job.kind is :stairs { "stairs, no carts" } else { job.kind.title }
  "{what}, {calendar.period(job.first, job.last)}"
}

pub fn steps(count: Int) -> Text { count.with_noun("step", "steps") }

pub fn load(has_cart: Bool) -> Str {
  if has_cart { "with a cart" } else { "on foot" }
}

pub fn place(site: Site, spot: Spot) -> Text { place_on(site.plan.floor_names[spot.floor], spot) }

// A square in a hand-edited routes.json may have any numbers.
fn place_on(floor: Str, spot: Spot) -> Text {
  "{floor}, column {i128(spot.column) + 1}, row {i128(spot.row) + 1}"
}

// Work that can't be placed may be on a floor that's gone, so it isn't named.
pub fn route(site: Site, saved: Route, fit: Fit, separator: Str = " ") -> Text {
  summary = "{saved.crew}, {load(saved.has_cart)}: {steps(saved.path.size - 1)}"
  if fit.is_placed { "{summary}{separator}to {place(site, saved.work())}" } else { summary }
}

// Gives a route's When, as in "Works Mon, Wed–Sat, from 8 Mar 2027."
pub fn works(saved: Route) -> Text {
  days = saved.days()
  dates = match (days.first?.day_number(), days.last?.day_number()) {
    (some(first), some(last)) => ", {calendar.period(first, last)}"
    (some(first), none) => ", from {calendar.period(first, first)}"
    (none, some(last)) => ", until {calendar.period(last, last)}"
    (none, none) => ""
  }

  "Works {days.weekday_ranges("–").join(", ").replace("Mon–Sun", "every day")}{dates}."
}

pub fn shared_date(site: Site, edited: Route, rival: Route) -> Text {
  "Another of their routes is on {date_of_overlap(site, edited, rival)}."
}

pub const route_gone = "someone has changed or deleted that route."

pub fn not_moved(site: Site, refusal: MoveRefusal) -> Text {
  match refusal {
    :lost(_) => "Not moved: {route_gone}"
    :off_calendar => "Not moved: a route would run outside the years 0000 to 9999."
    :clash(one, other) =>
      "Not moved: they would have two routes on {date_of_overlap(site, one, other)}."
  }
}

// Names a date on which two of a crew's routes overlap, from the start of the schedule if it can.
fn date_of_overlap(site: Site, one: Route, other: Route) -> Text {
  days = one.days().shared_with(other.days())
  day = days.first_in(site.first_day, when.latest)
    else days.last_in(when.earliest, site.first_day)
    else panic("they overlap")
  calendar.date(day)
}

// Gives a blockage's dates, and counts its working days if the route has a When.
pub fn dates(saved: Route, blocked: Blockage) -> Text {
  period = calendar.period(blocked.first, blocked.last)
  days = saved.when else return period
  "{period} ({days.count_in(blocked.first, blocked.last).with_noun("working day", "working days")})"
}

// Says which weeks of the schedule the days fall in, as in "3" or "3–5".
pub fn weeks(site: Site, first: Day, last: Day) -> Text {
  (start, end) = (calendar.week(site.first_day, first), calendar.week(site.first_day, last))
  if start == end { "{start}" } else { "{start}–{end}" }
}

// Says which items `start..end` are, as in "1–5 of 12".
pub fn part(start: Int, end: Int, count: Int) -> Text { "{start + 1}–{end} of {count}" }

pub const stale = "The site's files have changed. Restart to read them."

pub const misfit = "The route no longer fits the site, on any date. Walk it and save it again."

// Says that the route no longer fits. If its floors have changed, the map can't show its work, so
// this names that too, unless a hand-edited file has no name for the floor.
pub fn misfit_in_full(surveyed: Outlook) -> List<Text> {
  work = surveyed.route.work()
  if surveyed.fit is :floors_changed
      and surveyed.route.floor_names.get(work.floor) is some(floor)
      and mistake.is_name(floor) {
    return [misfit, "Its work was saved as {place_on(floor, work)}."]
  }

  [misfit]
}

pub const never_blocked = "The route is clear on every day of the schedule."

pub const never_worked = "None of its days is in the schedule."

pub fn always_clear(saved: Route) -> Text {
  if saved.when is none {
    never_blocked
  } else {
    "The route is clear on every day of the schedule that it's worked."
  }
}

// Returns two sentences: what breaks the route, and then what the crew can do about it.
pub fn blockage(site: Site, surveyed: Outlook, blocked: Blockage) -> List<Text> {
  [reason(site, surveyed.fit, blocked), remedy(site, surveyed.route, blocked)]
}

// The same, with the directions for a detour.
pub fn blockage_in_full(site: Site, surveyed: Outlook, blocked: Blockage) -> List<Text> {
  var sentences = blockage(site, surveyed, blocked)
  if blocked.trouble.detour is some(way) {
    sentences.push("From the gate: {directions(site, way)}.")
  }

  sentences
}

fn reason(site: Site, fit: Fit, blocked: Blockage) -> Text {
  if fit is not :whole { return "The saved route no longer fits." }
  "Blocked by {causes(site, blocked.first, blocked.last, blocked.trouble.causes)}."
}

fn remedy(site: Site, saved: Route, blocked: Blockage) -> Text {
  trouble = blocked.trouble
  if trouble.detour is some(way) { return "Shortest detour: {detour_length(saved, way.path)}." }
  others = trouble.barriers.filter(id => not trouble.causes.has(id))
  if others.is_empty() { return "Cut off: there's no other way." }
  "Cut off: the other ways are blocked by {causes(site, blocked.first, blocked.last, others)}."
}

// The saved walk needn't have been the shortest, so a detour may save steps.
pub fn detour_length(saved: Route, path: [Spot]) -> Text {
  extra = path.size - saved.path.size
  "{steps(path.size - 1)} ({if extra >= 0 { "+" } else { "" }}{extra})"
}

// Spells out a detour, as in "3 east, up by Goods hoist to Level 2, 1 north".
pub fn directions(site: Site, way: Detour) -> Text {
  // Each leg is a run of steps in one direction, by one job if it climbs.
  var legs = List<Leg>()
  for at, carrier in way.carriers {
    (here, there) = (way.path[at], way.path[at + 1])
    direction =
      Direction.all.first_where(it => here.after(it) == there) else panic("a way has no jumps")
    if edit legs.last() is some(leg) and leg.direction == direction and leg.carrier == carrier {
      leg.count += 1
      leg.end = there
    } else {
      legs.push(Leg { direction, carrier, count: 1, end: there })
    }
  }

  legs.map(leg => leg.text(site)).join(", ")
}

type Leg { direction: Direction, carrier: JobId?, count: Int, end: Spot }

fn Leg.text(self, site: Site) -> Text {
  id = @carrier else return "{@count} {@direction.name}"
  "{@direction.name} by {site.jobs[id].name} to {site.plan.floor_names[@end.floor]}"
}
