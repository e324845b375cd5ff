// A slow model of the spec, which shares no rule with the program. survey.tests and visit.tests
// compare the two, on what generators.tests draws.
import time
import ./samples
import ./site { Site }

pub const side = 4
pub const floor_count = 3

// A column, a row and a floor. The gate is at (1, 1, 0).
pub type Place = (Int, Int, Int)

pub data Task { kind: Text, first: Int, last: Int, low: Place, high: Place }
pub data World { walls: List<Place>, tasks: List<Task> }

pub const gate: Place = (1, 1, 0)

// A When, whose weekdays count from 0 for Monday. A part that's none or empty sets no limit.
pub data Shift { first: Int? = none, last: Int? = none, weekdays: List<Int> = [] }

pub fn Shift.has(self, day: Int) -> Bool {
  (@first else day) <= day <= (@last else day)
    and (@weekdays.is_empty() or @weekdays.has((day + 3).floor_mod(7)))
}

pub fn Shift.dates(self) -> List<Int> { [@first, @last].filter_map(end => end) }

// Looks for a day that both have, as far as a week beyond any of their dates.
pub fn Shift.meets(self, other: Shift) -> Bool {
  dates = @dates() + other.dates()
  any day in (dates.min() else 0) - 7..=(dates.max() else 0) + 7 { @has(day) and other.has(day) }
}

pub fn Shift.plus(self, days: Int) -> Shift {
  Shift { ..self, first: @first.map(day => day + days), last: @last.map(day => day + days) }
}

pub fn Shift.typed(self) -> Text {
  [first, last] = [@first, @last].map(
    end => end.map(day => "{time.Date.from_day_number(day)}") else ""
  ) else panic("two")
  names = ["mon", "tue", "wed", "thu", "fri", "sat", "sun"]
  dates = if @first is none and @last is none { "" } else { "{first}..{last}" }
  "{dates} {@weekdays.map(at => names[at]).join(",")}"
}

pub fn Task.is_at(self, place: Place) -> Bool {
  @low.0 <= place.0 <= @high.0 and @low.1 <= place.1 <= @high.1 and @low.2 <= place.2 <= @high.2
}

pub fn Task.blocks(self, day: Int, has_cart: Bool, place: Place) -> Bool {
  is_in_the_way = @kind == "trench" or @kind == "crane" or (@kind == "stairs" and has_cart)
  is_in_the_way and @is_at(place) and day >= @first and day <= @last
}

pub fn Task.lifts(self, has_cart: Bool, here: Place, there: Place) -> Bool {
  here.2 != there.2
    and @is_at(here)
    and @is_at(there)
    and (@kind == "hoist" or (@kind == "stairs" and not has_cart))
}

pub fn World.first_day(self) -> Int {
  @tasks.map(task => task.first).min() else panic("there are tasks")
}

pub fn World.last_day(self) -> Int {
  @tasks.map(task => task.last).max() else panic("there are tasks")
}

pub fn World.days(self) -> List<Int> {
  List.filled_by(@last_day() - @first_day() + 1, at => @first_day() + at)
}

pub fn World.week(self, day: Int) -> Int { (day + 3) / 7 - (@first_day() + 3) / 7 + 1 }

pub fn World.around(self, place: Place) -> List<(Text, Place)> {
  (x, y, z) = place
  all: List<(Text, Place)> = [
    ("e", (x + 1, y, z)),
    ("w", (x - 1, y, z)),
    ("s", (x, y + 1, z)),
    ("n", (x, y - 1, z)),
    ("u", (x, y, z + 1)),
    ("d", (x, y, z - 1)),
  ]
  all.filter(
    ((_, to)) => 1 <= to.0 <= side
      and 1 <= to.1 <= side
      and 0 <= to.2 < floor_count
      and not @walls.has(to)
  )
}

pub fn World.could_step(self, has_cart: Bool, here: Place, there: Place) -> Bool {
  here.2 == there.2 or @tasks.any(task => task.lifts(has_cart, here, there))
}

// Some choice of dates would open the path.
pub fn World.fits(self, has_cart: Bool, path: [Place]) -> Bool {
  every i in 1..path.size {
    not @walls.has(path[i]) and @could_step(has_cart, path[i - 1], path[i])
  }
}

// Returns the tasks that stop a step, or none if nothing does.
pub fn World.stoppers(self, day: Int, has_cart: Bool, here: Place, there: Place) -> List<Int>? {
  is_stranded = here.2 != there.2
    and not @tasks.any(task => task.lifts(has_cart, here, there) and task.first <= day <= task.last)
  var found = List<Int>()
  for id, task in @tasks {
    if task.blocks(day, has_cart, there) or (is_stranded and task.lifts(has_cart, here, there)) {
      found.push(id)
    }
  }

  if found.is_empty() and not is_stranded { none } else { found }
}

pub fn World.culprits(self, day: Int, has_cart: Bool, path: [Place]) -> List<Int> {
  var found = List<Int>(), here = gate
  for there in path {
    for id in @stoppers(day, has_cart, here, there) else [] { found.push_unique(id) }
    here = there
  }

  found.sorted()
}

pub fn World.fewest_steps(self, day: Int, has_cart: Bool, work: Place) -> Int? {
  if @stoppers(day, has_cart, gate, gate) is not none { return none }
  var reached: List<Place> = [gate], count = 0
  while not reached.has(work) {
    before = copy reached
    for here in before {
      for (_, there) in @around(here) {
        if @stoppers(day, has_cart, here, there) is none { reached.push_unique(there) }
      }
    }

    if reached.size == before.size { return none }
    count += 1
  }

  count
}

// Returns the tasks that a cut-off crew would run into, as it left the part of the site that it can
// get to for the last time, on some way to its work that none of the culprits breaks.
pub fn World.barriers(self, day: Int, has_cart: Bool, work: Place, culprits: [Int]) -> List<Int> {
  if not @in_reach([], day, has_cart, gate).has(work) { return [] }  // No dates would open a way.
  if @stoppers(day, has_cart, gate, gate) is some(on_gate) { return on_gate }
  reached = @flood(gate, (here, there) => @stoppers(day, has_cart, here, there) is none)
  beyond = @flood(work, (there, here) => {
    not reached.has(here) and @could_pass(culprits, day, has_cart, here, there)
  })

  var found = List<Int>()
  for here in reached {
    for (_, there) in @around(here) {
      if not beyond.has(there) or not @could_pass(culprits, day, has_cart, here, there) { continue }
      for id in @stoppers(day, has_cart, here, there) else [] { found.push_unique(id) }
    }
  }

  found
}

// Says whether the task breaks some way to the work that none of the culprits does.
pub fn World.matters(
  self,
  id: Int,
  day: Int,
  has_cart: Bool,
  work: Place,
  culprits: [Int],
) -> Bool {
  if @is_stopped_by(culprits, day, has_cart, gate, gate) { return false }
  @in_reach(culprits, day, has_cart, gate).any(here => @around(here).any(((_, there)) => {
    @could_pass(culprits, day, has_cart, here, there)
      and @is_stopped_by([id], day, has_cart, here, there)
      and @in_reach(culprits, day, has_cart, there).has(work)
  }))
}

// Returns the places that a crew could get to if only these tasks stopped it.
fn World.in_reach(self, ids: [Int], day: Int, has_cart: Bool, start: Place) -> List<Place> {
  @flood(start, (here, there) => @could_pass(ids, day, has_cart, here, there))
}

// The step would be possible if only these tasks could stop it.
fn World.could_pass(self, ids: [Int], day: Int, has_cart: Bool, here: Place, there: Place) -> Bool {
  @could_step(has_cart, here, there) and not @is_stopped_by(ids, day, has_cart, here, there)
}

fn World.is_stopped_by(
  self,
  ids: [Int],
  day: Int,
  has_cart: Bool,
  here: Place,
  there: Place,
) -> Bool {
  (@stoppers(day, has_cart, here, there) else []).any(id => ids.has(id))
}

fn World.flood(self, start: Place, may_step: fn(Place, Place) -> Bool) -> List<Place> {
  var found: List<Place> = [start], done = 0
  while done < found.size {
    here = found[done]
    for (_, there) in @around(here) {
      if may_step(here, there) { found.push_unique(there) }
    }

    done += 1
  }

  found
}

// Says why each of the tasks is in the way on those days.
pub fn World.blame(self, days: [Int], ids: [Int]) -> List<Text> {
  phrases = ids.map(id => {
    task = @tasks[id]
    (is_early, is_late) = (days.any(day => day < task.first), days.any(day => day > task.last))
    reason = if is_early and is_late {
      "{task.kind}, not in until {period(task.first, task.first)}, gone after {period(task.last, task.last)}"
    } else if is_early {
      "{task.kind}, not in until {period(task.first, task.first)}"
    } else if is_late {
      "{task.kind}, gone after {period(task.last, task.last)}"
    } else {
      title = task.kind.replace("crane", "crane lift").replace("stairs", "stairs, no carts")
      "{title}, {period(task.first, task.last)}"
    }

    "T{id} ({reason})"
  })

  phrases.sorted()
}

// Every day of a world is in January 1970, which began on a Thursday.
fn period(first: Int, last: Int) -> Text {
  if first == last { "{first + 1} Jan 1970" } else { "{first + 1}–{last + 1} Jan 1970" }
}

pub fn World.floors_text(self) -> Text {
  var text = ""
  for z in 0..floor_count {
    text.add("floor F{z}\n")
    for y in 1..=side {
      for x in 1..=side {
        text.add(if (x, y, z) == gate { "G" } else if @walls.has((x, y, z)) { "#" } else { "." })
      }

      text.add("\n")
    }
  }

  text
}

fn Task.line(self, id: Int) -> Text {
  "T{id},{@kind},{@first},{@last},F{@low.2}..F{@high.2},{@low.0}..{@high.0},{@low.1}..{@high.1}"
}

fn World.job_lines(self) -> List<Text> { List.filled_by(@tasks.size, id => @tasks[id].line(id)) }

pub fn World.schedule_text(self) -> Text { samples.schedule_of(@job_lines().map(line => line[..])) }

pub fn World.site(self) -> Site {
  samples.site_of(@floors_text(), @job_lines().map(line => line[..]))
}
