// Compares the survey with a slow model of the spec, on small sites that are written out as files.
// The proofs start from a site that has been read, so this also covers reading it.
import random
import time
import ./generators { add_shafts, random_shift, random_world, revise, wander }
import ./outlook
import ./report_text
import ./route { Route }
import ./samples { spot }
import ./site { Site }
import ./when
import ./wording

pub const side = 4
pub const floor_count = 3

// A column, a row and a floor. The gate is at (1, 1, 0).
pub type Place = (Int, Int, Int)

pub data Task { kind: Text, first: Int, last: Int, low: Place, high: Place }
pub data World { walls: List<Place>, tasks: List<Task> }

pub const gate: Place = (1, 1, 0)

// A When, whose weekdays count from 0 for Monday. A part that's none or empty sets no limit.
pub data Shift { first: Int? = none, last: Int? = none, weekdays: List<Int> = [] }

pub fn Shift.has(self, day: Int) -> Bool {
  (@first else day) <= day <= (@last else day)
    and (@weekdays.is_empty() or @weekdays.has((day + 3).floor_mod(7)))
}

pub fn Shift.dates(self) -> List<Int> { [@first, @last].filter_map(end => end) }

// Looks for a day that both have, as far as a week beyond any of their dates.
pub fn Shift.meets(self, other: Shift) -> Bool {
  dates = @dates() + other.dates()
  any day in (dates.min() else 0) - 7..=(dates.max() else 0) + 7 { @has(day) and other.has(day) }
}

pub fn Shift.plus(self, days: Int) -> Shift {
  Shift { ..self, first: @first.map(day => day + days), last: @last.map(day => day + days) }
}

pub fn Shift.typed(self) -> Text {
  [first, last] = [@first, @last].map(
    end => end.map(day => "{time.Date.from_day_number(day)}") else ""
  ) else panic("two")
  names = ["mon", "tue", "wed", "thu", "fri", "sat", "sun"]
  dates = if @first is none and @last is none { "" } else { "{first}..{last}" }
  "{dates} {@weekdays.map(at => names[at]).join(",")}"
}

pub fn Task.is_at(self, place: Place) -> Bool {
  @low.0 <= place.0 <= @high.0 and @low.1 <= place.1 <= @high.1 and @low.2 <= place.2 <= @high.2
}

pub fn Task.blocks(self, day: Int, has_cart: Bool, place: Place) -> Bool {
  is_in_the_way = @kind == "trench" or @kind == "crane" or (@kind == "stairs" and has_cart)
  is_in_the_way and @is_at(place) and day >= @first and day <= @last
}

fn Task.lifts(self, has_cart: Bool, here: Place, there: Place) -> Bool {
  here.2 != there.2
    and @is_at(here)
    and @is_at(there)
    and (@kind == "hoist" or (@kind == "stairs" and not has_cart))
}

pub fn World.around(self, place: Place) -> List<(Text, Place)> {
  (x, y, z) = place
  all: List<(Text, Place)> = [
    ("e", (x + 1, y, z)),
    ("w", (x - 1, y, z)),
    ("s", (x, y + 1, z)),
    ("n", (x, y - 1, z)),
    ("u", (x, y, z + 1)),
    ("d", (x, y, z - 1)),
  ]
  all.filter(
    ((_, to)) => 1 <= to.0 <= side
      and 1 <= to.1 <= side
      and 0 <= to.2 < floor_count
      and not @walls.has(to)
  )
}

// Returns the tasks that stop a step, or none if nothing does.
pub fn World.stoppers(self, day: Int, has_cart: Bool, here: Place, there: Place) -> List<Int>? {
  is_stranded = here.2 != there.2
    and not @tasks.any(task => task.lifts(has_cart, here, there) and task.first <= day <= task.last)
  var found = List<Int>()
  for id, task in @tasks {
    if task.blocks(day, has_cart, there) or (is_stranded and task.lifts(has_cart, here, there)) {
      found.push(id)
    }
  }

  if found.is_empty() and not is_stranded { none } else { found }
}

pub fn World.culprits(self, day: Int, has_cart: Bool, path: [Place]) -> List<Int> {
  var found = List<Int>(), here = gate
  for there in path {
    for id in @stoppers(day, has_cart, here, there) else [] { found.push_unique(id) }
    here = there
  }

  found.sorted()
}

pub fn World.fewest_steps(self, day: Int, has_cart: Bool, work: Place) -> Int? {
  if @stoppers(day, has_cart, gate, gate) is not none { return none }
  var reached: List<Place> = [gate], count = 0
  while not reached.has(work) {
    before = copy reached
    for here in before {
      for (_, there) in @around(here) {
        if @stoppers(day, has_cart, here, there) is none { reached.push_unique(there) }
      }
    }

    if reached.size == before.size { return none }
    count += 1
  }

  count
}

// Some choice of dates would open the path.
pub fn World.fits(self, has_cart: Bool, path: [Place]) -> Bool {
  every i in 1..path.size {
    not @walls.has(path[i]) and @could_step(has_cart, path[i - 1], path[i])
  }
}

pub fn World.floors_text(self) -> Text {
  var text = ""
  for z in 0..floor_count {
    text.add("floor F{z}\n")
    for y in 1..=side {
      for x in 1..=side {
        text.add(if (x, y, z) == gate { "G" } else if @walls.has((x, y, z)) { "#" } else { "." })
      }

      text.add("\n")
    }
  }

  text
}

fn Task.line(self, id: Int) -> Text {
  "T{id},{@kind},{@first},{@last},F{@low.2}..F{@high.2},{@low.0}..{@high.0},{@low.1}..{@high.1}"
}

fn World.job_lines(self) -> List<Text> { List.filled_by(@tasks.size, id => @tasks[id].line(id)) }

pub fn World.schedule_text(self) -> Text { samples.schedule_of(@job_lines().map(line => line[..])) }

pub fn World.site(self) -> Site {
  samples.site_of(@floors_text(), @job_lines().map(line => line[..]))
}

test "every day of the survey matches the model" (seed: Int) {
  var rng = random.new(seed)
  world = random_world(edit rng)
  site = world.site()
  loads = [false, true, true, false]
  walks = loads.map(has_cart => wander(world, has_cart, edit rng))
  routes = List.filled_by(loads.size, at => samples.route_of(site, walks[at].0, loads[at]))
  (first_day, last_day) = (world.first_day(), world.last_day())

  for at, surveyed in outlook.survey(site, routes) {
    path = walks[at].1
    expect surveyed.fit is :whole
    for day in first_day - 1..=last_day + 1 {
      culprits = if first_day <= day <= last_day {
        world.culprits(day, loads[at], path)
      } else {
        []
      }

      blockage = surveyed.blockage_on(day) else {
        expect culprits.is_empty()
        continue
      }

      expect blockage.trouble.causes.map(id => Int(id)).sorted() == culprits
      expect blockage.trouble.detour.map(way => way.path.size - 1)
        == world.fewest_steps(day, loads[at], path[path.size - 1])
      if blockage.trouble.detour is some(way) {
        places = way.path.map(spot => (spot.column + 1, spot.row + 1, spot.floor))
        expect world.culprits(day, loads[at], places).is_empty()
      }
    }
  }
}

// Takes a step that has to be open on that day.
fn World.step(self, day: Int, has_cart: Bool, here: Place, direction: Str) -> Place {
  (_, there) = @around(here).first_where(((letter, _)) => direction.starts_with(letter))
    else panic("the directions leave the plan")
  expect @stoppers(day, has_cart, here, there) is none
  there
}

// Does what the directions say, as a crew would on that day, and returns where it ends up. Each
// climb has to name the first task that serves it.
fn World.follow(self, day: Int, has_cart: Bool, directions: Str) -> Place {
  var here = gate
  for leg in directions.trim_prefix("From the gate: ").trim_suffix(".").split_text(", ") {
    match leg.words().list() {
      [count, direction] => for _ in 0..(count.to_int() else panic("that's no count")) {
        here = @step(day, has_cart, here, direction)
      }
      [direction, "by", name, "to", floor] => while "F{here.2}" != floor {
        there = @step(day, has_cart, here, direction)
        serving = @tasks.find_where(task => {
          task.lifts(has_cart, here, there) and task.first <= day <= task.last
        })

        expect serving.map(id => "T{id}") == name
        here = there
      }
      else => panic("that's no leg")
    }
  }

  here
}

fn World.check_directions(self, site: Site, route: Route, work: Place, shift: Shift = Shift {}) {
  surveyed = outlook.survey(site, [route])[0]
  blockages = surveyed.blockages
  sentences = blockages.map(blocked => wording.blockage_in_full(site, surveyed, blocked))
  for at, blocked in blockages {
    if blocked.status() is :detour {
      for day in blocked.first..=blocked.last {
        if shift.has(day) {
          expect @follow(day, route.has_cart, sentences[at][2]) == work
        }
      }
    }

    // Days off, or the same jobs in another order, are no reason to split a blockage.
    if at > 0 and every day in blockages[at - 1].last + 1..blocked.first { not shift.has(day) } {
      earlier = blockages[at - 1].trouble

      // The earlier one is worded for these dates, so that a job's "not in until" isn't a change.
      expect earlier.causes.sorted() != blocked.trouble.causes.sorted()
        or wording.blockage_in_full(site, surveyed, outlook.Blockage {
          ..blocked,
          trouble: earlier,
        })[1..] != sentences[at][1..]
    }
  }
}

test "directions hold on every day of their blockage, and none is split needlessly" (seed: Int) {
  var rng = random.new(seed), world = random_world(edit rng)
  add_shafts(edit world, edit rng)
  site = world.site()
  for has_cart in [false, true, true, false] {
    (letters, path) = wander(world, has_cart, edit rng)
    if letters.is_empty() { continue }  // A route can't end at the gate.
    world.check_directions(site, samples.route_of(site, letters, has_cart), path[path.size - 1])
  }
}

// Returns the tasks that a cut-off crew would run into, as it left the part of the site that it can
// get to for the last time, on some way to its work that none of the culprits breaks.
fn World.barriers(self, day: Int, has_cart: Bool, work: Place, culprits: [Int]) -> List<Int> {
  if not @in_reach([], day, has_cart, gate).has(work) { return [] }  // No dates would open a way.
  if @stoppers(day, has_cart, gate, gate) is some(on_gate) { return on_gate }
  reached = @flood(gate, (here, there) => @stoppers(day, has_cart, here, there) is none)
  beyond = @flood(work, (there, here) => {
    not reached.has(here) and @could_pass(culprits, day, has_cart, here, there)
  })

  var found = List<Int>()
  for here in reached {
    for (_, there) in @around(here) {
      if not beyond.has(there) or not @could_pass(culprits, day, has_cart, here, there) { continue }
      for id in @stoppers(day, has_cart, here, there) else [] { found.push_unique(id) }
    }
  }

  found
}

pub fn World.could_step(self, has_cart: Bool, here: Place, there: Place) -> Bool {
  here.2 == there.2 or @tasks.any(task => task.lifts(has_cart, here, there))
}

// The step would be possible if only these tasks could stop it.
fn World.could_pass(self, ids: [Int], day: Int, has_cart: Bool, here: Place, there: Place) -> Bool {
  @could_step(has_cart, here, there) and not @is_stopped_by(ids, day, has_cart, here, there)
}

fn World.flood(self, start: Place, may_step: fn(Place, Place) -> Bool) -> List<Place> {
  var found: List<Place> = [start], done = 0
  while done < found.size {
    here = found[done]
    for (_, there) in @around(here) {
      if may_step(here, there) { found.push_unique(there) }
    }

    done += 1
  }

  found
}

// Every day of a world is in January 1970, which began on a Thursday.
fn period(first: Int, last: Int) -> Text {
  if first == last { "{first + 1} Jan 1970" } else { "{first + 1}–{last + 1} Jan 1970" }
}

pub fn World.week(self, day: Int) -> Int { (day + 3) / 7 - (@first_day() + 3) / 7 + 1 }

pub fn World.first_day(self) -> Int {
  @tasks.map(task => task.first).min() else panic("there are tasks")
}

pub fn World.last_day(self) -> Int {
  @tasks.map(task => task.last).max() else panic("there are tasks")
}

// Says why each of the tasks is in the way on those days.
fn World.blame(self, days: [Int], ids: [Int]) -> List<Text> {
  phrases = ids.map(id => {
    task = @tasks[id]
    (is_early, is_late) = (days.any(day => day < task.first), days.any(day => day > task.last))
    reason = if is_early and is_late {
      "{task.kind}, not in until {period(task.first, task.first)}, gone after {period(task.last, task.last)}"
    } else if is_early {
      "{task.kind}, not in until {period(task.first, task.first)}"
    } else if is_late {
      "{task.kind}, gone after {period(task.last, task.last)}"
    } else {
      title = task.kind.replace("crane", "crane lift").replace("stairs", "stairs, no carts")
      "{title}, {period(task.first, task.last)}"
    }

    "T{id} ({reason})"
  })

  phrases.sorted()
}

fn blamed_in(sentence: Str) -> List<Text> {
  list = sentence.cut_text(" by ").1 else return []
  list.trim_suffix(".").split_text("; ").map(phrase => "{phrase}").sorted()
}

// `path` has the places of the route.
fn World.check_report(self, site: Site, route: Route, path: [Place], shift: Shift = Shift {}) {
  (has_cart, work) = (route.has_cart, path[path.size - 1])
  fits = @fits(has_cart, path)
  report = report_text.write(site, outlook.survey(site, [route]))
  expect report.contains("The route no longer fits the site") == not fits
  var reported = List<Int>()
  for entry in report.split_text("  Week ").list()[1..] {
    [heading, blocked_by, remedy, ..] = entry.lines() else panic("the entry is cut short")
    (weeks, some(dates)) = heading.cut_text(", ") else panic("there are no dates")
    (numbers, some(tally)) = dates.cut_text(" Jan 1970") else panic("there's no month")
    (first, last) = parse_range(numbers)
    days = @days().filter(day => first - 1 <= day < last and shift.has(day))
    expect (days.first(), days.last()) == (some(first - 1), some(last - 1))
    expect tally
      == if shift == Shift {} {
        ""
      } else {
        " ({days.size} working day{if days.size > 1 { "s" } else { "" }})"
      }

    expect parse_range(weeks) == (@week(first - 1), @week(last - 1))
    expect (blocked_by.trim() == "The saved route no longer fits.") == not fits
    for day in days {
      reported.push(day)
      culprits = if fits { @culprits(day, has_cart, path) } else { [] }
      expect blamed_in(blocked_by) == @blame(days, culprits)
      if @fewest_steps(day, has_cart, work) is some(count) {
        expect remedy.trim().starts_with("Shortest detour: {count} step")
        expect remedy.cut('(').1?.trim_suffix(").").to_int() == count - (path.size - 1)
      } else {
        others = @barriers(day, has_cart, work, culprits).filter(id => not culprits.has(id))
        expect remedy.trim().starts_with("Cut off: ") and blamed_in(remedy) == @blame(days, others)
      }
    }
  }

  is_placed = not @walls.has(work)
  worked = @days().filter(day => shift.has(day))
  expect report.contains("None of its days") == worked.is_empty()
  expect report.contains("is clear") == (fits and reported.is_empty() and not worked.is_empty())
  expect reported
    == worked.filter(day => is_placed and not (fits and @culprits(day, has_cart, path).is_empty()))
}

test "the printed report has each blocked day once, with its week and just the jobs to blame" (
  seed: Int,
) {
  var rng = random.new(seed), world = random_world(edit rng)
  if rng.below(2) == 0 { add_shafts(edit world, edit rng) }
  site = world.site()
  for has_cart in [false, true] {
    (letters, path) = wander(world, has_cart, edit rng)
    world.check_report(site, samples.route_of(site, letters, has_cart), path)
  }
}

test "however the site is revised under a route, each day is reported if its work can be placed" (
  seed: Int,
) {
  var rng = random.new(seed), world = random_world(edit rng)
  if rng.below(3) > 0 { add_shafts(edit world, edit rng) }
  for has_cart in [false, true, true, false] {
    (letters, path) = wander(world, has_cart, edit rng)
    if letters.is_empty() { continue }  // A route can't end at the gate.
    route = samples.route_of(world.site(), letters, has_cart)
    var revised = copy world
    revise(edit revised, path, edit rng)
    site = revised.site()
    revised.check_report(site, route, path)
    revised.check_directions(site, route, path[path.size - 1])
  }
}

test "a route with a When is reported on just its working days, whether or not it fits" (
  seed: Int,
) {
  var rng = random.new(seed), world = random_world(edit rng)
  if rng.below(3) > 0 { add_shafts(edit world, edit rng) }
  for has_cart in [false, true, true, false] {
    (letters, path) = wander(world, has_cart, edit rng)
    if letters.is_empty() { continue }  // A route can't end at the gate.
    shift = random_shift(edit rng)
    route = Route {
      ..samples.route_of(world.site(), letters, has_cart),
      when: when.parse(shift.typed()),
    }

    var revised = copy world
    if rng.below(2) == 0 { revise(edit revised, path, edit rng) }
    site = revised.site()
    revised.check_report(site, route, path, shift)
    revised.check_directions(site, route, path[path.size - 1], shift)
  }
}

// Reads "3" or "3–5".
fn parse_range(text: Str) -> (Int, Int) {
  (low, high) = text.cut_text("–")
  (
    low.to_int() else panic("that's no number"),
    (high else low).to_int() else panic("that's no number"),
  )
}

pub fn World.days(self) -> List<Int> {
  List.filled_by(@last_day() - @first_day() + 1, at => @first_day() + at)
}

// Says whether the task breaks some way to the work that none of the culprits does.
fn World.matters(self, id: Int, day: Int, has_cart: Bool, work: Place, culprits: [Int]) -> Bool {
  if @is_stopped_by(culprits, day, has_cart, gate, gate) { return false }
  @in_reach(culprits, day, has_cart, gate).any(here => @around(here).any(((_, there)) => {
    @could_pass(culprits, day, has_cart, here, there)
      and @is_stopped_by([id], day, has_cart, here, there)
      and @in_reach(culprits, day, has_cart, there).has(work)
  }))
}

// Returns the places that a crew could get to if only these tasks stopped it.
fn World.in_reach(self, ids: [Int], day: Int, has_cart: Bool, start: Place) -> List<Place> {
  @flood(start, (here, there) => @could_pass(ids, day, has_cart, here, there))
}

fn World.is_stopped_by(
  self,
  ids: [Int],
  day: Int,
  has_cart: Bool,
  here: Place,
  there: Place,
) -> Bool {
  (@stoppers(day, has_cart, here, there) else []).any(id => ids.has(id))
}

test "each job that's blamed for the other ways breaks one that the route's own blockers don't" (
  seed: Int,
) {
  var rng = random.new(seed), world = random_world(edit rng)
  add_shafts(edit world, edit rng)
  site = world.site()
  for has_cart in [false, true, true, false] {
    (letters, path) = wander(world, has_cart, edit rng)
    route = samples.route_of(site, letters, has_cart)
    surveyed = outlook.survey(site, [route])[0]
    for blocked in surveyed.blockages {
      culprits = world.culprits(blocked.first, has_cart, path)
      remedy = wording.blockage(site, surveyed, blocked)[1]
      for id in 0..world.tasks.size {
        if remedy.contains("T{id} (") {
          expect world.matters(id, blocked.first, has_cart, path[path.size - 1], culprits)
        }
      }
    }
  }
}
