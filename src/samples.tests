// Small sites for the tests. In their schedules, a date may be just a day of January 1970, counted
// from 0.
import time
import ./grid { Direction, Spot }
import ./plan { Plan }
import ./route { Route }
import ./schedule
import ./site { Site, Source }
import ./when

// Each job is a line of schedule.csv, which may have numbers for its dates.
pub fn site_of(floors: Str, jobs: [Str]) -> Site {
  (plan, text) = (Plan.parse(floors), schedule_of(jobs))
  Site.new(Source { floors, schedule: text }, plan, schedule.parse(text, plan))
}

pub fn schedule_of(jobs: [Str]) -> Text {
  var text = "job,kind,first,last,floors,columns,rows\n"
  for line in jobs {
    var cells: List<Text> = line.split(',').map(cell => "{cell}")
    for at in 2..=3 {
      if cells[at].to_int() is some(day) { cells[at] = "{time.Date.from_day_number(day)}" }
    }

    text.add("{cells.join(",")}\n")
  }

  text
}

// The column and the row count from 1, as in a schedule.
pub fn spot(column: Int, row: Int, floor: Int = 0) -> Spot {
  Spot { floor, row: row - 1, column: column - 1 }
}

// A yard with a way around each side of a block, and a deck above it.
pub const yard_floors = """
  floor Yard
  G....
  .###.
  .....
  floor Deck
  .....
  .....
  """

pub const yard_jobs: List<Str> = [
  "Drain,trench,3,6,Yard,3,1",
  "Steel,crane,5,5,Yard,2..3,3",
  "Tower,stairs,0,9,Yard..Deck,5,2",
  "Goods,hoist,2,7,Yard..Deck,4,1",
]

pub fn yard() -> Site { site_of(yard_floors, yard_jobs) }

// A site where a hired hoist gives way to stairs in the same place, after the goods hoist has gone.
pub const block_floors = "floor Ground\nG....\nfloor Level 1\n....."
pub const goods_hoist = "Goods hoist,hoist,2027-03-01,2027-03-07,Ground..Level 1,2,1"
pub const hired_hoist = "Hired hoist,hoist,2027-03-01,2027-03-14,Ground..Level 1,5,1"
pub const core_stair = "Core stair,stairs,2027-03-15,2027-03-28,Ground..Level 1,5,1"

pub fn block() -> Site {
  site_of(block_floors, [goods_hoist, hired_hoist, core_stair])
}

// Jobs for the same floors, after the goods hoist has been moved from column 3, where a route of
// "eeuw" went up by it.
pub const moved_hoist = "Goods hoist,hoist,2027-03-01,2027-03-14,Ground..Level 1,4,1"
pub const lasting_stair = "Core stair,stairs,2027-03-01,2027-03-21,Ground..Level 1,5,1"

// A site for Pavers, who are blocked across the first weekend of March 2027.
pub const paving_floors = "floor Ground\nG..\n...\nfloor Level 1\n...\n..."

pub const paving_jobs: List<Str> = [
  "Hoist,hoist,2027-03-01,2027-03-28,Ground..Level 1,3,2",
  "Drain,trench,2027-03-04,2027-03-09,Ground,2,1",
  "Lift,crane,2027-03-06,2027-03-07,Ground,1..3,2",
  "Planks,crane,2027-03-17,2027-03-18,Level 1,1,1..2",
]

pub fn paving() -> Site { site_of(paving_floors, paving_jobs) }

// The same without the drain and the lift, so that nothing on the ground is ever closed.
pub const quiet_jobs: List<Str> = [paving_jobs[0], paving_jobs[3]]

pub fn quiet_paving() -> Site { site_of(paving_floors, quiet_jobs) }

// The Pavers' hoist has moved one square west, from under a route of "seeuww".
pub fn paving_with_moved_hoist() -> Site {
  hoist: List<Str> = ["Hoist,hoist,2027-03-01,2027-03-28,Ground..Level 1,2,2"]
  site_of(paving_floors, hoist + paving_jobs[1..])
}

// A floor has been put in below Level 1, and has taken its number.
pub fn paving_with_mezz() -> Site {
  site_of("floor Ground\nG..\n...\nfloor Mezz\n...\n...\nfloor Level 1\n...\n...", paving_jobs)
}

// Returns the site with a floor renamed in both of its files.
pub fn with_floor_renamed(site: Site, was: Str, now: Str) -> Site {
  schedule_text = site.source.schedule.replace(was, now)
  site_of(site.source.floors.replace(was, now), schedule_text.lines()[1..])
}

// `days` is the route's When, as it's typed.
pub fn pavers(letters: Str, days: Str, has_cart: Bool = false, crew: Str = "Pavers") -> Route {
  Route { ..route_of(paving(), letters, has_cart, crew), when: when.parse(days) }
}

// `letters` has the first letter of each step's direction.
pub fn route_of(site: Site, letters: Str, has_cart: Bool = false, crew: Str = "Fitters") -> Route {
  var path: List<Spot> = [site.plan.gate]
  for letter in letters.bytes {
    direction =
      Direction.all.first_where(it => it.name[0] == letter) else panic("that's no direction")
    path.push(path[path.size - 1].after(direction))
  }

  Route { crew, has_cart, path, floor_names: site.plan.floor_names }
}

// Two of the Pavers' routes, which share no day. The drain blocks one, and the planks the other.
pub fn on_ground() -> Route { pavers("ee", "..2027-03-12 Mon..Fri") }

pub fn upstairs() -> Route { pavers("seeuww", "2027-03-15..2027-03-19", has_cart: true) }

// The Pavers' route for the first week of the schedule.
pub fn first_week() -> Route { pavers("ee", "2027-03-01..2027-03-05 Mon..Fri") }

// A route that has no last date.
pub fn tilers() -> Route { pavers("ee", "2027-03-08.. Mon..Fri", crew: "Tilers") }

// Routes to move, in the order that Tab takes them. The Pavers have one for each of the first two
// weeks, and the Labourers' has no dates.
pub fn four_routes() -> List<Route> {
  second_week = pavers("seeuww", "2027-03-08..2027-03-12", has_cart: true)
  [first_week(), second_week, tilers(), pavers("s", "", crew: "Labourers")]
}
