// One line of the schedule.
import time
import ./grid { Spot }

// A date, as a count of days.
pub type Day = time.DayNumber

// Trenches and crane lifts close their area. Stairs and hoists join the floors of theirs.
pub table Kind | title: Str   | is_closure: Bool {
  trench       | "trench"     | true
  crane        | "crane lift" | true
  stairs       | "stairs"     | false
  hoist        | "hoist"      | false
}

pub fn Kind.admits(self, has_cart: Bool) -> Bool {
  match self {
    :trench | :crane => false
    :stairs => not has_cart
    :hoist => true
  }
}

// Both ends are included.
pub data Span { low: Size, high: Size } where low <= high

pub fn Span.has(self, number: Int) -> Bool { @low <= number <= @high }

pub data Job {
  name: Text,
  kind: Kind,
  first: Day,
  last: Day,
  floors: Span,
  rows: Span,
  columns: Span,
} where first <= last

pub fn Job.is_on(self, day: Day) -> Bool { @first <= day <= @last }

pub fn Job.covers(self, spot: Spot) -> Bool {
  @floors.has(spot.floor) and @rows.has(spot.row) and @columns.has(spot.column)
}

// Says whether the job keeps a crew out of its area on that day.
pub fn Job.shuts(self, day: Day, has_cart: Bool) -> Bool {
  @is_on(day) and not @kind.admits(has_cart)
}

// Says whether the job can take a crew from this square to its other floors, while it's on.
pub fn Job.carries(self, has_cart: Bool, spot: Spot) -> Bool {
  @kind.admits(has_cart) and @covers(spot)
}
