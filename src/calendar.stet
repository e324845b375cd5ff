// Days and weeks as the site manager reads them.
import json { Json }
import time
import zone
import ./job { Day }

fn format(pattern: Str, day: Day) -> Text {
  zone.format(pattern, time.Date.from_day_number(day).start_of_day())
}

pub fn date(day: Day) -> Text { format("%a %-d %b %Y", day) }

pub fn short_date(day: Day) -> Text { format("%-d %b", day) }

// Leaves out of the first date what the second repeats, as in "8–19 Mar 2027".
pub fn period(first: Day, last: Day) -> Text {
  end = format("%-d %b %Y", last)
  if first == last { return end }
  if format("%Y %m", first) == format("%Y %m", last) { return "{format("%-d", first)}–{end}" }
  if format("%Y", first) == format("%Y", last) { return "{short_date(first)}–{end}" }
  "{format("%-d %b %Y", first)}–{end}"
}

// Day 4 was Monday 5 January 1970.
spec fn is_monday(day: Int) -> Bool { (day - 4) % 7 == 0 }

pub table Weekday | title: Str {
  monday          | "Mon"
  tuesday         | "Tue"
  wednesday       | "Wed"
  thursday        | "Thu"
  friday          | "Fri"
  saturday        | "Sat"
  sunday          | "Sun"
}

pub Weekday is Json

pub spec fn falls_on(named: Weekday, day: Int) -> Bool { is_monday(day - Int(named)) }

pub fn weekday(day: Day) -> Weekday {
  claim every named: Weekday { falls_on(named, day) == (named == result) }

  Weekday.all[day - monday(day)]
}

// Weeks begin on Monday, and the one that has `start` in it is week 1.
pub spec fn is_in_week(start: Int, week: Int, day: Int) -> Bool {
  any back in 0..7 {
    is_monday(start - back) and 7 * (week - 1) <= day - (start - back) < 7 * week
  }
}

pub fn week(start: Day, day: Day) -> Int {
  claim every number: Int { is_in_week(start, number, day) == (number == result) }

  (monday(day) - monday(start)) / 7 + 1
}

// Returns the week's Monday and its Sunday.
pub fn days_of_week(start: Day, week: Int) -> (Int, Int) {
  claim every day: Int {
    is_in_week(start, week, day) == (result.0 <= day <= result.1)
  }

  first = monday(start) + 7 * (week - 1)
  (first, first + 6)
}

// Day 0 was a Thursday.
fn monday(day: Day) -> Int {
  claim is_monday(result) and day - 7 < result <= day

  day - (day + 3).floor_mod(7)
}

expect date(0) == "Thu 1 Jan 1970"
expect period(0, 0) == "1 Jan 1970" and period(0, 4) == "1–5 Jan 1970"
expect period(0, 31) == "1 Jan–1 Feb 1970" and period(-1, 0) == "31 Dec 1969–1 Jan 1970"
expect [0, 3, 4, 10, 11].map(day => week(0, day)) == [1, 1, 2, 2, 3]
expect week(-4, -3) == 2
expect days_of_week(0, 1) == (-3, 3) and days_of_week(4, 2) == (11, 17)

test "a week runs from a day that's printed as Monday to one that's printed as Sunday" (
  start: i16,
  number: u8,
) {
  (first, last) = days_of_week(start, number)
  expect date(first).starts_with("Mon") and date(last).starts_with("Sun")
}

test "a date is printed with its weekday" (day: Day) {
  expect date(day).starts_with(weekday(day).title)
}
