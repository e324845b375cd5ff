// Days and weeks as the site manager reads them.
import time
import zone
import ./job { Day }

fn format(pattern: Str, day: Day) -> Text {
  zone.format(pattern, time.Date.from_day_number(day).start_of_day())
}

pub fn date(day: Day) -> Text { format("%a %-d %b %Y", day) }

pub fn short_date(day: Day) -> Text { format("%-d %b", day) }

// Leaves out of the first date what the second repeats, as in "8–19 Mar 2027".
pub fn period(first: Day, last: Day) -> Text {
  end = format("%-d %b %Y", last)
  if first == last { return end }
  if format("%Y %m", first) == format("%Y %m", last) { return "{format("%-d", first)}–{end}" }
  if format("%Y", first) == format("%Y", last) { return "{short_date(first)}–{end}" }
  "{format("%-d %b %Y", first)}–{end}"
}

// Weeks begin on Monday, and the one that has `start` in it is week 1.
pub fn week(start: Day, day: Day) -> Int { (monday(day) - monday(start)) / 7 + 1 }

// Day 0 was a Thursday.
pub fn monday(day: Day) -> Int { day - (day + 3).floor_mod(7) }

expect date(0) == "Thu 1 Jan 1970"
expect period(0, 0) == "1 Jan 1970" and period(0, 4) == "1–5 Jan 1970"
expect period(0, 31) == "1 Jan–1 Feb 1970" and period(-1, 0) == "31 Dec 1969–1 Jan 1970"
expect [0, 3, 4, 10, 11].map(day => week(0, day)) == [1, 1, 2, 2, 3]
expect week(-4, -3) == 2
