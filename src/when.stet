// The days on which a crew works a route.
import json { Json }
import time
import ./calendar { Weekday }
import ./job { Day }
import ./mistake { Mistake }

// The first and the last dates that there are.
pub const earliest: Day = -719_528
pub const latest: Day = 2_932_896

// The dates from `first` through `last` that fall on these weekdays. A part that's none sets no
// limit.
pub data Days { first: time.Date? = none, last: time.Date? = none, weekdays: List<Weekday>? = none }

pub Days is Json

pub type When = Days where not it.is_empty(), "has no working day"

// The date passes both parts.
pub spec fn includes(days: Days, day: Int) -> Bool {
  earliest <= day <= latest
    and (if days.first is some(first) { first.day_number() <= day })
    and (if days.last is some(last) { day <= last.day_number() })
    and if days.weekdays is some(weekdays) {
      any weekday in weekdays { calendar.falls_on(weekday, day) }
    }
}

pub fn Days.start(self) -> Day { @first?.day_number() else earliest }

fn Days.end(self) -> Day { @last?.day_number() else latest }

pub fn Days.has(self, day: Day) -> Bool {
  claim result == includes(self, day)

  @start() <= day <= @end() and @allows(calendar.weekday(day))
}

fn Days.allows(self, weekday: Weekday) -> Bool { @weekdays?.has(weekday) else true }

pub fn Days.is_empty(self) -> Bool {
  claim result == every day: Int { not includes(self, day) }

  @first_in(earliest, latest) is none
}

// Returns the first of these days from `first` through `last`.
pub fn Days.first_in(self, first: Int, last: Int) -> Day? {
  claim if result is some(found) { first <= found <= last and includes(self, found) }
  claim every day in first..=last {
    if includes(self, day) { result is some(found) and found <= day }
  }

  (start, end) = (max(first, @start()), min(last, @end()))
  if end < start { return none }

  // One week has every weekday in it.
  prove every day in start..=end {
    if includes(self, day) { includes(self, start + (day - start) % 7) }
  }

  for day in start..=min(start + 6, end) {
    if @has(day) { return day }
  }

  none
}

// Returns the last of these days from `first` through `last`.
pub fn Days.last_in(self, first: Int, last: Int) -> Day? {
  claim if result is some(found) { first <= found <= last and includes(self, found) }
  claim every day in first..=last {
    if includes(self, day) { result is some(found) and day <= found }
  }

  (start, end) = (max(first, @start()), min(last, @end()))
  if end < start { return none }
  prove every day in start..=end {
    if includes(self, day) { includes(self, end - (end - day) % 7) }
  }

  for day in reverse max(start, end - 6)..=end {
    if @has(day) { return day }
  }

  none
}

// Returns the days that are in both.
pub fn Days.shared_with(self, other: Days) -> Days {
  claim every day: Int {
    includes(result, day) == (includes(self, day) and includes(other, day))
  }

  Days {
    first: if @start() < other.start() { other.first } else { @first },
    last: if other.end() < @end() { other.last } else { @last },
    weekdays: Weekday.all.filter(weekday => @allows(weekday) and other.allows(weekday)),
  }
}

pub fn Days.count_in(self, first: Day, last: Day) -> Int {
  var count = 0
  for day in first..=last {
    if @has(day) { count += 1 }
  }

  count
}

pub fn Days.has_date(self) -> Bool { @first is not none or @last is not none }

// Which way dates move, by a week.
pub table Offset | days: Int {
  earlier        | -7
  later          | 7
}

// Returns none if a date, or every working day, would be off the calendar.
pub fn Days.moved(self, offset: Offset) -> When? {
  claim if result is some(days) { is_moved(self, days, offset) }

  // The crew neither gains nor loses a day, away from the ends of the calendar.
  claim if result is some(days) {
    every day in earliest + 7..=latest - 7 {
      includes(days, week_on(day, offset)) == includes(self, day)
    }
  }

  When.of(Days {
    first: if @first is some(date) { try date.plus_days(offset.days) } else { none },
    last: if @last is some(date) { try date.plus_days(offset.days) } else { none },
    weekdays: @weekdays,
  })
}

// Each date that's written is a week on, and all else is the same.
pub spec fn is_moved(was: Days, now: Days, offset: Offset) -> Bool {
  now.weekdays == was.weekdays
    and is_end_moved(was.first, now.first, offset)
    and is_end_moved(was.last, now.last, offset)
}

spec fn is_end_moved(was: time.Date?, now: time.Date?, offset: Offset) -> Bool {
  match was {
    some(date) => now is some(moved) and moved.day_number() == week_on(date.day_number(), offset)
    none => now is none
  }
}

spec fn week_on(day: Int, offset: Offset) -> Int {
  if offset is :later { day + 7 } else { day - 7 }
}

// Reads dates and then days of the week, as in "2027-03-08..2027-03-26 Mon..Fri". Blank is none.
pub fn parse(text: Str) -> When? {
  words = text.words().list()
  first_word = try words.first()
  has_dates = not first_word[0].is_letter()
  (first, last) = if has_dates { parse_dates(first_word) } else { (none, none) }
  rest = words[if has_dates { 1 } else { 0 }..].join(" ")
  days = Days { first, last, weekdays: if rest.is_empty() { none } else { parse_weekdays(rest) } }
  if days.end() < days.start() {
    fail Mistake { message: "The last date is before the first." }
  }

  if days.is_empty() {
    fail Mistake { message: "None of those dates is on those days of the week." }
  }

  some(days)
}

fn parse_dates(text: Str) -> (time.Date?, time.Date?) {
  if text == ".." {
    fail Mistake { message: "A range needs a date at one end or both." }
  }

  (first, last) = text.cut_text("..")
  (parse_end(first), parse_end(last else first))
}

// An end that's left off is none.
fn parse_end(text: Str) -> time.Date? {
  if text.is_empty() { return none }
  some(time.Date.parse(text)
    else fail Mistake { message: "\"{text}\" isn't a date such as 2027-03-08." })
}

fn parse_weekdays(text: Str) -> List<Weekday> {
  var named = List<Weekday>()
  for range in text.split(',') {
    (low, high) = range.cut_text("..")
    (first, last) = (Int(parse_weekday(low.trim())), Int(parse_weekday((high else low).trim())))
    if last < first {
      fail Mistake { message: "A range of days can't run past Sunday." }
    }

    named.extend(Weekday.all[first..=last])
  }

  Weekday.all.filter(weekday => named.has(weekday))
}

fn parse_weekday(name: Str) -> Weekday {
  found = Weekday.all.first_where(weekday => {
    name.equals_no_case_ascii(weekday.title) or name.equals_no_case_ascii(weekday.name)
  })

  found else fail Mistake { message: "\"{name}\" isn't a day such as Mon. Dates come first." }
}

// Writes the days as she would type them.
pub fn Days.typed(self) -> Text {
  (first, last) = (@first.map(date => "{date}") else "", @last.map(date => "{date}") else "")
  dates = if first == last { first } else { "{first}..{last}" }
  if @weekdays is none { dates } else { "{dates} {@weekday_ranges("..").join(",")}".trim() }
}

// Names each run of its weekdays, as in ["Mon", "Wed..Sat"].
pub fn Days.weekday_ranges(self, through: Str) -> List<Text> {
  Weekday.all.chunks_by(weekday => @allows(weekday)).filter(run => @allows(run[0])).map(run => {
    (first, last) = (run[0].title, run[run.size - 1].title)
    if run.size == 1 { "{first}" } else { "{first}{through}{last}" }
  })
}
