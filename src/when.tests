fn days_of(text: Str) -> Days { parse(text) else panic("it's blank") }

// 1 March 2027 is a Monday.
fn march(date: Int) -> Day {
  time.Date { year: 2027, month: 3, day: 1 }.day_number() + date - 1
}

// Returns the dates in the first half of March 2027 that the When has.
fn worked(text: Str) -> List<Int> {
  List.filled_by(15, at => at + 1).filter(date => days_of(text).has(march(date)))
}

test "the dates are one date or a range, which may leave an end off" {
  expect worked("2027-03-08") == [8] and worked("2027-03-08..2027-03-08") == [8]
  expect worked("2027-03-08..2027-03-10") == [8, 9, 10]
  expect worked("..2027-03-02") == [1, 2] and worked("2027-03-14..") == [14, 15]
}

test "the days are names or ranges between commas, in any case" {
  expect worked(each("Mon,Wed..Sat", "wed..SAT,mon,Fri", " Monday, Wed .. Saturday "))
    == [1, 3, 4, 5, 6, 8, 10, 11, 12, 13, 15]
  expect worked(each("Sun", "Sun..Sun")) == [7, 14]
}

test "a working day passes both parts, and blank is no When" {
  expect worked("2027-03-04..2027-03-09 Mon..Fri") == [4, 5, 8, 9]
  expect worked("2027-03-04.. Mon") == [8, 15]
  expect parse(each("", "  ")) is none
}

test "a When that can't be read, or has no working day, is refused with the reason" {
  (text, reason) = each(
    ("2027-03-09..2027-03-08", "The last date is before the first."),
    ("2027-02-30", "\"2027-02-30\" isn't a date"),
    ("2027-03-08..Fri", "\"Fri\" isn't a date"),
    ("..", "A range needs a date"),
    (".. Mon", "A range needs a date"),
    ("Fri..Mon", "A range of days can't run past Sunday."),
    ("Funday", "\"Funday\" isn't a day"),
    ("Mon..", "\"\" isn't a day"),
    ("Mon,", "\"\" isn't a day"),
    ("Mon Tue", "\"Mon Tue\" isn't a day"),
    ("Mon 2027-03-08", "\"Mon 2027-03-08\" isn't a day"),
    ("2027-03-06..2027-03-07 Mon..Fri", "None of those dates"),
    ("9999-12-31.. Sat", "None of those dates"),
  )
  expect parse(text) fails Mistake(refusal) and refusal.message.starts_with(reason)
}

test "a When is written as it was typed, with its days in order" {
  text = each("2027-03-08", "..2027-03-12 Mon..Fri", "0001-01-01.. Mon,Wed..Sat", "Mon..Sun")
  expect days_of(text).typed() == text
  expect days_of("sun,tue,monday").typed() == "Mon..Tue,Sun"
}

test "any When reads back from its text with the same days" (days: Days, day: Day) {
  if days.is_empty() { return }
  again = parse(days.typed()) else Days {}
  expect (again.first, again.last, again.has(day)) == (days.first, days.last, days.has(day))
}

test "no text makes it panic" (text: Text) {
  _ = parse(text) catch Mistake(_) { none }
}

test "the first and the last working day are found from any date, however far off" {
  expect days_of("2027-03-02.. Mon").first_in(earliest, latest) == march(8)
  expect days_of("Sun").first_in(march(1), march(7)) == march(7)
  expect days_of("Sun").first_in(march(1), march(6)) is none
  expect Days {}.first_in(earliest - 9, latest + 9) == earliest
  expect days_of("..2027-03-14 Mon").last_in(earliest, latest) == march(8)
  expect days_of("Sun").last_in(march(1), march(6)) is none
}

test "a move takes each date seven days on or back, and an end that's left off stays off" {
  (early, late) = each(
    ("2027-03-01..2027-03-05 Mon..Fri", "2027-03-08..2027-03-12 Mon..Fri"),
    ("2027-03-01.. Mon..Fri", "2027-03-08.. Mon..Fri"),
    ("..2027-12-31", "..2028-01-07"),
    ("2028-02-25", "2028-03-03"),
    ("0000-01-01..9999-12-24", "0000-01-08..9999-12-31"),
  )
  expect days_of(early).moved(:later)?.typed() == late
  expect days_of(late).moved(:earlier)?.typed() == early
}

test "neither a date nor the only working day can be moved off the calendar" {
  expect days_of(each("9999-12-25", "2027-03-01..9999-12-31", "9999-12-20.. Sat")).moved(:later)
    is none
  expect days_of(each("0000-01-07..", "..0000-01-07", "..0000-01-08 Mon")).moved(:earlier) is none
}

test "a When has a date if either end is written" {
  expect days_of(each("2027-03-08", "2027-03-08.. Mon", "..2027-03-08")).has_date()
  expect not days_of("Sat").has_date() and not Days {}.has_date()
}
