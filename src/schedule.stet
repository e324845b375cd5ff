// Reads schedule.csv, and refuses a job that doesn't fit the plan.
import csv
import time
import ./grid { Spot }
import ./job { Day, Job, Kind, Span }
import ./mistake { Mistake }
import ./plan { Plan }
import ./rules

const headings = ["job", "kind", "first", "last", "floors", "columns", "rows"]
const line_breaks = ascii_set("\r\n")
const cell_ends = ascii_set(",\r\n")

pub type Jobs = List<Job> where not it.is_empty()

pub fn parse(text: Str, plan: Plan) -> Jobs {
  claim if succeeds {
    every job in result { rules.joins_its_floors(plan, job) }
  }

  check_quotes(text)
  jobs = parse_rows(text, plan) catch csv.ParseError(e) {
    fail Mistake.at(e.line, "{e.kind.message()}")
  }

  if jobs.is_empty() { fail Mistake { message: "there are no jobs" } }
  jobs
}

// A stray quote, such as a ditto mark, opens a cell that runs on to the next one. That's valid CSV,
// so it's known by the job's kind inside it. This covers the heading, and rows of the wrong length.
fn check_quotes(text: Str) {
  var reader = csv.reader(text, ',')

  // What isn't valid CSV is left for `parse_rows`, which gives the mistakes in order.
  while reader.next() catch csv.ParseError(_) { false } {
    var line: Int = reader.line
    for contents in reader.row {
      if takes_in_job(contents) { fail Mistake.at(line, "a quote here takes in another job") }
      line += contents.count("\n")
    }
  }
}

fn takes_in_job(contents: Str) -> Bool {
  contents.find_in(line_breaks) is not none
    and contents.split_in(cell_ends).any(piece => parse_kind(piece) is not none)
}

fn parse_kind(text: Str) -> Kind? { Kind.from_name(text.trim().lower_ascii()) }

fn parse_rows(text: Str, plan: Plan) -> List<Job> {
  claim if succeeds {
    every job in result { rules.joins_its_floors(plan, job) }
  }

  var reader = csv.named_reader(text, ','), jobs = List<Job>()
  reader.rename_columns(name => name.trim().lower_ascii())
  for heading in headings {
    if not reader.names.has(heading) { fail Mistake.at(1, "no column is headed `{heading}`") }
  }

  while reader.next() {
    // A spreadsheet saves an empty row as a line of commas.
    if reader.row.all(text_of_cell => text_of_cell.is_blank()) { continue }
    jobs.push(parse_job(reader, plan) catch e { fail Mistake.at(reader.line, e.message) })
  }

  jobs
}

fn cell(reader: csv.Reader, heading: Str) -> Text {
  (reader.get(heading) else panic("the headings were checked")).trim()
}

fn parse_job(reader: csv.Reader, plan: Plan) -> Job {
  claim if succeeds { rules.joins_its_floors(plan, result) }

  name = cell(reader, "job")
  if not mistake.is_name(name) {
    fail Mistake { message: "the job needs a name, on one line" }
  }

  kind = parse_kind(cell(reader, "kind"))
    else fail Mistake { message: "`kind` has to be trench, crane, stairs or hoist" }

  first = parse_day(reader, "first")
  last = parse_day(reader, "last")
  if last < first { fail Mistake { message: "`last` is before `first`" } }

  (column_count, row_count) = plan.extent()
  floors = parse_span(cell(reader, "floors"), floor => plan.find_floor(floor))
    else fail Mistake { message: "`floors` has to be a floor's name, or two as in Lower..Upper" }

  columns = parse_squares(reader, "columns", column_count)
  rows = parse_squares(reader, "rows", row_count)
  parsed = Job { name, kind, first, last, floors, rows, columns }
  check_fit(parsed, plan)
  parsed
}

fn parse_day(reader: csv.Reader, heading: Str) -> Day {
  date = time.Date.parse(cell(reader, heading))
    else fail Mistake { message: "`{heading}` has to be a date such as 2027-03-01" }
  date.day_number()
}

// The file counts squares from 1, as the map's rulers do.
fn parse_squares(reader: csv.Reader, heading: Str, count: Int) -> Span {
  span = parse_span(cell(reader, heading), digits => {
    number = try digits.to_int()
    if 1 <= number <= count { Size.of(number - 1) } else { none }
  })

  span else fail Mistake {
    message: "`{heading}` has to be a number from 1 to {count}, or two as in Low..High",
  }
}

// Reads either one value or `low..high`.
fn parse_span(text: Str, parse_end: fn(Str) -> Size?) -> Span? {
  (low_text, high_text) = text.cut_text("..")
  low = try parse_end(low_text.trim())
  high = try parse_end((high_text else low_text).trim())
  if low <= high { Span { low, high } } else { none }
}

// A job in the wrong place would silently block nobody, or carry nobody.
fn check_fit(scheduled: Job, plan: Plan) {
  claim if succeeds { rules.joins_its_floors(plan, scheduled) }

  if scheduled.kind.is_closure {
    if every floor in scheduled.floors.low..=scheduled.floors.high {
      not has_ground(scheduled, floor, plan)
    } {
      fail Mistake { message: "it closes no square that can be walked on" }
    }

    return
  }

  if scheduled.floors.low == scheduled.floors.high {
    fail Mistake { message: "stairs and hoists need two floors or more, as in Lower..Upper" }
  }

  for floor in scheduled.floors.low..=scheduled.floors.high {
    if not has_ground(scheduled, floor, plan) {
      fail Mistake { message: "it has nowhere to land on {plan.floor_names[floor]}" }
    }
  }

  for floor in scheduled.floors.low..scheduled.floors.high {
    if not has_climb(scheduled, floor, plan) {
      (lower, upper) = (plan.floor_names[floor], plan.floor_names[floor + 1])
      fail Mistake { message: "its landings on {lower} and {upper} don't line up" }
    }
  }
}

// A climb goes straight up, so it needs a square that has ground on this floor and the next.
fn has_climb(scheduled: Job, floor: Int, plan: Plan) -> Bool {
  any row in scheduled.rows.low..=scheduled.rows.high {
    any column in scheduled.columns.low..=scheduled.columns.high {
      plan.is_ground(Spot { floor, row, column })
        and plan.is_ground(Spot { floor: floor + 1, row, column })
    }
  }
}

fn has_ground(scheduled: Job, floor: Int, plan: Plan) -> Bool {
  any row in scheduled.rows.low..=scheduled.rows.high {
    any column in scheduled.columns.low..=scheduled.columns.high {
      plan.is_ground(Spot { floor, row, column })
    }
  }
}
