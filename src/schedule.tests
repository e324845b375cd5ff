import random

const header = "job,kind,first,last,floors,columns,rows\n"

fn yard() -> Plan { Plan.parse("floor Yard\nG..#\n....\nfloor Level 1\n.. .") }

fn refusal(text: Str) -> Text {
  _ = parse(text, yard()) catch e { return e.message }
  "accepted"
}

fn line_refusal(line: Str) -> Text { refusal(header + line).trim_prefix("line 2: ") }

test "a job is read, with its squares counted from 0" {
  jobs = parse(header + "Drain,trench,1970-01-02,1970-01-05,Yard,2..4,2", yard())
  expect jobs == [
    Job {
      name: "Drain",
      kind: :trench,
      first: 1,
      last: 4,
      floors: Span { low: 0, high: 0 },
      rows: Span { low: 1, high: 1 },
      columns: Span { low: 1, high: 3 },
    },
  ]
}

test "a spreadsheet's export is read, whatever its case, spacing and extra columns" {
  text = "\u{feff}Rows,Notes,Job, Kind,First,Last,Floors,Columns\r\n,,,,,,,\r\n"
    + "1,hired,\"Hoist, east\", Hoist ,2027-03-01,2027-03-01,yard .. level 1,2\r\n"
  [hoist] = parse(text, yard()) else panic("there's one job")
  expect hoist.name == "Hoist, east" and hoist.kind is :hoist
  expect hoist.floors == Span { low: 0, high: 1 }
}

test "a range from a floor whose name ends in a full stop is read with a space before its .." {
  plan = Plan.parse("floor G.F.\nG\nfloor Level 1\n.")
  jobs = parse(header + "Hoist,hoist,2027-03-01,2027-03-28,G.F. ..Level 1,1,1", plan)
  expect jobs[0].floors == Span { low: 0, high: 1 }
}

test "a closure applies from its first day through its last, and on no others" {
  drain = parse(header + "Drain,trench,2028-02-28,2028-03-01,Yard,1,1", yard())[0]
  dates = ["2028-02-27", "2028-02-28", "2028-02-29", "2028-03-01", "2028-03-02"]
  expect dates.map(date => drain.is_on((time.Date.parse(date) else panic("a date")).day_number()))
    == [false, true, true, true, false]
}

test "a file without jobs or without a column is refused" {
  expect refusal(header) == "there are no jobs"
  expect refusal("job,kind,first,last,floors,rows\n") == "line 1: no column is headed `columns`"
  expect refusal(header + "Drain,trench").starts_with("line 2: ")
  expect refusal("").starts_with("line 1: ")
}

test "a cell that can't be read is refused" {
  expect line_refusal(" ,trench,2027-03-01,2027-03-01,Yard,1,1")
    == "the job needs a name, on one line"
  expect line_refusal("A,moat,2027-03-01,2027-03-01,Yard,1,1").starts_with("`kind` has to be")
  expect line_refusal("A,crane,2027-02-29,2027-03-01,Yard,1,1").starts_with("`first` has to be")
  expect line_refusal("A,crane,2027-03-02,2027-03-01,Yard,1,1") == "`last` is before `first`"
  expect line_refusal("A,crane,2027-03-01,2027-03-01,{each("Roof", "Level 1..Yard")},1,1")
    .starts_with("`floors` has to be")
  expect line_refusal("A,crane,2027-03-01,2027-03-01,Yard,{each("0", "5", "3..2", "1..", "x")},1")
    == "`columns` has to be a number from 1 to 4, or two as in Low..High"
}

test "a job that doesn't fit the plan is refused" {
  dates = "2027-03-01,2027-03-01"
  expect line_refusal("A,trench,{dates},Yard,4,1") == "it closes no square that can be walked on"
  expect line_refusal("A,stairs,{dates},Yard,1,1").starts_with("stairs and hoists need two floors")
  expect line_refusal("A,hoist,{dates},Yard..Level 1,3,1") == "it has nowhere to land on Level 1"
  expect line_refusal("A,crane,{dates},Yard..Level 1,3,1") == "accepted"
}

test "stairs whose foot isn't under their head are refused" {
  // The Yard has ground only in column 3, and Level 1 only in column 4.
  expect line_refusal("A,stairs,2027-03-01,2027-03-01,Yard..Level 1,3..4,1")
    == "its landings on Yard and Level 1 don't line up"
  expect line_refusal("A,stairs,2027-03-01,2027-03-01,Yard..Level 1,3..4,1..2")
    == "its landings on Yard and Level 1 don't line up"
  expect line_refusal("A,stairs,2027-03-01,2027-03-01,Yard..Level 1,2..4,1") == "accepted"
}

test "no text in a cell makes it panic" (position: u8, text: Text) {
  var cells: List<Text> = ["A", "hoist", "2027-03-01", "2027-03-02", "Yard..Level 1", "1", "1"]
  cells[position % cells.size] = text
  _ = refusal(header + cells.join(","))
}

const three_trenches = [
  "Drain,trench,2027-03-01,2027-03-02,Yard,2,1",
  "Duct,trench,2027-03-08,2027-03-09,Yard,2,1",
  "Gas,trench,2027-03-15,2027-03-16,Yard,2,1",
]

// Each note is as it's written in the file, with any quotes.
fn with_notes(notes: [Str], are_first: Bool = false) -> Text {
  var text = if are_first { "notes,{header}" } else { header.replace("\n", ",notes\n") }
  for at, line in three_trenches {
    text.add(if are_first { "{notes[at]},{line}\n" } else { "{line},{notes[at]}\n" })
  }

  text
}

fn swallowed_at(line: Int) -> Text { "line {line}: a quote here takes in another job" }

test "ditto marks as the notes of two jobs are refused, at the line of the first" {
  expect refusal(with_notes(["Dig by hand", `"`, `"`], each(false, true))) == swallowed_at(3)
}

test "a note of several lines is only refused if a piece of it is a job's kind" {
  text = with_notes([`"crane, hoist"`, "\"Book the crane,\nthen dig\"", ""])
  expect parse(text, yard()).map(job => job.name) == ["Drain", "Duct", "Gas"]
  expect refusal(with_notes([`"crane, hoist"`, "\"Book a\nCrane\"", ""])) == swallowed_at(3)
}

// Returns the lines of a schedule, as cells. Its columns are in any order, with two for notes.
fn random_sheet(edit rng: random.Rng) -> List<List<Text>> {
  var lines: List<Text> = ["job|kind|first|last|floors|columns|rows|notes|more"]
  for number in 0..2 + rng.below(4) {
    kind = ["trench", " Crane", "STAIRS ", "hoist"][rng.below(4)]
    note = ["", "dig", "\"crane, hoist\"", "\"Book the crane,\nthen dig\""][rng.below(4)]
    lines.push("J{number}|{kind}|2027-03-01|2027-03-02|Yard..Level 1|1|1|{note}|")
  }

  var order = List.filled_by(9, at => at)
  rng.shuffle(edit order)
  lines.map(line => order.map(at => "{line.split('|').list()[at]}"))
}

test "wherever quotes are typed, every job is read or the schedule is refused" (seed: Int) {
  var rng = random.new(seed), sheet = random_sheet(edit rng)
  ending = ["\n", "\r\n", "\n\n"][rng.below(3)]
  (column, quote_count) = (rng.below(9), rng.below(4))
  for _ in 0..quote_count {
    (row, at) = (rng.below(sheet.size), if rng.below(4) == 0 { rng.below(9) } else { column })
    sheet[row][at] = [`"`, `"`, `"as above`, `6"`][rng.below(4)]
  }

  jobs = parse(sheet.map(cells => cells.join(",")).join(ending), yard()) catch _ {
    expect quote_count > 0
    return
  }

  expect jobs.size == sheet.size - 1
}

test "a refusal names the line where the quote opens, even in the heading or after a long note" (
  seed: Int,
) {
  var rng = random.new(seed), sheet = random_sheet(edit rng)
  ending = ["\n", "\r\n", "\n\n"][rng.below(3)]
  [kind, notes, more] = ["kind", "notes", "more"].map(name => {
    sheet[0].find(name) else panic("it's a heading")
  }) else panic("three")

  // A quote in the heading only takes in a job's kind if that column comes before its own.
  row = max(rng.below(sheet.size - 1), if kind < more { 0 } else { 1 })
  sheet[row][more] = "OPEN"
  if more < notes and row > 0 { sheet[row][notes] = "" }
  sheet[row + 1][notes] = ""

  // It may close in another column, which leaves its row with too many cells or too few.
  sheet[row + 1][if kind < notes and rng.below(2) == 0 { notes } else { more }] = `"`
  text = ending.repeat(rng.below(2)) + sheet.map(cells => cells.join(",")).join(ending)
  (before, some(after)) = text.cut_text("OPEN") else panic("it's there")
  line = before.count("\n") + 1
  expect refusal("{before}\"{after}") == swallowed_at(line)
}
