// The report's chart of crews and weeks.
import random
import system { FakeDisk }
import time
import extra/term_ui as ui
import ../disk { put_on_disk }
import ../folder
import ../model
import ../route { Route }
import ../samples { block, route_of, site_of }
import ../when
import ./reading { chart_row }
import ./running { Running, down, screen_after, start_with }

with Fs, Disk, FileInfo, FileControl = FakeDisk.new()

// Returns the numbers of the crews that have a row with this text in it.
fn crews_listed(screen: Str, mark: Str) -> List<Int> {
  screen.lines().filter_map(line => {
    (number, rest) = (try line.cut_text("│Crew ").1).cut(' ')
    if (try rest).contains(mark) { number.to_int() } else { none }
  })
}

// Returns each week that has a symbol in the crew's row, on a chart with a column for each week.
fn charted_weeks(crew: Str, report: Str) -> List<(Int, Char)> {
  first = report.cut_text("Weeks ").1?.cut_text("–").0.to_int() else panic("the chart scrolls")
  cells = chart_row(crew, report).char_list()
  List.filled_by(cells.size, at => (first + at, cells[at])).filter(week => week.1 != ' ')
}

test "the chart heads each week with its number and its first day in the schedule" {
  report = screen_after("lulsJoiners\rr", block())
  expect chart_row("From", report) == "1 Mar     15 Mar"
  expect chart_row("Week", report) == "1    2    3    4"
  expect chart_row("From", screen_after("r")) == "1 Jan"
}

test "the chart marks each week of the selected blockage" {
  site = site_of("floor Yard\nG.", [
    "Early,crane,0,0,Yard,1,1", "Drain,trench,10,11,Yard,2,1", "Late,crane,20,20,Yard,1,1",
  ])
  var program = start_with([route_of(site, "e")], site)
  report = program.press("r{down}")
  expect chart_row("Fitters", report) == "XXXX XXXX XXXX XXXX"
  expect ui.highlighted_text(program.frame()).count("XXXX") == 2
}

test "a chart that's all clear says so if it has left out the crews or the weeks that aren't" {
  site =
    site_of("floor Yard\nG..\n...", ["Early,crane,0,0,Yard,1,2", "Late,trench,700,700,Yard,3,1"])
  for crew in 1..=11 {
    _ = folder.save_route(".", route_of(site, "e", crew: "Crew {crew}"), [])
  }

  _ = folder.save_route(".", route_of(site, "ee", crew: "Roofers"), [])
  report = screen_after("r", site)
  expect not report.contains("Roofers") and report.contains("Weeks 1–61 of 101, crews 1–5 of 12")
  expect screen_after("", site).contains("Crews 1–8 of 12")
}

test "every crew and week is drawn, or a heading says which of them are" {
  set_time_limit(120s)
  (crew_count, week_count) = (each(1, 5, 6, 8, 9, 20), each(1, 61, 62, 150))
  site = site_of("floor Yard\nG..", ["Drain,trench,4,{3 + 7 * week_count},Yard,3,1"])
  routes = List.filled_by(crew_count, at => route_of(site, "e", crew: "Crew {at + 1}"))
  var program = start_with(routes, site, each((80, 24), (101, 31)))
  screen = program.press(each("", "\x1b[Zg{time.Date.from_day_number(site.last_day)}\r"))
  listed = crews_listed(screen, "clear")
  expect listed.size == crew_count
    or screen.contains("Crews {listed[0]}–{listed[listed.size - 1]} of {crew_count} ")

  report = program.press("r")
  charted = crews_listed(report, "·")
  weeks = chart_row("Crew {charted[0]}", report).count("·")
  first = chart_row("Week", report).cut(' ').0.to_int() else panic("the first week has a number")
  expect (charted.size == crew_count and weeks == week_count)
    or report.contains(
      "Weeks {first}–{first + weeks - 1} of {week_count}, "
        + "crews {charted[0]}–{charted[charted.size - 1]} of {crew_count}:"
    )
}

test "the chart of a very long schedule scrolls to the selected blockage" {
  site = site_of("floor Yard\nG.", [
    "Early,trench,-719528,-719528,Yard,2,1", "Late,crane,2932896,2932896,Yard,2,1",
  ])
  expect screen_after("]lsMasons\rr\x1b[A", site).contains("Masons           X···")
  expect screen_after("r{down}", site).contains("···X│")
}

test "the chart of a long schedule keeps to a route that's moved clear, or whose work is walled up" {
  jobs = [
    "Survey,crane,2027-03-01,2027-03-01,Ground,1,2",
    "Drain,trench,2028-10-16,2028-10-20,Ground,2,1",
    "Duct,trench,2029-02-19,2029-02-23,Ground,1,2",
  ]
  site = site_of("floor Ground\nG..\n...", jobs)
  report = screen_after("llsPavers\t2028-10-16..2028-10-20\rr>", site)
  expect report.contains("Weeks 44–104 of 104") and charted_weeks("Pavers", report) == [(87, '·')]
  walled = site_of("floor Ground\nG.#\n...", jobs)
  expect charted_weeks("Pavers", screen_after("r", walled)) == [(87, '?')]
}

test "the chart shows the selected route's blockage, or else its first working day, or week 1" (
  seed: Int,
) {
  set_time_limit(120s)
  var rng = random.new(seed)

  // The schedule begins on day 4, a Monday. The routes are clear, blocked and walled up.
  last_day = 500 + rng.below(1000)
  site = site_of("floor Yard\nG.#\n..", [
    "Early,crane,4,4,Yard,2,2",
    "Drain,trench,{4 + rng.below(last_day - 3)},{last_day},Yard,1,2",
  ])
  first = rng.below(last_day + 400) - 200
  shift = model.Shift { first, last: first + 6 + rng.below(300), weekdays: [rng.below(7)] }
  worked = List.filled_by(last_day - 3, at => at + 4).filter(day => shift.has(day))
  for letters in ["e", "s", "ee"] {
    saved = Route { ..route_of(site, letters), when: when.parse(shift.typed()) }
    put_on_disk([saved])
    var program = Running(site, (60 + rng.below(25), 12))
    report = program.press("g{time.Date.from_day_number(4 + rng.below(last_day - 3))}\rr")
    blocked = worked.first_where(day => letters == "s" and site.jobs[1].is_on(day))
    if (blocked else worked.first()) is some(day) {
      expect charted_weeks("Fitters", report).any(week => week.0 == (day - 4) / 7 + 1)
    } else {
      expect report.contains("Weeks 1–")
    }
  }
}
