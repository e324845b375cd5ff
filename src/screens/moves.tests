// Moving routes' dates with < and >.
import io
import system { FakeDisk }
import ../disk { put_on_disk, saved_whens }
import ../folder
import ../route { Route }
import ../samples { first_week, four_routes, pavers, tilers }
import ./reading { chart_row, has_field, rows_blaming, status_of }
import ./running { Running, erase, escape, left, paving_on, right, start_with }

with Fs, Disk, FileInfo, FileControl = FakeDisk.new()

fn weekdays_and_saturday() -> List<Route> {
  [pavers("e", "2027-03-08..2027-03-26 Mon..Fri"), pavers("s", "2027-03-13")]
}

// The Saturday route has just been moved to before the weekday one. Tilers have a route too.
fn after_passing() -> Running {
  var program = start_with([tilers()] + weekdays_and_saturday())
  expect program.press("\t\t\t<").contains("Moved 1 route for Pavers")
  program
}

test "> moves a route and its crew's later one, and < puts the file back as it was" {
  var program = start_with(four_routes())
  before = io.read("routes.json")
  expect chart_row("Pavers", paving_on(1, "r")) == "~~~~ ·"

  screen = program.press("j\t>")
  expect screen.contains("Moved 2 routes for Pavers a week later.")
  expect screen.contains("Mon 1 Mar 2027") and status_of("Pavers", screen) == "off"
  expect screen.contains("Worker on foot: Ground, column 1, row 2, after 1 step")
  expect chart_row("Pavers", program.press("r")) == "     ~~~~ XXXX"
  expect folder.load_routes(".")[2..] == four_routes()[2..]

  _ = program.press("r<")
  expect io.read("routes.json") == before
}

test "> moves a route from the report, again and again, and leaves the one before it" {
  var program = start_with(four_routes())
  report = program.press("r{right}>")
  expect report.contains("Moved 1 route for Pavers a week later.")
  expect chart_row("Pavers", report) == "~~~~      XXXX"
    and chart_row("Pavers", program.press(">")) == "~~~~           ·"

  last_report = program.press(">")
  expect last_report.contains("Works every day, 29 Mar–2 Apr 2027.")
    and last_report.contains("None of its days is in the schedule.")
  expect folder.load_routes(".")[0] == first_week()
}

test "< can move a route out of the schedule" {
  var program = start_with(four_routes())
  expect program.press("\t<").contains("Moved 2 routes for Pavers a week earlier.")
  expect program.press("r").contains("Works Mon–Fri, 22–26 Feb 2027.")
  report = program.press(right)
  expect report.contains("Works every day, 1–5 Mar 2027.") and chart_row("Pavers", report) == "·"
}

test "a move leaves off an end that was left off, and crosses a year's end and a leap day" {
  var program = start_with(four_routes())
  expect has_field(program.press("\t\t\t<e"), "2027-03-01.. Mon..Fri")
  report = program.press("{escape}r")
  expect rows_blaming("Drain", report) == ["1–2 4–9 Mar 2027 Drain 4 steps (+2)"]
    and report.contains(" 4–9 Mar 2027 (4 working days) ")
  expect program.app.selected_outlook()?.blockages.size == 1
  expect has_field(program.press("e{erase}..2027-12-31\r>e"), "..2028-01-07")
  expect has_field(program.press("{erase}2028-02-25\r>e"), "2028-03-03")
}

test "a move needs a selected route that has a date, and otherwise writes nothing" {
  var program = start_with(four_routes())
  key = each("<", ">")
  expect program.press(key).contains("Choose a crew with Tab first.")
  _ = program.press(each("\t\t\t\t", "\t\t\t\te{erase}Sat\r"))
  io.remove("routes.json")
  expect program.press(key).contains("That route has no dates to move.")
  expect not io.exists("routes.json")
}

test "a later route with no date stays as it is, and isn't counted" {
  var program = start_with(four_routes())
  _ = program.press("\te{erase}..2027-03-05 Mon..Fri\rjspavers\tSun\r")
  expect program.press("{escape}\t\t").contains("pavers, on foot")
  expect program.press("{escape}\t>").contains("Moved 2 routes for Pavers a week later.")
  expect saved_whens()
    == ["..2027-03-12 Mon..Fri", "2027-03-15..2027-03-19", "2027-03-08.. Mon..Fri", "", "Sun"]
}

test "a move that can't be saved says why, and changes nothing" {
  var program = start_with(four_routes())
  io.save("routes.json", "oops")
  expect program.press("\t>").contains("Not saved: routes.json: ")
  expect io.read_text("routes.json") == "oops"
    and chart_row("Pavers", program.press("r")) == "~~~~ ·"
}

test "the report gives the whole of a long answer to a move" {
  var program = start_with([pavers("e", "2027-03-01", crew: "{"Very ".repeat(15)}Late Pavers")])
  expect program.press("r>").contains("a week later.")
}

test "a move that would give a crew two routes on one day, or leave the calendar, is refused" {
  (other, keys, reason) = each(
    ("2027-02-24", "\t\t<", "they would have two routes on Wed 24 Feb 2027."),
    ("2027-03-10..9999-12-25 Sat", "r>", "a route would run outside the years 0000 to 9999."),
  )
  var program = start_with([first_week(), pavers("s", other)])
  (before, shown) = (io.read("routes.json"), program.app.outlooks.value)
  expect program.press(keys).contains("Not moved: {reason}")
  expect io.read("routes.json") == before and program.app.outlooks.value == shown
  expect program.app.selected_outlook()?.route == first_week()
}

test "a route stays selected when < takes it past another, which the next < leaves alone" {
  var program = start_with([pavers("e", "2027-03-08"), pavers("s", "2027-03-09")])
  expect program.press("\t\t<").contains("Moved 1 route ")
  expect program.app.selected_outlook()?.route == pavers("s", "2027-03-02")
  expect program.press("<").contains("Moved 1 route ")
  expect saved_whens() == ["2027-03-08", "2027-02-23"]
}

test "> undoes a < that took a route past another, unless she has selected it afresh" {
  var program = start_with(weekdays_and_saturday())
  before = io.read("routes.json")
  expect program.press("\t\t<").contains("Moved 1 route ")
  expect program.press("r>").contains("Moved 1 route ") and io.read("routes.json") == before
  expect program.press("<r{escape}\t>").contains("Moved 2 routes ")
  expect saved_whens() == ["2027-03-15..2027-04-02 Mon..Fri", "2027-03-13"]
}

test "> undoes a <, even after a second < was refused" {
  whens = ["2027-03-08..2027-03-12", "2027-03-13", "2027-03-22"]
  var program = start_with(whens[..].map(days => pavers("e", days)))
  before = io.read("routes.json")
  expect program.press("\t\t<").contains("Moved 2 routes ")
  expect saved_whens() == ["2027-03-08..2027-03-12", "2027-03-06", "2027-03-15"]
  expect program.press("<").contains("they would have two routes on Mon 8 Mar 2027.")
  expect program.press(">").contains("Moved 2 routes ") and io.read("routes.json") == before
}

test "the same routes move after a change of date or screen, a walk or a canceled dialog" {
  var program = after_passing()
  _ = program.press(
    each(
      "]}g2027-03-02\r",
      "rr",
      "r{escape}",
      "r\r",
      "lc",
      "e{escape}",
      "x{escape}",
      "e{erase}Mon\r{escape}",
    )
  )
  expect program.press(">").contains("Moved 1 route for Pavers")
}

test "a move chooses afresh after another route is selected, or one is saved, edited or deleted" {
  var program = after_passing()
  _ = program.press(each("\t\t\t", "r{right}{left}", "e\r", "jsPavers\t2027-03-06\r", "\t\txy\t"))
  expect program.press(">").contains("Moved 2 routes for Pavers")
}

test "a move chooses afresh if another copy has changed that crew's routes, but not another's" {
  var program = after_passing()
  _ = folder.delete_route(".", tilers())
  expect program.press("<").contains("Moved 1 route for Pavers")
  _ = folder.save_route(".", pavers("e", "2027-01-03", crew: "PAVERS"), [])
  expect program.press(">").contains("Moved 2 routes for Pavers")
  expect saved_whens() == ["2027-03-15..2027-04-02 Mon..Fri", "2027-03-06", "2027-01-03"]
}

test "another copy's change counts once a refused press has met it, even if it's then undone" {
  var program = after_passing()
  in_the_way = pavers("e", "2027-02-27")
  _ = folder.save_route(".", in_the_way, [])
  expect program.press("<").contains("they would have two routes on Sat 27 Feb 2027.")
  _ = folder.delete_route(".", in_the_way)
  expect program.press(">").contains("Moved 2 routes for Pavers")
}

test "the same routes move after a press that couldn't be saved, or that met changed files" {
  var program = after_passing()
  Fs.denied = [each("routes.json", "floors.txt")]
  expect program.press(">").contains("Not ")
  Fs.denied = []
  expect program.press(">").contains("Moved 1 route for Pavers")
}

test "of two routes that are the same in a hand-edited file, the second can be moved away" {
  put_on_disk([pavers("e", "2027-03-01"), pavers("e", "2027-03-01")])
  expect paving_on(1, "\t>").contains("they would have two routes on Mon 8 Mar 2027.")
  expect paving_on(1, "\t\t>").contains("Moved 1 route ")
  expect saved_whens() == ["2027-03-01", "2027-03-08"]
}

test "no route moves while a dialog is open" {
  var program = start_with(four_routes())
  _ = program.press("l\t{each("?", "e", "x", "s", "g")}>>{escape}")
  expect folder.load_routes(".") == four_routes()
}
