// Tests of the view as a whole. Those of its parts are in screens/.
import io
import json
import system { FakeDisk }
import ./disk { put_on_disk }
import ./folder
import ./roster { Roster }
import ./route { Route }
import ./samples {
  first_week, four_routes, on_ground, pavers, paving, quiet_paving, route_of, site_of, tilers,
  upstairs, yard,
}
import ./screens/reading { chart_row, has_field, rows_blaming, status_of }
import ./screens/running {
  Running, erase, escape, left, page_down, paving_on, right, screen_after, start_with,
}
import ./when

with Fs, Disk, FileInfo, FileControl = FakeDisk.new()

test "a walk is saved as a crew's route, with its cart" {
  expect screen_after("clll").contains("Walk to a crew's work")
  expect screen_after("clllsMasons\r").contains("Saved the route for Masons.")
  expect folder.load_routes(".") == [route_of(yard(), "eee", has_cart: true, crew: "Masons")]
}

test "a route needs a name, and has to end away from the gate" {
  expect screen_after("lhs").contains("Walk him to the crew's work first.")
  expect screen_after("ls \r").contains("Type the crew's name.")
  expect folder.load_routes(".").is_empty()
}

test "a route is only replaced or deleted after y" {
  _ = screen_after("lsMasons\r")
  question = screen_after("jsmasons\r\r")
  expect question.contains("Masons, on foot: 1 step")
    and question.contains("to Yard, column 2, row 1")
  _ = screen_after("jsmasons\r{escape}y\tx{escape}y")
  expect folder.load_routes(".") == [route_of(yard(), "e", crew: "Masons")]
  _ = screen_after("jsmasons\ry")
  expect folder.load_routes(".") == [route_of(yard(), "s", crew: "masons")]
  expect screen_after("x").contains("Choose a crew with Tab first.")
  expect status_of("masons", screen_after("\txy")) == "not listed"
  expect folder.load_routes(".").is_empty()
}

test "deleting one of two routes that are the same keeps the other" {
  masons = route_of(yard(), "e", crew: "Masons")
  io.save("routes.json", json.encode(Roster { routes: [masons, masons] }))
  expect status_of("Masons", screen_after("\txy")) == "clear"
  expect folder.load_routes(".") == [masons]
}

test "a save that fails says so, and keeps the dialog open" {
  Fs.free_bytes = 0
  screen = screen_after("lsMasons\r")
  expect screen.contains("Not saved: ") and screen.contains("for which crew?")
}

test "a delete that fails says so, and the route is still there" {
  _ = screen_after("lsMasons\r")
  Fs.free_bytes = 0
  expect screen_after("\txy").contains("Not deleted: ")
  expect status_of("Masons", screen_after("\txy{escape}")) == "clear"
  expect folder.load_routes(".") == [route_of(yard(), "e", crew: "Masons")]
}

test "the selected crew's route, work and detour are drawn" {
  _ = screen_after("llllsMasons\r")
  expect screen_after("j\t").contains("1 G o o o W") and screen_after("\t").contains("is clear")
  blocked = screen_after("]]]\t")
  expect blocked.contains("1 @ o ▒▒HoW") and blocked.contains("3 * * * * *")
  expect blocked.contains("Blocked by Drain") and blocked.contains("Shortest detour: 8 steps (+4).")
  expect not screen_after("]]]\t{escape}").contains("*")
}

test "a detour is drawn and given on its own days, and on no others" {
  _ = screen_after("llllsMasons\r")
  for day in 0..=9 {
    screen = screen_after("{"]".repeat(day)}\t")
    has_detour = day is 3 | 4 | 6
    expect screen.contains("2 * ") == has_detour
      and screen.contains("Shortest detour") == has_detour
    expect screen.contains("Cut off: ") == (day == 5)
    expect screen.contains("The route is clear.") == not (3 <= day <= 6)
  }
}

test "a crew is off on a day that it doesn't work, and a week with no working day is blank" {
  put_on_disk([pavers("ee", "..2027-03-19 Mon..Fri"), pavers("s", "2027-06-01..", crew: "Roofers")])
  expect [3, 5, 6, 22].map(date => status_of("Pavers", paving_on(date)))
    == ["clear", "detour", "off", "off"]
  expect chart_row("Pavers", paving_on(1, "r")) == "~~~~ ~~~~ ·"
  expect chart_row("Roofers", paving_on(1, "r")) == ""
}

test "on a day off, the selected route is drawn without a detour" {
  put_on_disk([pavers("ee", "Mon,Thu")])
  expect paving_on(4, "\t").contains("2 * * Ho")
  screen = paving_on(5, "\t")
  expect screen.contains("1 @ ▒▒W") and screen.contains("Not worked on this date.")
  expect not screen.contains("2 *") and not screen.contains("Blocked by")
}

test "a crew with several routes has one row, with the worst status on their working days" {
  put_on_disk([upstairs(), on_ground()])
  expect paving_on(1).count("Pavers") == 1 and paving_on(1, "r").count("│Pavers") == 1
  expect chart_row("Pavers", paving_on(1, "r")) == "~~~~ ~~~~ XXXX"
  expect [5, 6, 13, 15, 17].map(date => status_of("Pavers", paving_on(date)))
    == ["detour", "off", "off", "clear", "cut off"]
  expect paving_on(6, "\t").contains("Not worked on this date.")

  // There's a wall on their work upstairs.
  walled = site_of(samples.paving_floors.trim_suffix("...") + "#..", samples.paving_jobs)
  expect chart_row("Pavers", screen_after("r", walled)) == "~~~~ ~~~~ ????"
}

test "cut off is worse than no route, which is worse than a detour, even if routes overlap" {
  put_on_disk([pavers("ee", ""), pavers("eee", "..2027-03-21", crew: "PAVERS")])
  expect chart_row("Pavers", paving_on(1, "r")) == "XXXX ???? ???? ·"
  expect [5, 6, 22].map(date => status_of("Pavers", paving_on(date)))
    == ["no route", "cut off", "clear"]
}

test "Tab and the report's left and right take each route in turn, a crew's by their dates" {
  put_on_disk([upstairs(), pavers("s", "", crew: "Roofers"), on_ground()])
  for at, heading in ["Pavers, on foot", "Pavers, with a cart", "Roofers, on foot"] {
    expect paving_on(1, "\t".repeat(at + 1)).contains(heading)
    expect paving_on(1, "r{right.repeat(at)}").contains(heading)
    expect paving_on(1, "r{left.repeat(3 - at)}").contains(heading)
  }
}

test "the row that's marked is that of the selected route's crew" {
  routes = [on_ground(), upstairs(), pavers("s", "", crew: "Roofers")]
  var program = start_with(routes)
  _ = program.press(each("\t\t", "r{right}"))
  marked = ui.highlighted_text(program.frame())
  expect marked.contains("Pavers") and not marked.contains("Roofers")
}

fn save_pavers() {
  _ = paving_on(1, "llsPavers\t..2027-03-12 Mon..Fri\r")
  expect paving_on(1, "cjlluhhsPavers\t2027-03-15..2027-03-19\r")
    .contains("Saved the route for Pavers.")
}

test "a walk is saved with its When, beside the crew's routes for other days" {
  save_pavers()
  expect folder.load_routes(".") == [on_ground(), upstairs()]
  report = paving_on(1, "r{right}")
  expect report.contains("Works every day, 15–19 Mar 2027.")
    and report.contains("17–18 Mar 2027 (2 working days)")
  expect rows_blaming("Planks", report) == ["3 17–18 Mar 2027 Planks none: cut off"]
}

test "Enter saves from either field, and the next save starts blank" {
  _ = paving_on(1, "ls\tSun\tPavers\rsRoofers\t\r")
  expect folder.load_routes(".") == [pavers("e", "Sun"), pavers("e", "", crew: "Roofers")]
}

test "a save that shares days lists each of the routes, and y replaces them all" {
  save_pavers()
  (before, keys) = (io.read("routes.json"), "jspavers\t2027-03-12..2027-03-15\r")
  question = paving_on(1, keys)
  for line in [
    "Replace these 2 routes?",
    "Pavers, on foot: 2 steps",
    "Works Mon–Fri, until 12 Mar 2027.",
    "Pavers, with a cart: 6 steps",
    "Works every day, 15–19 Mar 2027.",
  ] {
    expect question.contains(line)
  }

  _ = paving_on(1, "{keys}{escape}y")
  expect io.read("routes.json") == before
  _ = paving_on(1, "{keys}y")
  expect folder.load_routes(".") == [pavers("s", "2027-03-12..2027-03-15", crew: "pavers")]
}

test "a list of routes to replace that's too long for the screen can be scrolled" {
  put_on_disk(List.filled_by(12, at => pavers("e", "2027-03-{at + 10}")))
  expect paving_on(1, "jsPavers\r").contains("Replace these 12 routes?")
  expect paving_on(1, "jsPavers\r{page_down.repeat(3)}").contains("Works every day, 21 Mar 2027.")
  expect paving_on(1, "jsPavers\r").contains("y replace  Esc cancel")
}

test "a save for a crew's free days asks nothing, and is selected in its place" {
  save_pavers()
  screen = paving_on(1, "jspavers\t{each("2027-03-13..2027-03-14", "Sun")}\r")
  expect screen.contains("Saved the route for pavers.") and screen.contains("pavers, on foot")
  expect paving_on(1, "r{right}").contains("pavers, on foot: 1 step")
  expect folder.load_routes(".").size == 3
}

const bad_whens: List<Str> = [
  "2027-03-09..2027-03-08",
  "2027-02-30",
  "..",
  "Fri..Mon",
  "Funday",
  "2027-03-06..2027-03-07 Mon..Fri",
]

// Returns the start of the reason for refusing a When, which fits on one line of a dialog.
fn refusal_of(typed: Str) -> Text {
  _ = when.parse(typed) catch e { return e.message.first_bytes(30) }
  panic("it's a good one")
}

test "a save with a bad When is refused with the reason, and leaves what was typed" {
  for typed in bad_whens {
    screen = paving_on(1, "lsRoofers\t{typed}\r")
    expect screen.contains(refusal_of(typed)) and screen.contains("Roofers")
    expect has_field(screen, typed) and not io.exists("routes.json")
  }
}

test "a route can be saved for dates outside the schedule, and is replaced as any other is" {
  expect paving_on(1, "lsRoofers\t2027-06-01..\rr").contains("None of its days is in the schedule.")
  question = paving_on(1, "lsRoofers\t2027-07-05\r")
  expect question.contains("Replace this route?")
    and question.contains("Works every day, from 1 Jun 2027.")
}

test "x shows the selected route's When, and deletes just that route" {
  save_pavers()
  expect paving_on(1, "\t\tx").contains("Works every day, 15–19 Mar 2027.")
  expect paving_on(1, "\t\txy").contains("Deleted the route for Pavers.")
  expect folder.load_routes(".") == [on_ground()]
}

test "e starts from the selected route's When, on either screen, and blank takes it away" {
  save_pavers()
  keys = each("\te", "re")
  expect has_field(paving_on(1, keys), "..2027-03-12 Mon..Fri")
  _ = paving_on(1, "{keys},Sun{escape}\r")
  expect folder.load_routes(".") == [on_ground(), upstairs()]
  _ = paving_on(1, "\t\txy{keys}{erase}\r")
  expect folder.load_routes(".") == [pavers("ee", "")]
  expect paving_on(1, "e").contains("Choose a crew with Tab first.")
}

test "an e that would share days is refused, naming one" {
  save_pavers()
  before = io.read("routes.json")
  screen = paving_on(1, "\t\te{erase}2027-03-12..2027-03-19\r")
  expect screen.contains("Another of their routes is on Fri 12 Mar 2027.")
  expect has_field(screen, "2027-03-12..2027-03-19") and io.read("routes.json") == before
}

test "an e may share days with the route's own old When, and keeps its walk and its cart" {
  save_pavers()
  report = paving_on(1, "r{right}e{erase}2027-03-17..\r")
  expect report.contains("Works every day, from 17 Mar 2027.")
    and chart_row("Pavers", report) == "~~~~ ~~~~ XXXX ·"
  expect folder.load_routes(".") == [on_ground(), pavers("seeuww", "2027-03-17..", has_cart: true)]
  _ = paving_on(1, "\t\txy")
  expect folder.load_routes(".") == [on_ground()]
}

test "a route stays selected when an e moves it past another" {
  save_pavers()
  report = paving_on(1, "re{erase}2027-03-22..\r")
  expect report.contains("Pavers, on foot") and report.contains("from 22 Mar 2027.")
  expect paving_on(1, "r").contains("Pavers, with a cart")
}

test "an e with a bad When is refused with the reason, and leaves what was typed" {
  save_pavers()
  before = io.read("routes.json")
  for typed in bad_whens {
    screen = paving_on(1, "\te{erase}{typed}\r")
    expect screen.contains(refusal_of(typed)) and has_field(screen, typed)
    expect io.read("routes.json") == before
  }
}

test "an e that can't be written says so, and keeps the dialog open" {
  save_pavers()
  Fs.free_bytes = 0
  screen = paving_on(1, "\te{erase}Sun\r")
  expect screen.contains("Not saved: ") and has_field(screen, "Sun")
}

test "an e doesn't bring back a route that another copy has deleted" {
  var program = start_with([on_ground()])
  left_on_disk: List<Route> = each([], [upstairs()])
  put_on_disk(left_on_disk)
  screen = program.press("re{erase}Sun\r")
  expect screen.contains("Not saved: someone has changed or deleted that route.")
  expect screen.contains(
    if left_on_disk.is_empty() { "Walk to a crew's" } else { "Pavers, with a cart" }
  )
  expect folder.load_routes(".") == left_on_disk
}

test "e can part routes that overlap in a hand-edited file" {
  put_on_disk([pavers("e", "Mon"), pavers("e", "Mon")])
  expect paving_on(1, "\te\r").contains("Another of their routes is on Mon 1 Mar 2027.")
  _ = paving_on(1, "\te{erase}Tue\r")
  expect folder.load_routes(".") == [pavers("e", "Tue"), pavers("e", "Mon")]
}

fn saved_whens() -> List<Text> { folder.load_routes(".").map(saved => saved.days().typed()) }

test "> moves a route and its crew's later one, and < puts the file back as it was" {
  var program = start_with(four_routes())
  before = io.read("routes.json")
  expect chart_row("Pavers", paving_on(1, "r")) == "~~~~ ·"

  screen = program.press("j\t>")
  expect screen.contains("Moved 2 routes for Pavers a week later.")
  expect screen.contains("Mon 1 Mar 2027") and status_of("Pavers", screen) == "off"
  expect screen.contains("Worker on foot: Ground, column 1, row 2, after 1 step")
  expect chart_row("Pavers", program.press("r")) == "     ~~~~ XXXX"
  expect folder.load_routes(".")[2..] == four_routes()[2..]

  _ = program.press("r<")
  expect io.read("routes.json") == before
}

test "> moves a route from the report, again and again, and leaves the one before it" {
  var program = start_with(four_routes())
  report = program.press("r{right}>")
  expect report.contains("Moved 1 route for Pavers a week later.")
  expect chart_row("Pavers", report) == "~~~~      XXXX"
    and chart_row("Pavers", program.press(">")) == "~~~~           ·"

  last_report = program.press(">")
  expect last_report.contains("Works every day, 29 Mar–2 Apr 2027.")
    and last_report.contains("None of its days is in the schedule.")
  expect folder.load_routes(".")[0] == first_week()
}

test "< can move a route out of the schedule" {
  var program = start_with(four_routes())
  expect program.press("\t<").contains("Moved 2 routes for Pavers a week earlier.")
  expect program.press("r").contains("Works Mon–Fri, 22–26 Feb 2027.")
  report = program.press(right)
  expect report.contains("Works every day, 1–5 Mar 2027.") and chart_row("Pavers", report) == "·"
}

test "a move leaves off an end that was left off, and crosses a year's end and a leap day" {
  var program = start_with(four_routes())
  expect has_field(program.press("\t\t\t<e"), "2027-03-01.. Mon..Fri")
  report = program.press("{escape}r")
  expect rows_blaming("Drain", report) == ["1–2 4–9 Mar 2027 Drain 4 steps (+2)"]
    and report.contains(" 4–9 Mar 2027 (4 working days) ")
  expect program.app.selected_outlook()?.blockages.size == 1
  expect has_field(program.press("e{erase}..2027-12-31\r>e"), "..2028-01-07")
  expect has_field(program.press("{erase}2028-02-25\r>e"), "2028-03-03")
}

test "a move needs a selected route that has a date, and otherwise writes nothing" {
  var program = start_with(four_routes())
  key = each("<", ">")
  expect program.press(key).contains("Choose a crew with Tab first.")
  _ = program.press(each("\t\t\t\t", "\t\t\t\te{erase}Sat\r"))
  io.remove("routes.json")
  expect program.press(key).contains("That route has no dates to move.")
  expect not io.exists("routes.json")
}

test "a later route with no date stays as it is, and isn't counted" {
  var program = start_with(four_routes())
  _ = program.press("\te{erase}..2027-03-05 Mon..Fri\rjspavers\tSun\r")
  expect program.press("{escape}\t\t").contains("pavers, on foot")
  expect program.press("{escape}\t>").contains("Moved 2 routes for Pavers a week later.")
  expect saved_whens()
    == ["..2027-03-12 Mon..Fri", "2027-03-15..2027-03-19", "2027-03-08.. Mon..Fri", "", "Sun"]
}

test "a move that can't be saved says why, and changes nothing" {
  var program = start_with(four_routes())
  io.save("routes.json", "oops")
  expect program.press("\t>").contains("Not saved: routes.json: ")
  expect io.read_text("routes.json") == "oops"
    and chart_row("Pavers", program.press("r")) == "~~~~ ·"
}

test "the report gives the whole of a long answer to a move" {
  var program = start_with([pavers("e", "2027-03-01", crew: "{"Very ".repeat(15)}Late Pavers")])
  expect program.press("r>").contains("a week later.")
}

test "a move that would give a crew two routes on one day, or leave the calendar, is refused" {
  (other, keys, reason) = each(
    ("2027-02-24", "\t\t<", "they would have two routes on Wed 24 Feb 2027."),
    ("2027-03-10..9999-12-25 Sat", "r>", "a route would run outside the years 0000 to 9999."),
  )
  var program = start_with([first_week(), pavers("s", other)])
  (before, shown) = (io.read("routes.json"), program.app.outlooks.value)
  expect program.press(keys).contains("Not moved: {reason}")
  expect io.read("routes.json") == before and program.app.outlooks.value == shown
  expect program.app.selected_outlook()?.route == first_week()
}

test "a route stays selected when < takes it past another, which the next < leaves alone" {
  var program = start_with([pavers("e", "2027-03-08"), pavers("s", "2027-03-09")])
  expect program.press("\t\t<").contains("Moved 1 route ")
  expect program.app.selected_outlook()?.route == pavers("s", "2027-03-02")
  expect program.press("<").contains("Moved 1 route ")
  expect saved_whens() == ["2027-03-08", "2027-02-23"]
}

fn weekdays_and_saturday() -> List<Route> {
  [pavers("e", "2027-03-08..2027-03-26 Mon..Fri"), pavers("s", "2027-03-13")]
}

test "> undoes a < that took a route past another, unless she has selected it afresh" {
  var program = start_with(weekdays_and_saturday())
  before = io.read("routes.json")
  expect program.press("\t\t<").contains("Moved 1 route ")
  expect program.press("r>").contains("Moved 1 route ") and io.read("routes.json") == before
  expect program.press("<r{escape}\t>").contains("Moved 2 routes ")
  expect saved_whens() == ["2027-03-15..2027-04-02 Mon..Fri", "2027-03-13"]
}

test "> undoes a <, even after a second < was refused" {
  whens = ["2027-03-08..2027-03-12", "2027-03-13", "2027-03-22"]
  var program = start_with(whens[..].map(days => pavers("e", days)))
  before = io.read("routes.json")
  expect program.press("\t\t<").contains("Moved 2 routes ")
  expect saved_whens() == ["2027-03-08..2027-03-12", "2027-03-06", "2027-03-15"]
  expect program.press("<").contains("they would have two routes on Mon 8 Mar 2027.")
  expect program.press(">").contains("Moved 2 routes ") and io.read("routes.json") == before
}

// The Saturday route has just been moved to before the weekday one. Tilers have a route too.
fn after_passing() -> Running {
  var program = start_with([tilers()] + weekdays_and_saturday())
  expect program.press("\t\t\t<").contains("Moved 1 route for Pavers")
  program
}

test "the same routes move after a change of date or screen, a walk or a canceled dialog" {
  var program = after_passing()
  _ = program.press(
    each(
      "]}g2027-03-02\r",
      "rr",
      "r{escape}",
      "r\r",
      "lc",
      "e{escape}",
      "x{escape}",
      "e{erase}Mon\r{escape}",
    )
  )
  expect program.press(">").contains("Moved 1 route for Pavers")
}

test "a move chooses afresh after another route is selected, or one is saved, edited or deleted" {
  var program = after_passing()
  _ = program.press(each("\t\t\t", "r{right}{left}", "e\r", "jsPavers\t2027-03-06\r", "\t\txy\t"))
  expect program.press(">").contains("Moved 2 routes for Pavers")
}

test "a move chooses afresh if another copy has changed that crew's routes, but not another's" {
  var program = after_passing()
  _ = folder.delete_route(".", tilers())
  expect program.press("<").contains("Moved 1 route for Pavers")
  _ = folder.save_route(".", pavers("e", "2027-01-03", crew: "PAVERS"), [])
  expect program.press(">").contains("Moved 2 routes for Pavers")
  expect saved_whens() == ["2027-03-15..2027-04-02 Mon..Fri", "2027-03-06", "2027-01-03"]
}

test "another copy's change counts once a refused press has met it, even if it's then undone" {
  var program = after_passing()
  in_the_way = pavers("e", "2027-02-27")
  _ = folder.save_route(".", in_the_way, [])
  expect program.press("<").contains("they would have two routes on Sat 27 Feb 2027.")
  _ = folder.delete_route(".", in_the_way)
  expect program.press(">").contains("Moved 2 routes for Pavers")
}

test "the same routes move after a press that couldn't be saved, or that met changed files" {
  var program = after_passing()
  Fs.denied = [each("routes.json", "floors.txt")]
  expect program.press(">").contains("Not ")
  Fs.denied = []
  expect program.press(">").contains("Moved 1 route for Pavers")
}

test "a move takes along a later route that another copy has saved" {
  var program = start_with(four_routes())
  _ = folder.save_route(".", pavers("s", "2027-03-15"), [])
  report = program.press("r>")
  expect report.contains("Moved 3 routes for Pavers")
    and chart_row("Pavers", report) == "     ~~~~ XXXX ·"
}

test "if another copy has deleted the route, nothing moves, however often the key is pressed" {
  var program = start_with(four_routes())
  left_on_disk: List<Route> = each([], four_routes().filter(saved => saved != first_week()))
  put_on_disk(left_on_disk)
  before = io.read("routes.json")
  screen = program.press(each("\t>", "r>"))
  expect screen.contains("Not moved: someone has changed or deleted that route.")
  expect program.app.outlooks.value.map(held => held.route) == left_on_disk
  expect program.press(">").contains("Choose a crew with Tab first.")
  expect io.read("routes.json") == before
}

test "of two routes that are the same in a hand-edited file, the second can be moved away" {
  put_on_disk([pavers("e", "2027-03-01"), pavers("e", "2027-03-01")])
  expect paving_on(1, "\t>").contains("they would have two routes on Mon 8 Mar 2027.")
  expect paving_on(1, "\t\t>").contains("Moved 1 route ")
  expect saved_whens() == ["2027-03-01", "2027-03-08"]
}

const changed_files = "The site's files have changed. Restart to read them."

test "while the schedule has a new job, both screens say so, a move is refused and a save isn't" {
  var program = Running(paving())
  _ = program.press("llsTilers\t2027-03-08.. Mon..Fri\r")
  (schedule, routes) = (io.read_text("schedule.csv"), io.read("routes.json"))
  io.save("schedule.csv", "{schedule}New,trench,2027-03-22,2027-03-26,Ground,3,1\n")
  screen = program.press(">")
  expect screen.contains("Not moved: the site's files have changed.")
  expect io.read("routes.json") == routes and screen.contains(changed_files)
  for keys in ["r", "r", "nj"] { expect program.press(keys).contains(changed_files) }
  expect program.press("sLabourers\r").contains("Saved the route for Labourers.")

  io.save("schedule.csv", schedule)
  expect program.press("]").contains(changed_files)
  expect not program.press("r").contains(changed_files)
  expect program.press("{left}>").contains("Moved 1 route for Tilers")
  expect saved_whens() == ["2027-03-15.. Mon..Fri", ""]

  io.remove("floors.txt")
  expect not program.press("r").contains(changed_files)
  expect program.press("r").contains(changed_files)
}

test "a file that may not be opened counts as changed, and the warning hides no other" {
  var program = start_with(four_routes())
  Fs.denied = [each("floors.txt", "schedule.csv")]
  screen = program.press("l]]]\t>")
  for line in [changed_files, "He's standing in Drain", "Not moved: the site's files"] {
    expect screen.contains(line)
  }

  expect folder.load_routes(".") == four_routes()
  Fs.denied = []
  expect not program.press(">").contains(changed_files) and folder.load_routes(".") != four_routes()
}

test "no route moves while a dialog is open" {
  var program = start_with(four_routes())
  _ = program.press("l\t{each("?", "e", "x", "s", "g")}>>{escape}")
  expect folder.load_routes(".") == four_routes()
}

test "? lists the keys" {
  expect screen_after("?").contains("< >              move it a week earlier or later,")
  expect screen_after("?").contains("edit when that route is worked")
  expect screen_after("lsMasons\rr").contains("e when  x delete  Esc back  ? keys  q quit")
  expect screen_after("?").contains("take back a step")
  expect not screen_after("?{escape}").contains("take back a step")
}

test "no keys make it panic, on a screen of any size" (choices: List<u8>, columns: u8, rows: u8) {
  set_time_limit(120s)
  walled = route_of(yard(), "esuu", crew: "Walled")
  diverted = route_of(yard(), "eu", crew: "Diverted")
  carters = route_of(yard(), "eeeu", has_cart: true)
  var program = start_with([carters, walled, diverted], yard(), (Int(columns), Int(rows) / 4))
  put_on_disk([carters])  // Another copy has deleted the other two.
  _ = program.frame()
  for choice in choices {
    events = program.session.active_events()
    program.session.send_event(events[choice % events.size])
    if program.app.dialog is some(:name_crew) { program.session.send_keys("Crew {choice % 2}\r") }
    if program.app.dialog is some(:edit_when(_)) {
      program.session.send_keys("{erase}{["Sun", "", "2030-01-01"][choice % 3]}\r")
    }

    _ = program.frame()
    app = program.app
    expect app.site.first_day <= app.day <= app.site.last_day
    expect app.site.plan.is_ground(app.walk.position())
  }
}

// The report shows the Pavers' route, which another copy has just moved a week later.
fn behind_another_copy() -> Running {
  var program = Running(quiet_paving())
  expect program.press("jsTilers\rnlsPavers\t2027-03-08\rr").contains("Pavers, on foot")
  expect screen_after("\t\t>", quiet_paving()).contains("Moved 1 route for Pavers a week later.")
  program
}

test "> on a route that another copy has moved leaves the report with no route shown" {
  var program = behind_another_copy()
  before = io.read("routes.json")
  report = program.press(">")
  expect report.contains("Not moved: someone has changed or deleted that route.")
  expect report.contains("Week by week") and not report.contains("on foot")
  next = program.press(left)
  expect next.contains("Pavers, on foot") and next.contains("Works every day, 15 Mar 2027.")
  expect io.read("routes.json") == before
}

test "e or x on a route that another copy has moved leaves the report on its first route" {
  (keys, notice) = each(
    ("e\r", "Not saved: someone has changed or deleted that route."),
    ("xy", "Someone has saved another route for Pavers, and that one is kept."),
  )
  var program = behind_another_copy()
  before = io.read("routes.json")
  report = program.press(keys)
  expect report.contains(notice) and report.contains("Week by week")
  expect report.contains("Tilers, on foot") and io.read("routes.json") == before
}

test "y asks again if another copy has saved a route that would be lost too" {
  var program = Running(quiet_paving())
  expect program.press("lsPavers\tMon\rnjsPavers\tMon..Fri\r").contains("Replace this route?")
  _ = screen_after("llsPavers\tTue\r", quiet_paving())
  expect program.press("y").contains("Replace these 2 routes?")
  expect folder.load_routes(".") == [pavers("e", "Mon"), pavers("ee", "Tue")]
  _ = program.press("y")
  expect folder.load_routes(".") == [pavers("s", "Mon..Fri")]
}

test "a When that can't be read doesn't check the site's files, but r does, even with no routes" {
  var program = Running(quiet_paving())
  io.save("floors.txt", "{samples.paving_floors}\n// Rev B\n")
  expect program.press("lsPavers\tFunday\r").contains(refusal_of("Funday"))
  expect not program.press(escape).contains(changed_files)
  screen = program.press("r")
  for line in ["Worker on foot", changed_files, "No routes are saved yet."] {
    expect screen.contains(line)
  }
}
