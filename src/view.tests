// Tests of the view as a whole. Those of its parts are in screens/.
import io
import json
import system { FakeDisk }
import ./disk { put_on_disk }
import ./folder
import ./roster { Roster }
import ./samples { on_ground, pavers, route_of, site_of, upstairs, yard }
import ./screens/reading { chart_row, has_field, rows_blaming, status_of }
import ./screens/running {
  erase, escape, left, page_down, paving_on, right, screen_after, start_with,
}
import ./when

with Fs, Disk, FileInfo, FileControl = FakeDisk.new()

test "a walk is saved as a crew's route, with its cart" {
  expect screen_after("clll").contains("Walk to a crew's work")
  expect screen_after("clllsMasons\r").contains("Saved the route for Masons.")
  expect folder.load_routes(".") == [route_of(yard(), "eee", has_cart: true, crew: "Masons")]
}

test "a route needs a name, and has to end away from the gate" {
  expect screen_after("lhs").contains("Walk him to the crew's work first.")
  expect screen_after("ls \r").contains("Type the crew's name.")
  expect folder.load_routes(".").is_empty()
}

test "a route is only replaced or deleted after y" {
  _ = screen_after("lsMasons\r")
  question = screen_after("jsmasons\r\r")
  expect question.contains("Masons, on foot: 1 step")
    and question.contains("to Yard, column 2, row 1")
  _ = screen_after("jsmasons\r{escape}y\tx{escape}y")
  expect folder.load_routes(".") == [route_of(yard(), "e", crew: "Masons")]
  _ = screen_after("jsmasons\ry")
  expect folder.load_routes(".") == [route_of(yard(), "s", crew: "masons")]
  expect screen_after("x").contains("Choose a crew with Tab first.")
  expect status_of("masons", screen_after("\txy")) == "not listed"
  expect folder.load_routes(".").is_empty()
}

test "deleting one of two routes that are the same keeps the other" {
  masons = route_of(yard(), "e", crew: "Masons")
  io.save("routes.json", json.encode(Roster { routes: [masons, masons] }))
  expect status_of("Masons", screen_after("\txy")) == "clear"
  expect folder.load_routes(".") == [masons]
}

test "a save that fails says so, and keeps the dialog open" {
  Fs.free_bytes = 0
  screen = screen_after("lsMasons\r")
  expect screen.contains("Not saved: ") and screen.contains("for which crew?")
}

test "a delete that fails says so, and the route is still there" {
  _ = screen_after("lsMasons\r")
  Fs.free_bytes = 0
  expect screen_after("\txy").contains("Not deleted: ")
  expect status_of("Masons", screen_after("\txy{escape}")) == "clear"
  expect folder.load_routes(".") == [route_of(yard(), "e", crew: "Masons")]
}

test "the selected crew's route, work and detour are drawn" {
  _ = screen_after("llllsMasons\r")
  expect screen_after("j\t").contains("1 G o o o W") and screen_after("\t").contains("is clear")
  blocked = screen_after("]]]\t")
  expect blocked.contains("1 @ o ▒▒HoW") and blocked.contains("3 * * * * *")
  expect blocked.contains("Blocked by Drain") and blocked.contains("Shortest detour: 8 steps (+4).")
  expect not screen_after("]]]\t{escape}").contains("*")
}

test "a detour is drawn and given on its own days, and on no others" {
  _ = screen_after("llllsMasons\r")
  for day in 0..=9 {
    screen = screen_after("{"]".repeat(day)}\t")
    has_detour = day is 3 | 4 | 6
    expect screen.contains("2 * ") == has_detour
      and screen.contains("Shortest detour") == has_detour
    expect screen.contains("Cut off: ") == (day == 5)
    expect screen.contains("The route is clear.") == not (3 <= day <= 6)
  }
}

test "a crew is off on a day that it doesn't work, and a week with no working day is blank" {
  put_on_disk([pavers("ee", "..2027-03-19 Mon..Fri"), pavers("s", "2027-06-01..", crew: "Roofers")])
  expect [3, 5, 6, 22].map(date => status_of("Pavers", paving_on(date)))
    == ["clear", "detour", "off", "off"]
  expect chart_row("Pavers", paving_on(1, "r")) == "~~~~ ~~~~ ·"
  expect chart_row("Roofers", paving_on(1, "r")) == ""
}

test "on a day off, the selected route is drawn without a detour" {
  put_on_disk([pavers("ee", "Mon,Thu")])
  expect paving_on(4, "\t").contains("2 * * Ho")
  screen = paving_on(5, "\t")
  expect screen.contains("1 @ ▒▒W") and screen.contains("Not worked on this date.")
  expect not screen.contains("2 *") and not screen.contains("Blocked by")
}

test "a crew with several routes has one row, with the worst status on their working days" {
  put_on_disk([upstairs(), on_ground()])
  expect paving_on(1).count("Pavers") == 1 and paving_on(1, "r").count("│Pavers") == 1
  expect chart_row("Pavers", paving_on(1, "r")) == "~~~~ ~~~~ XXXX"
  expect [5, 6, 13, 15, 17].map(date => status_of("Pavers", paving_on(date)))
    == ["detour", "off", "off", "clear", "cut off"]
  expect paving_on(6, "\t").contains("Not worked on this date.")

  // There's a wall on their work upstairs.
  walled = site_of(samples.paving_floors.trim_suffix("...") + "#..", samples.paving_jobs)
  expect chart_row("Pavers", screen_after("r", walled)) == "~~~~ ~~~~ ????"
}

test "cut off is worse than no route, which is worse than a detour, even if routes overlap" {
  put_on_disk([pavers("ee", ""), pavers("eee", "..2027-03-21", crew: "PAVERS")])
  expect chart_row("Pavers", paving_on(1, "r")) == "XXXX ???? ???? ·"
  expect [5, 6, 22].map(date => status_of("Pavers", paving_on(date)))
    == ["no route", "cut off", "clear"]
}

test "Tab and the report's left and right take each route in turn, a crew's by their dates" {
  put_on_disk([upstairs(), pavers("s", "", crew: "Roofers"), on_ground()])
  for at, heading in ["Pavers, on foot", "Pavers, with a cart", "Roofers, on foot"] {
    expect paving_on(1, "\t".repeat(at + 1)).contains(heading)
    expect paving_on(1, "r{right.repeat(at)}").contains(heading)
    expect paving_on(1, "r{left.repeat(3 - at)}").contains(heading)
  }
}

test "the row that's marked is that of the selected route's crew" {
  routes = [on_ground(), upstairs(), pavers("s", "", crew: "Roofers")]
  var program = start_with(routes)
  _ = program.press(each("\t\t", "r{right}"))
  marked = ui.highlighted_text(program.frame())
  expect marked.contains("Pavers") and not marked.contains("Roofers")
}

fn save_pavers() {
  _ = paving_on(1, "llsPavers\t..2027-03-12 Mon..Fri\r")
  expect paving_on(1, "cjlluhhsPavers\t2027-03-15..2027-03-19\r")
    .contains("Saved the route for Pavers.")
}

test "a walk is saved with its When, beside the crew's routes for other days" {
  save_pavers()
  expect folder.load_routes(".") == [on_ground(), upstairs()]
  report = paving_on(1, "r{right}")
  expect report.contains("Works every day, 15–19 Mar 2027.")
    and report.contains("17–18 Mar 2027 (2 working days)")
  expect rows_blaming("Planks", report) == ["3 17–18 Mar 2027 Planks none: cut off"]
}

test "Enter saves from either field, and the next save starts blank" {
  _ = paving_on(1, "ls\tSun\tPavers\rsRoofers\t\r")
  expect folder.load_routes(".") == [pavers("e", "Sun"), pavers("e", "", crew: "Roofers")]
}

test "a save that shares days lists each of the routes, and y replaces them all" {
  save_pavers()
  (before, keys) = (io.read("routes.json"), "jspavers\t2027-03-12..2027-03-15\r")
  question = paving_on(1, keys)
  for line in [
    "Replace these 2 routes?",
    "Pavers, on foot: 2 steps",
    "Works Mon–Fri, until 12 Mar 2027.",
    "Pavers, with a cart: 6 steps",
    "Works every day, 15–19 Mar 2027.",
  ] {
    expect question.contains(line)
  }

  _ = paving_on(1, "{keys}{escape}y")
  expect io.read("routes.json") == before
  _ = paving_on(1, "{keys}y")
  expect folder.load_routes(".") == [pavers("s", "2027-03-12..2027-03-15", crew: "pavers")]
}

test "a list of routes to replace that's too long for the screen can be scrolled" {
  put_on_disk(List.filled_by(12, at => pavers("e", "2027-03-{at + 10}")))
  expect paving_on(1, "jsPavers\r").contains("Replace these 12 routes?")
  expect paving_on(1, "jsPavers\r{page_down.repeat(3)}").contains("Works every day, 21 Mar 2027.")
  expect paving_on(1, "jsPavers\r").contains("y replace  Esc cancel")
}

test "a save for a crew's free days asks nothing, and is selected in its place" {
  save_pavers()
  screen = paving_on(1, "jspavers\t{each("2027-03-13..2027-03-14", "Sun")}\r")
  expect screen.contains("Saved the route for pavers.") and screen.contains("pavers, on foot")
  expect paving_on(1, "r{right}").contains("pavers, on foot: 1 step")
  expect folder.load_routes(".").size == 3
}

const bad_whens: List<Str> = [
  "2027-03-09..2027-03-08",
  "2027-02-30",
  "..",
  "Fri..Mon",
  "Funday",
  "2027-03-06..2027-03-07 Mon..Fri",
]

// Returns the start of the reason for refusing a When, which fits on one line of a dialog.
fn refusal_of(typed: Str) -> Text {
  _ = when.parse(typed) catch e { return e.message.first_bytes(30) }
  panic("it's a good one")
}

test "a save with a bad When is refused with the reason, and leaves what was typed" {
  for typed in bad_whens {
    screen = paving_on(1, "lsRoofers\t{typed}\r")
    expect screen.contains(refusal_of(typed)) and screen.contains("Roofers")
    expect has_field(screen, typed) and not io.exists("routes.json")
  }
}

test "a route can be saved for dates outside the schedule, and is replaced as any other is" {
  expect paving_on(1, "lsRoofers\t2027-06-01..\rr").contains("None of its days is in the schedule.")
  question = paving_on(1, "lsRoofers\t2027-07-05\r")
  expect question.contains("Replace this route?")
    and question.contains("Works every day, from 1 Jun 2027.")
}

test "x shows the selected route's When, and deletes just that route" {
  save_pavers()
  expect paving_on(1, "\t\tx").contains("Works every day, 15–19 Mar 2027.")
  expect paving_on(1, "\t\txy").contains("Deleted the route for Pavers.")
  expect folder.load_routes(".") == [on_ground()]
}

test "e starts from the selected route's When, on either screen, and blank takes it away" {
  save_pavers()
  keys = each("\te", "re")
  expect has_field(paving_on(1, keys), "..2027-03-12 Mon..Fri")
  _ = paving_on(1, "{keys},Sun{escape}\r")
  expect folder.load_routes(".") == [on_ground(), upstairs()]
  _ = paving_on(1, "\t\txy{keys}{erase}\r")
  expect folder.load_routes(".") == [pavers("ee", "")]
  expect paving_on(1, "e").contains("Choose a crew with Tab first.")
}

test "an e that would share days is refused, naming one" {
  save_pavers()
  before = io.read("routes.json")
  screen = paving_on(1, "\t\te{erase}2027-03-12..2027-03-19\r")
  expect screen.contains("Another of their routes is on Fri 12 Mar 2027.")
  expect has_field(screen, "2027-03-12..2027-03-19") and io.read("routes.json") == before
}

test "an e may share days with the route's own old When, and keeps its walk and its cart" {
  save_pavers()
  report = paving_on(1, "r{right}e{erase}2027-03-17..\r")
  expect report.contains("Works every day, from 17 Mar 2027.")
    and chart_row("Pavers", report) == "~~~~ ~~~~ XXXX ·"
  expect folder.load_routes(".") == [on_ground(), pavers("seeuww", "2027-03-17..", has_cart: true)]
  _ = paving_on(1, "\t\txy")
  expect folder.load_routes(".") == [on_ground()]
}

test "a route stays selected when an e moves it past another" {
  save_pavers()
  report = paving_on(1, "re{erase}2027-03-22..\r")
  expect report.contains("Pavers, on foot") and report.contains("from 22 Mar 2027.")
  expect paving_on(1, "r").contains("Pavers, with a cart")
}

test "an e with a bad When is refused with the reason, and leaves what was typed" {
  save_pavers()
  before = io.read("routes.json")
  for typed in bad_whens {
    screen = paving_on(1, "\te{erase}{typed}\r")
    expect screen.contains(refusal_of(typed)) and has_field(screen, typed)
    expect io.read("routes.json") == before
  }
}

test "an e that can't be written says so, and keeps the dialog open" {
  save_pavers()
  Fs.free_bytes = 0
  screen = paving_on(1, "\te{erase}Sun\r")
  expect screen.contains("Not saved: ") and has_field(screen, "Sun")
}

test "e can part routes that overlap in a hand-edited file" {
  put_on_disk([pavers("e", "Mon"), pavers("e", "Mon")])
  expect paving_on(1, "\te\r").contains("Another of their routes is on Mon 1 Mar 2027.")
  _ = paving_on(1, "\te{erase}Tue\r")
  expect folder.load_routes(".") == [pavers("e", "Tue"), pavers("e", "Mon")]
}

test "? lists the keys" {
  expect screen_after("?").contains("< >              move it a week earlier or later,")
  expect screen_after("?").contains("edit when that route is worked")
  expect screen_after("lsMasons\rr").contains("e when  x delete  Esc back  ? keys  q quit")
  expect screen_after("?").contains("take back a step")
  expect not screen_after("?{escape}").contains("take back a step")
}

test "no keys make it panic, on a screen of any size" (choices: List<u8>, columns: u8, rows: u8) {
  set_time_limit(120s)
  walled = route_of(yard(), "esuu", crew: "Walled")
  diverted = route_of(yard(), "eu", crew: "Diverted")
  carters = route_of(yard(), "eeeu", has_cart: true)
  var program = start_with([carters, walled, diverted], yard(), (Int(columns), Int(rows) / 4))
  put_on_disk([carters])  // Another copy has deleted the other two.
  _ = program.frame()
  for choice in choices {
    events = program.session.active_events()
    program.session.send_event(events[choice % events.size])
    if program.app.dialog is some(:name_crew) { program.session.send_keys("Crew {choice % 2}\r") }
    if program.app.dialog is some(:edit_when(_)) {
      program.session.send_keys("{erase}{["Sun", "", "2030-01-01"][choice % 3]}\r")
    }

    _ = program.frame()
    app = program.app
    expect app.site.first_day <= app.day <= app.site.last_day
    expect app.site.plan.is_ground(app.walk.position())
  }
}
