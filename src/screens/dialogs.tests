// Saving, replacing, editing and deleting a route.
import io
import json
import system { FakeDisk }
import ../disk { put_on_disk }
import ../folder
import ../roster { Roster }
import ../samples { on_ground, pavers, route_of, upstairs, yard }
import ../when
import ./reading { chart_row, has_field, rows_blaming, status_of }
import ./running { erase, escape, page_down, paving_on, right, screen_after }

with Fs, Disk, FileInfo, FileControl = FakeDisk.new()

fn save_pavers() {
  _ = paving_on(1, "llsPavers\t..2027-03-12 Mon..Fri\r")
  expect paving_on(1, "cjlluhhsPavers\t2027-03-15..2027-03-19\r")
    .contains("Saved the route for Pavers.")
}

const bad_whens: List<Str> = [
  "2027-03-09..2027-03-08",
  "2027-02-30",
  "..",
  "Fri..Mon",
  "Funday",
  "2027-03-06..2027-03-07 Mon..Fri",
]

// Returns the start of the reason for refusing a When, which fits on one line of a dialog.
fn refusal_of(typed: Str) -> Text {
  _ = when.parse(typed) catch e { return e.message.first_bytes(30) }
  panic("it's a good one")
}

test "a walk is saved as a crew's route, with its cart" {
  expect screen_after("clll").contains("Walk to a crew's work")
  expect screen_after("clllsMasons\r").contains("Saved the route for Masons.")
  expect folder.load_routes(".") == [route_of(yard(), "eee", has_cart: true, crew: "Masons")]
}

test "a route needs a name, and has to end away from the gate" {
  expect screen_after("lhs").contains("Walk him to the crew's work first.")
  expect screen_after("ls \r").contains("Type the crew's name.")
  expect folder.load_routes(".").is_empty()
}

test "a route is only replaced or deleted after y" {
  _ = screen_after("lsMasons\r")
  question = screen_after("jsmasons\r\r")
  expect question.contains("Masons, on foot: 1 step")
    and question.contains("to Yard, column 2, row 1")
  _ = screen_after("jsmasons\r{escape}y\tx{escape}y")
  expect folder.load_routes(".") == [route_of(yard(), "e", crew: "Masons")]
  _ = screen_after("jsmasons\ry")
  expect folder.load_routes(".") == [route_of(yard(), "s", crew: "masons")]
  expect screen_after("x").contains("Choose a crew with Tab first.")
  expect status_of("masons", screen_after("\txy")) == "not listed"
  expect folder.load_routes(".").is_empty()
}

test "deleting one of two routes that are the same keeps the other" {
  masons = route_of(yard(), "e", crew: "Masons")
  io.save("routes.json", json.encode(Roster { routes: [masons, masons] }))
  expect status_of("Masons", screen_after("\txy")) == "clear"
  expect folder.load_routes(".") == [masons]
}

test "a save that fails says so, and keeps the dialog open" {
  Fs.free_bytes = 0
  screen = screen_after("lsMasons\r")
  expect screen.contains("Not saved: ") and screen.contains("for which crew?")
}

test "a delete that fails says so, and the route is still there" {
  _ = screen_after("lsMasons\r")
  Fs.free_bytes = 0
  expect screen_after("\txy").contains("Not deleted: ")
  expect status_of("Masons", screen_after("\txy{escape}")) == "clear"
  expect folder.load_routes(".") == [route_of(yard(), "e", crew: "Masons")]
}

test "a walk is saved with its When, beside the crew's routes for other days" {
  save_pavers()
  expect folder.load_routes(".") == [on_ground(), upstairs()]
  report = paving_on(1, "r{right}")
  expect report.contains("Works every day, 15–19 Mar 2027.")
    and report.contains("17–18 Mar 2027 (2 working days)")
  expect rows_blaming("Planks", report) == ["3 17–18 Mar 2027 Planks none: cut off"]
}

test "Enter saves from either field, and the next save starts blank" {
  _ = paving_on(1, "ls\tSun\tPavers\rsRoofers\t\r")
  expect folder.load_routes(".") == [pavers("e", "Sun"), pavers("e", "", crew: "Roofers")]
}

test "a save that shares days lists each of the routes, and y replaces them all" {
  save_pavers()
  (before, keys) = (io.read("routes.json"), "jspavers\t2027-03-12..2027-03-15\r")
  question = paving_on(1, keys)
  for line in [
    "Replace these 2 routes?",
    "Pavers, on foot: 2 steps",
    "Works Mon–Fri, until 12 Mar 2027.",
    "Pavers, with a cart: 6 steps",
    "Works every day, 15–19 Mar 2027.",
  ] {
    expect question.contains(line)
  }

  _ = paving_on(1, "{keys}{escape}y")
  expect io.read("routes.json") == before
  _ = paving_on(1, "{keys}y")
  expect folder.load_routes(".") == [pavers("s", "2027-03-12..2027-03-15", crew: "pavers")]
}

test "a list of routes to replace that's too long for the screen can be scrolled" {
  put_on_disk(List.filled_by(12, at => pavers("e", "2027-03-{at + 10}")))
  expect paving_on(1, "jsPavers\r").contains("Replace these 12 routes?")
  expect paving_on(1, "jsPavers\r{page_down.repeat(3)}").contains("Works every day, 21 Mar 2027.")
  expect paving_on(1, "jsPavers\r").contains("y replace  Esc cancel")
}

test "a save for a crew's free days asks nothing, and is selected in its place" {
  save_pavers()
  screen = paving_on(1, "jspavers\t{each("2027-03-13..2027-03-14", "Sun")}\r")
  expect screen.contains("Saved the route for pavers.") and screen.contains("pavers, on foot")
  expect paving_on(1, "r{right}").contains("pavers, on foot: 1 step")
  expect folder.load_routes(".").size == 3
}

test "a save with a bad When is refused with the reason, and leaves what was typed" {
  for typed in bad_whens {
    screen = paving_on(1, "lsRoofers\t{typed}\r")
    expect screen.contains(refusal_of(typed)) and screen.contains("Roofers")
    expect has_field(screen, typed) and not io.exists("routes.json")
  }
}

test "a route can be saved for dates outside the schedule, and is replaced as any other is" {
  expect paving_on(1, "lsRoofers\t2027-06-01..\rr").contains("None of its days is in the schedule.")
  question = paving_on(1, "lsRoofers\t2027-07-05\r")
  expect question.contains("Replace this route?")
    and question.contains("Works every day, from 1 Jun 2027.")
}

test "x shows the selected route's When, and deletes just that route" {
  save_pavers()
  expect paving_on(1, "\t\tx").contains("Works every day, 15–19 Mar 2027.")
  expect paving_on(1, "\t\txy").contains("Deleted the route for Pavers.")
  expect folder.load_routes(".") == [on_ground()]
}

test "e starts from the selected route's When, on either screen, and blank takes it away" {
  save_pavers()
  keys = each("\te", "re")
  expect has_field(paving_on(1, keys), "..2027-03-12 Mon..Fri")
  _ = paving_on(1, "{keys},Sun{escape}\r")
  expect folder.load_routes(".") == [on_ground(), upstairs()]
  _ = paving_on(1, "\t\txy{keys}{erase}\r")
  expect folder.load_routes(".") == [pavers("ee", "")]
  expect paving_on(1, "e").contains("Choose a crew with Tab first.")
}

test "an e that would share days is refused, naming one" {
  save_pavers()
  before = io.read("routes.json")
  screen = paving_on(1, "\t\te{erase}2027-03-12..2027-03-19\r")
  expect screen.contains("Another of their routes is on Fri 12 Mar 2027.")
  expect has_field(screen, "2027-03-12..2027-03-19") and io.read("routes.json") == before
}

test "an e may share days with the route's own old When, and keeps its walk and its cart" {
  save_pavers()
  report = paving_on(1, "r{right}e{erase}2027-03-17..\r")
  expect report.contains("Works every day, from 17 Mar 2027.")
    and chart_row("Pavers", report) == "~~~~ ~~~~ XXXX ·"
  expect folder.load_routes(".") == [on_ground(), pavers("seeuww", "2027-03-17..", has_cart: true)]
  _ = paving_on(1, "\t\txy")
  expect folder.load_routes(".") == [on_ground()]
}

test "a route stays selected when an e moves it past another" {
  save_pavers()
  report = paving_on(1, "re{erase}2027-03-22..\r")
  expect report.contains("Pavers, on foot") and report.contains("from 22 Mar 2027.")
  expect paving_on(1, "r").contains("Pavers, with a cart")
}

test "an e with a bad When is refused with the reason, and leaves what was typed" {
  save_pavers()
  before = io.read("routes.json")
  for typed in bad_whens {
    screen = paving_on(1, "\te{erase}{typed}\r")
    expect screen.contains(refusal_of(typed)) and has_field(screen, typed)
    expect io.read("routes.json") == before
  }
}

test "an e that can't be written says so, and keeps the dialog open" {
  save_pavers()
  Fs.free_bytes = 0
  screen = paving_on(1, "\te{erase}Sun\r")
  expect screen.contains("Not saved: ") and has_field(screen, "Sun")
}

test "e can part routes that overlap in a hand-edited file" {
  put_on_disk([pavers("e", "Mon"), pavers("e", "Mon")])
  expect paving_on(1, "\te\r").contains("Another of their routes is on Mon 1 Mar 2027.")
  _ = paving_on(1, "\te{erase}Tue\r")
  expect folder.load_routes(".") == [pavers("e", "Tue"), pavers("e", "Mon")]
}
