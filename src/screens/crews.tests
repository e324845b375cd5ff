// The crews' statuses, and the selected route.
import system { FakeDisk }
import extra/term_ui as ui
import ../disk { put_on_disk }
import ../samples { on_ground, pavers, site_of, upstairs }
import ./reading { chart_row, status_of }
import ./running { escape, left, paving_on, right, screen_after, start_with }

with Fs, Disk, FileInfo, FileControl = FakeDisk.new()

test "the selected crew's route, work and detour are drawn" {
  _ = screen_after("llllsMasons\r")
  expect screen_after("j\t").contains("1 G o o o W") and screen_after("\t").contains("is clear")
  blocked = screen_after("]]]\t")
  expect blocked.contains("1 @ o ▒▒HoW") and blocked.contains("3 * * * * *")
  expect blocked.contains("Blocked by Drain") and blocked.contains("Shortest detour: 8 steps (+4).")
  expect not screen_after("]]]\t{escape}").contains("*")
}

test "a detour is drawn and given on its own days, and on no others" {
  _ = screen_after("llllsMasons\r")
  for day in 0..=9 {
    screen = screen_after("{"]".repeat(day)}\t")
    has_detour = day is 3 | 4 | 6
    expect screen.contains("2 * ") == has_detour
      and screen.contains("Shortest detour") == has_detour
    expect screen.contains("Cut off: ") == (day == 5)
    expect screen.contains("The route is clear.") == not (3 <= day <= 6)
  }
}

test "a crew is off on a day that it doesn't work, and a week with no working day is blank" {
  put_on_disk([pavers("ee", "..2027-03-19 Mon..Fri"), pavers("s", "2027-06-01..", crew: "Roofers")])
  expect [3, 5, 6, 22].map(date => status_of("Pavers", paving_on(date)))
    == ["clear", "detour", "off", "off"]
  expect chart_row("Pavers", paving_on(1, "r")) == "~~~~ ~~~~ ·"
  expect chart_row("Roofers", paving_on(1, "r")) == ""
}

test "on a day off, the selected route is drawn without a detour" {
  put_on_disk([pavers("ee", "Mon,Thu")])
  expect paving_on(4, "\t").contains("2 * * Ho")
  screen = paving_on(5, "\t")
  expect screen.contains("1 @ ▒▒W") and screen.contains("Not worked on this date.")
  expect not screen.contains("2 *") and not screen.contains("Blocked by")
}

test "a crew with several routes has one row, with the worst status on their working days" {
  put_on_disk([upstairs(), on_ground()])
  expect paving_on(1).count("Pavers") == 1 and paving_on(1, "r").count("│Pavers") == 1
  expect chart_row("Pavers", paving_on(1, "r")) == "~~~~ ~~~~ XXXX"
  expect [5, 6, 13, 15, 17].map(date => status_of("Pavers", paving_on(date)))
    == ["detour", "off", "off", "clear", "cut off"]
  expect paving_on(6, "\t").contains("Not worked on this date.")

  // There's a wall on their work upstairs.
  walled = site_of(samples.paving_floors.trim_suffix("...") + "#..", samples.paving_jobs)
  expect chart_row("Pavers", screen_after("r", walled)) == "~~~~ ~~~~ ????"
}

test "cut off is worse than no route, which is worse than a detour, even if routes overlap" {
  put_on_disk([pavers("ee", ""), pavers("eee", "..2027-03-21", crew: "PAVERS")])
  expect chart_row("Pavers", paving_on(1, "r")) == "XXXX ???? ???? ·"
  expect [5, 6, 22].map(date => status_of("Pavers", paving_on(date)))
    == ["no route", "cut off", "clear"]
}

test "Tab and the report's left and right take each route in turn, a crew's by their dates" {
  put_on_disk([upstairs(), pavers("s", "", crew: "Roofers"), on_ground()])
  for at, heading in ["Pavers, on foot", "Pavers, with a cart", "Roofers, on foot"] {
    expect paving_on(1, "\t".repeat(at + 1)).contains(heading)
    expect paving_on(1, "r{right.repeat(at)}").contains(heading)
    expect paving_on(1, "r{left.repeat(3 - at)}").contains(heading)
  }
}

test "the row that's marked is that of the selected route's crew" {
  routes = [on_ground(), upstairs(), pavers("s", "", crew: "Roofers")]
  var program = start_with(routes)
  _ = program.press(each("\t\t", "r{right}"))
  marked = ui.highlighted_text(program.frame())
  expect marked.contains("Pavers") and not marked.contains("Roofers")
}
