// Changing a route when another copy of the program has got there first.
import io
import system { FakeDisk }
import ../disk { put_on_disk }
import ../folder
import ../route { Route }
import ../samples { first_week, four_routes, on_ground, pavers, quiet_paving, upstairs }
import ./reading { chart_row }
import ./running { Running, erase, left, screen_after, start_with }

with Fs, Disk, FileInfo, FileControl = FakeDisk.new()

// The report shows the Pavers' route, which another copy has just moved a week later.
fn behind_another_copy() -> Running {
  var program = Running(quiet_paving())
  expect program.press("jsTilers\rnlsPavers\t2027-03-08\rr").contains("Pavers, on foot")
  expect screen_after("\t\t>", quiet_paving()).contains("Moved 1 route for Pavers a week later.")
  program
}

test "an e doesn't bring back a route that another copy has deleted" {
  var program = start_with([on_ground()])
  left_on_disk: List<Route> = each([], [upstairs()])
  put_on_disk(left_on_disk)
  screen = program.press("re{erase}Sun\r")
  expect screen.contains("Not saved: someone has changed or deleted that route.")
  expect screen.contains(
    if left_on_disk.is_empty() { "Walk to a crew's" } else { "Pavers, with a cart" }
  )
  expect folder.load_routes(".") == left_on_disk
}

test "a move takes along a later route that another copy has saved" {
  var program = start_with(four_routes())
  _ = folder.save_route(".", pavers("s", "2027-03-15"), [])
  report = program.press("r>")
  expect report.contains("Moved 3 routes for Pavers")
    and chart_row("Pavers", report) == "     ~~~~ XXXX ·"
}

test "if another copy has deleted the route, nothing moves, however often the key is pressed" {
  var program = start_with(four_routes())
  left_on_disk: List<Route> = each([], four_routes().filter(saved => saved != first_week()))
  put_on_disk(left_on_disk)
  before = io.read("routes.json")
  screen = program.press(each("\t>", "r>"))
  expect screen.contains("Not moved: someone has changed or deleted that route.")
  expect program.app.outlooks.value.map(held => held.route) == left_on_disk
  expect program.press(">").contains("Choose a crew with Tab first.")
  expect io.read("routes.json") == before
}

test "> on a route that another copy has moved leaves the report with no route shown" {
  var program = behind_another_copy()
  before = io.read("routes.json")
  report = program.press(">")
  expect report.contains("Not moved: someone has changed or deleted that route.")
  expect report.contains("Week by week") and not report.contains("on foot")
  next = program.press(left)
  expect next.contains("Pavers, on foot") and next.contains("Works every day, 15 Mar 2027.")
  expect io.read("routes.json") == before
}

test "e or x on a route that another copy has moved leaves the report on its first route" {
  (keys, notice) = each(
    ("e\r", "Not saved: someone has changed or deleted that route."),
    ("xy", "Someone has saved another route for Pavers, and that one is kept."),
  )
  var program = behind_another_copy()
  before = io.read("routes.json")
  report = program.press(keys)
  expect report.contains(notice) and report.contains("Week by week")
  expect report.contains("Tilers, on foot") and io.read("routes.json") == before
}

test "y asks again if another copy has saved a route that would be lost too" {
  var program = Running(quiet_paving())
  expect program.press("lsPavers\tMon\rnjsPavers\tMon..Fri\r").contains("Replace this route?")
  _ = screen_after("llsPavers\tTue\r", quiet_paving())
  expect program.press("y").contains("Replace these 2 routes?")
  expect folder.load_routes(".") == [pavers("e", "Mon"), pavers("ee", "Tue")]
  _ = program.press("y")
  expect folder.load_routes(".") == [pavers("s", "Mon..Fri")]
}
