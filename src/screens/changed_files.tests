// The site's files are edited while the program runs.
import io
import system { FakeDisk }
import ../disk { saved_whens }
import ../folder
import ../samples { four_routes, paving, quiet_paving }
import ./running { Running, escape, left, start_with }

with Fs, Disk, FileInfo, FileControl = FakeDisk.new()

const changed_files = "The site's files have changed. Restart to read them."

test "while the schedule has a new job, both screens say so, a move is refused and a save isn't" {
  var program = Running(paving())
  _ = program.press("llsTilers\t2027-03-08.. Mon..Fri\r")
  (schedule, routes) = (io.read_text("schedule.csv"), io.read("routes.json"))
  io.save("schedule.csv", "{schedule}New,trench,2027-03-22,2027-03-26,Ground,3,1\n")
  screen = program.press(">")
  expect screen.contains("Not moved: the site's files have changed.")
  expect io.read("routes.json") == routes and screen.contains(changed_files)
  for keys in ["r", "r", "nj"] { expect program.press(keys).contains(changed_files) }
  expect program.press("sLabourers\r").contains("Saved the route for Labourers.")

  io.save("schedule.csv", schedule)
  expect program.press("]").contains(changed_files)
  expect not program.press("r").contains(changed_files)
  expect program.press("{left}>").contains("Moved 1 route for Tilers")
  expect saved_whens() == ["2027-03-15.. Mon..Fri", ""]

  io.remove("floors.txt")
  expect not program.press("r").contains(changed_files)
  expect program.press("r").contains(changed_files)
}

test "a file that may not be opened counts as changed, and the warning hides no other" {
  var program = start_with(four_routes())
  Fs.denied = [each("floors.txt", "schedule.csv")]
  screen = program.press("l]]]\t>")
  for line in [changed_files, "He's standing in Drain", "Not moved: the site's files"] {
    expect screen.contains(line)
  }

  expect folder.load_routes(".") == four_routes()
  Fs.denied = []
  expect not program.press(">").contains(changed_files) and folder.load_routes(".") != four_routes()
}

test "a When that can't be read doesn't check the site's files, but r does, even with no routes" {
  var program = Running(quiet_paving())
  io.save("floors.txt", "{samples.paving_floors}\n// Rev B\n")
  expect program.press("lsPavers\tFunday\r").contains(`"Funday" isn't a day such as Mon.`)
  expect not program.press(escape).contains(changed_files)
  screen = program.press("r")
  for line in ["Worker on foot", changed_files, "No routes are saved yet."] {
    expect screen.contains(line)
  }
}
