// The report's table of blockages, and its keys.
import system { FakeDisk }
import ../disk { put_on_disk }
import ../samples { block, block_floors, pavers, site_of }
import ./reading { rows_blaming }
import ./running { down, left, paving_on, right, screen_after }

with Fs, Disk, FileInfo, FileControl = FakeDisk.new()

fn save_two_crews() { _ = screen_after("lllsMasons\rnlsTilers\r") }

test "the report charts each crew's weeks, and lists its blockages" {
  expect screen_after("r").contains("No routes are saved yet.")
  save_two_crews()
  report = screen_after("r")
  expect report.contains("Masons           ~~~~ XXXX")
    and report.contains("Tilers           ·    ·")
  expect rows_blaming("Drain", report) == [
    "1–2 4–5 Jan 1970 Drain 9 steps (+6)",
    "2 6 Jan 1970 Drain none: cut off",
    "2 7 Jan 1970 Drain 9 steps (+6)",
  ]
  expect report.contains("From the gate: 2 south, 4 east, 2 north, 1 west.")
  expect screen_after("r{down}").contains("the other ways are blocked by Steel")
  expect screen_after("r{each(right, "\t")}").contains("clear on every day")
}

test "the report's table names every job that's responsible" {
  report = screen_after("jjllllkkhhsMasons\rr{down}")
  expect rows_blaming("Steel, Drain", report) == ["2 6 Jan 1970 Steel, Drain none: cut off"]
}

test "the report opens at the blockage that's under way, and goes round the crews both ways" {
  save_two_crews()
  expect screen_after("]]]]]r").contains("the other ways are blocked by Steel")
  _ = screen_after("jsRoofers\r")
  expect screen_after("r{left}").contains("Roofers, on foot")
  expect screen_after("r{left}{right}").contains("Masons, on foot")
}

test "Enter looks at the floor where the route breaks" {
  report = screen_after("lulsJoiners\rr\r", site_of(block_floors, [
    samples.goods_hoist,
    "Drain,trench,2027-03-02,2027-03-02,Ground,2,1",
  ]))
  expect report.lines()[1].contains("Ground") and report.contains("Worker on foot: Level 1")
}

test "Enter shows a blockage on its first day, and leaves the worker where he is" {
  save_two_crews()
  screen = screen_after("jr{down}\r")
  expect screen.contains("Tue 6 Jan 1970")
    and screen.contains("Worker on foot: Yard, column 1, row 2")
  expect screen.contains("1 G o ▒▒Ho")
}

test "the report lists a blockage for each job that a detour climbs by, and Enter goes to it" {
  report = screen_after("lulsJoiners\rr", block())
  expect rows_blaming("Goods hoist", report)
    == ["2 8–14 Mar 2027 Goods hoist 7 steps (+4)", "3–4 15–28 Mar 2027 Goods hoist 7 steps (+4)"]
  expect report.contains("From the gate: 4 east, up by Hired hoist to Level 1, 2 west.")
  expect screen_after("r{down}", block())
    .contains("From the gate: 4 east, up by Core stair to Level 1, 2 west.")

  visit = screen_after("lulr{down}\r", block())
  expect visit.contains("Mon 15 Mar 2027")
  expect visit.contains("Worker on foot: Level 1, column 3, row 1, after 3 steps")
}

test "routes can be deleted from the report, which closes with the last" {
  save_two_crews()
  expect screen_after("rxy").contains("Tilers, on foot: 1 step to Yard")
  expect screen_after("rxy").contains("Walk to a crew's work")
}

test "the report has a route's When under its heading, and counts a blockage's working days" {
  put_on_disk([pavers("ee", "..2027-03-12 Mon..Fri"), pavers("s", "2027-06-01..", crew: "Roofers")])
  report = paving_on(1, "r")
  expect report.lines()[6].contains("Pavers, on foot")
    and report.lines()[7].contains("Works Mon–Fri, until 12 Mar 2027.")
  expect rows_blaming("Drain", report) == ["1–2 4–9 Mar 2027 Drain 4 steps (+2)"]
  expect report.contains(" 4–9 Mar 2027 (4 working days) ")

  roofers = paving_on(1, "r{right}")
  expect roofers.contains("None of its days is in the schedule.")
    and not roofers.contains("is clear")
}
