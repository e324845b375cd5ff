// Routes on a site that was edited after they were saved.
import io
import system { FakeDisk }
import extra/tui { Style }
import ../disk { put_on_disk }
import ../folder
import ../report_text
import ../samples {
  block_floors, lasting_stair, moved_hoist, pavers, paving_with_mezz, paving_with_moved_hoist,
  quiet_paving, site_of, spot, with_floor_renamed,
}
import ../site { Site }
import ../wording
import ./reading { chart_row, map_row, rows_blaming, status_of }
import ./running { Running, down, page_down, page_up, paving_on, right, screen_after }

with Fs, Disk, FileInfo, FileControl = FakeDisk.new()

// The yard, with a wall where a walk of "lll" ends.
fn walled_work() -> Site { site_of("floor Yard\nG..#", ["Drain,trench,0,0,Yard,3,1"]) }

// The floors are all alike, and a hoist joins them.
fn tower(names: [Text]) -> Site {
  floors = names.map(name => "floor {name}\n{if name == "Yard" { "G" } else { "." }}.\n")
  site_of(floors.join(""), ["Goods,hoist,0,0,{names[0]}..{names[names.size - 1]},2,1"])
}

// Returns each list that adding, removing, renaming or swapping floors makes in one edit.
fn rearrangements(names: [Text]) -> List<List<Text>> {
  var lists: List<List<Text>> = [names + ["New"]]
  for at, name in names {
    (below, above) = (names[..at], names[at + 1..])
    middles: List<List<Text>> = [["New", name], [], ["New"], [name.lower_ascii()]]
    lists += middles.map(middle => below + middle + above)
    for other in 0..at {
      var swapped = copy names
      swapped.swap(at, other)
      lists.push(swapped)
    }
  }

  lists.filter(list => list.has("Yard"))
}

fn hoist_at(column: Int) -> Site {
  site_of(block_floors, [moved_hoist.replace(",4,", ",{column},"), lasting_stair])
}

fn save_crews_by_hoist() { _ = screen_after("lluhsJoiners\rcsTilers\r", hoist_at(3)) }

const saved_work = "Its work was saved as Level 1, column 1, row 2."

// Returns the marks for a route and its work that are on the map.
fn route_marks(screen: Str) -> Text {
  "{map_row(screen, 1)}{map_row(screen, 2)}".replace("Ho", "")
    .words()
    .filter(word => word is "o" | "W")
    .join("")
}

// Returns the style of the text, which has to be on that row of the screen.
fn Running.style_at(edit self, row: Int, text: Str) -> Style? {
  @frame().runs()[row].first_where(run => run.text.contains(text))?.style
}

test "each crew's status follows the date" {
  expect status_of("Masons", screen_after("lllsMasons\r]]]")) == "detour"
  expect [2, 3, 5, 7].map(day => status_of("Masons", screen_after("]".repeat(day))))
    == ["clear", "detour", "cut off", "clear"]
  moved_wall = site_of("floor Yard\nG#..", ["Drain,trench,0,0,Yard,3,1"])
  expect status_of("Masons", screen_after("", moved_wall)) == "cut off"
  expect status_of("Masons", screen_after("", walled_work())) == "no route"
}

test "a route that no longer fits is never called clear" {
  _ = screen_after("lllsMasons\r")
  moved_wall = site_of("floor Yard\nG#..", ["Drain,trench,0,0,Yard,3,1"])
  (site, week, line) = each(
    (moved_wall, "XXXX", "The saved route no longer fits."),
    (walled_work(), "????", wording.misfit),
  )
  expect screen_after("\t", site).contains(line) and not screen_after("\t", site).contains("clear")
  report = screen_after("r", site)
  expect report.contains(wording.misfit) and chart_row("Masons", report) == week
  expect not report.contains(wording.never_blocked)
  expect screen_after("r\r", site).contains("Worker on foot")
}

test "a floor that's put in below a crew's work doesn't become its work" {
  jobs: List<Str> = [samples.goods_hoist, "Planks,crane,2027-03-02,2027-03-03,Level 1,3,1"]
  saved = screen_after("lulsMasons\r]", site_of(block_floors, jobs))
  expect status_of("Masons", saved) == "cut off"

  floors = block_floors.replace("floor Level 1", "floor Mezzanine\n.....\nfloor Level 1")
  expect status_of("Masons", screen_after("]", site_of(floors, jobs))) == "no route"
}

test "however the floors are rearranged, a route keeps to those it was walked on, or is flagged" {
  before: List<Text> = ["Cellar", "Yard", "Deck", "Roof"]
  _ = screen_after("l{each("", "d", "u", "uu", "ud", "uud")}sMasons\r", tower(before))
  walked = folder.load_routes(".")[0].path.map(spot => spot.floor)
  for after in rearrangements(before) {
    is_same = walked.all(floor => after.get(floor)?.lower_ascii() == before[floor].lower_ascii())
    expect status_of("Masons", screen_after("", tower(after)))
      == if is_same { "clear" } else { "no route" }
  }
}

test "however the floors are rearranged, a route is only drawn on those that it was walked on" {
  set_time_limit(120s)
  before: List<Text> = ["Cellar", "Yard", "Deck", "Roof"]

  // The schedule's one day is a Thursday. No hoist stands on the last square, to hide its W.
  days = each("Thu", "Fri")
  _ = screen_after("l{each("d", "u", "uu", "uud", "udd")}hsMasons\t{days}\r", tower(before))
  walked = folder.load_routes(".")[0].path.map(spot => spot.floor)
  work_floor = before[walked[walked.size - 1]]
  for after in rearrangements(before) {
    is_same = walked.all(floor => after.get(floor)?.lower_ascii() == before[floor].lower_ascii())
    for floor, name in after {
      screen = screen_after("\t{page_down.repeat(4)}{page_up.repeat(floor)}", tower(after))
      expect screen.lines()[1].contains(name)
      expect map_row(screen, 1).contains("W") == (is_same and name.equals_no_case_ascii(work_floor))
      expect screen.contains("no longer fits") == not is_same
      expect screen.contains("Its work was saved as {work_floor}, column 1, row 1.") == not is_same
    }
  }
}

test "crews whose hoist has moved are charted, and their blockages are listed" {
  save_crews_by_hoist()
  report = screen_after("r", hoist_at(4))
  expect chart_row("Joiners", report) == "~~~~ ~~~~ ~~~~"
  expect chart_row("Tilers", report) == "~~~~ ~~~~ XXXX"
  expect report.lines()[6].contains("Joiners, on foot: 4 steps to Level 1, column 2, row 1")
  expect report.lines()[7].contains(wording.misfit)
  expect rows_blaming("route no longer fits", report) == [
    "1–2 1–14 Mar 2027 route no longer fits 6 steps (+2)",
    "3 15–21 Mar 2027 route no longer fits 8 steps (+4)",
  ]
  expect report.contains("The saved route no longer fits.")
    and report.contains("From the gate: 3 east, up by Goods hoist to Level 1, 2 west.")
}

test "Tab shows the detour and the work of a route that no longer fits" {
  save_crews_by_hoist()
  screen = screen_after("\t", hoist_at(4))
  expect screen.contains("1 @ * * HoSt") and screen.contains("Shortest detour: 6 steps (+2).")
  expect screen_after("\t{page_up}", hoist_at(4)).contains("1 · W * HoSt")
}

test "Enter on a blockage of a route that no longer fits looks at the work, on its first day" {
  save_crews_by_hoist()
  expect screen_after("r{down}\r", hoist_at(4)).contains("1 · W * * St")

  screen = screen_after("r{right}{down}\r", hoist_at(4))
  expect screen.contains("Mon 15 Mar 2027") and screen.contains("1 · W o · St")
  expect status_of("Joiners", screen) == "detour" and status_of("Tilers", screen) == "cut off"
  expect screen.contains("Cut off: the other ways are blocked by Goods hoist")
}

test "putting the hoist back brings the routes back as they were" {
  save_crews_by_hoist()
  saved = io.read("routes.json")
  _ = screen_after("r{right}{down}\rq", hoist_at(4))
  expect io.read("routes.json") == saved

  report = screen_after(each("r", "r{right}"), hoist_at(3))
  expect chart_row("Joiners", report) == "·    ·    ~~~~"
  expect chart_row("Tilers", report) == "·    ·    XXXX"
  expect report.contains("Blocked by Goods hoist") and not report.contains("no longer fits")
  expect rows_blaming("Goods hoist", report).map(row => row.starts_with("3 15–21 Mar")) == [true]
}

test "a route whose work can't be placed is only \"no route\" on its working days" {
  put_on_disk([pavers("eee", "2027-03-08")])
  expect status_of("Pavers", paving_on(8)) == "no route"
    and status_of("Pavers", paving_on(9)) == "off"
  expect paving_on(9, "\t").contains("Not worked on this date.")
    and paving_on(9, "\t").contains(wording.misfit)
  expect chart_row("Pavers", paving_on(1, "r")) == "     ????"
}

test "once a floor is put in below a route's work, none of it is drawn, and its work is named" {
  _ = paving_on(1, "jlluhhsPavers\t2027-03-15..2027-03-19\r")
  site = paving_with_mezz()
  for date in ["01", "15"] {
    for floor in 0..3 {
      screen = screen_after("g2027-03-{date}\r\t{page_up.repeat(floor)}", site)
      expect route_marks(screen) == ""
      expect screen.contains(wording.misfit) and screen.contains(saved_work)
      expect screen.contains("Not worked on this date.") == (date == "01")
    }
  }

  expect screen_after("r", site).contains(saved_work)
}

test "a route whose hoist has moved is still drawn on a day off, and says that it no longer fits" {
  _ = paving_on(1, "jlluhhsPavers\t2027-03-15..2027-03-19\r")
  expect not paving_on(1, "\t").contains("no longer fits")
  site = paving_with_moved_hoist()
  screen = screen_after("\t", site)
  expect screen.contains("Not worked on this date.") and screen.contains(wording.misfit)
  expect screen.contains("2 o Hoo") and screen_after("\t{page_up}", site).contains("2 W Hoo")
  expect not screen_after(each("\t", "r"), site).contains("Its work was saved as")
}

test "what the report says of a route is in order under its heading, each line in its own style" {
  _ = screen_after("jlluhhsPavers\t2027-06-01..\r", quiet_paving())
  site = with_floor_renamed(quiet_paving(), "Level 1", "First")
  red = Style { color: :red, bold: true }
  lines = [
    ("Works every day, from 1 Jun 2027.", Style {}),
    ("The route no longer fits the site, on any date. Walk it and save it again.", red),
    ("Its work was saved as Level 1, column 1, row 2.", red),
    ("None of its days is in the schedule.", Style { dim: true }),
  ]
  var program = Running(site)
  expect program.press("r").lines()[5].contains("Pavers, on foot: 6 steps")
  for at, (text, style) in lines { expect program.style_at(6 + at, text) == style }
  expect report_text.write(site, program.app.outlooks.value)
    == "Pavers, on foot: 6 steps\n{lines.map(line => "  {line.0}\n").join("")}"

  _ = program.press("rlsTilers\rr")
  expect program.style_at(7, "The route is clear on every day of the schedule.")
    == Style { color: :green }
}

test "once the gate has moved, a route is still drawn, but it's no route and its work isn't named" {
  _ = screen_after("llsPavers\r", quiet_paving())
  site = site_of("floor Ground\n...\nG..\nfloor Level 1\n...\n...", samples.quiet_jobs)
  var program = Running(site)
  screen = program.press("\t")
  expect map_row(screen, 1).trim() == "1 o o W" and status_of("Pavers", screen) == "no route"
  expect not screen.contains("was saved as") and not program.press("r").contains("was saved as")
  expect report_text.write(site, program.app.outlooks.value) == """
    Pavers, on foot: 2 steps
      The route no longer fits the site, on any date. Walk it and save it again.

    """
}
