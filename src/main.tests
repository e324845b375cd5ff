// These tests run the real main on a simulated machine.
import extra/tui
import server/scenarios {
  CommandResult, HostProcess, becomes_true, run_command, start_command, write_file,
}
import ./samples
import ./screens/running { left, right }

fn with_site(scene: fn()) {
  schedule = samples.schedule_of(samples.yard_jobs)
  scenarios.run(
    main,
    autostart: false,
    files: [("site/floors.txt", samples.yard_floors), ("site/schedule.csv", schedule)],
    scene,
  )
}

fn screen(process: HostProcess) -> Text {
  var pane = tui.Pane.new(80, 24, 0)
  _ = pane.push(process.terminal_output().bytes)
  pane.frame(0).text()
}

// Types the keys, and waits for the screen to show the text.
fn press(process: HostProcess, keys: Str, expected: Str) {
  process.type_text(keys)
  expect becomes_true(5s, () => screen(process).contains(expected))
}

// Starts the program, and waits for it to show the gate's floor.
fn start(floor: Str = "Yard") -> HostProcess {
  process = start_command("site", has_terminal: true)
  expect becomes_true(5s, () => screen(process).contains(floor))
  process
}

test "q quits, and Ctrl-C isn't a success" with scenarios {
  (key, exit_code) = each(("q", 0), ("\x03", 130))
  with_site(() => {
    process = start()
    process.type_text(key)
    expect process.wait_for_exit(1s) == exit_code
  })
}

test "it says so if there's no terminal" with scenarios {
  with_site(() => {
    result = run_command("site")
    expect result.exit_code == 1 and result.stderr.contains("can't use the terminal")
  })
}

test "a file that's missing or has a mistake is named" with scenarios {
  with_site(() => {
    expect run_command("elsewhere") == CommandResult {
      exit_code: 1,
      stderr: "sitewalk: elsewhere/floors.txt: no such file or folder\n",
    }

    write_file("site/schedule.csv", samples.schedule_of(["Drain,trench,5,4,Yard,1,1"]))
    expect run_command("site").stderr
      == "sitewalk: schedule.csv: line 2: `last` is before `first`\n"
    write_file("site/floors.txt", "floor Yard\nGG\n")
    expect run_command("site") == CommandResult {
      exit_code: 1,
      stderr: "sitewalk: floors.txt: line 2: there's a second gate\n",
    }
  })
}

test "two copies of the program keep each other's routes" with scenarios {
  with_site(() => {
    first = start()
    second = start()
    press(first, "lsMasons\r", "Saved the route for Masons.")
    press(second, "jsRoofers\r", "Masons")
    press(first, "lsRoofers\r", "Replace this route?")
    press(start(), "\t\tx", "to Yard, column 1, row 2")
    press(first, "y", "Saved the route for Roofers.")
    press(second, "xy", "Someone has saved another route for Roofers")
    first.signal(:kill)
    press(start(), "\t\tx", "to Yard, column 3, row 1")
  })
}

test "the report is printed, and says when the site has changed under a route" with scenarios {
  with_site(() => {
    expect run_command("site --report") == CommandResult { stdout: "No routes are saved yet.\n" }
    press(start(), "clllsMasons\rncjsTilers\r", "Saved the route for Tilers.")
    expect run_command("site --report").stdout == """
      Masons, with a cart: 3 steps to Yard, column 4, row 1
        Week 1–2, 4–5 Jan 1970
          Blocked by Drain (trench, 4–7 Jan 1970).
          Cut off: the other ways are blocked by Tower (stairs, no carts, 1–10 Jan 1970).
        Week 2, 6 Jan 1970
          Blocked by Drain (trench, 4–7 Jan 1970).
          Cut off: the other ways are blocked by Steel (crane lift, 6 Jan 1970).
        Week 2, 7 Jan 1970
          Blocked by Drain (trench, 4–7 Jan 1970).
          Cut off: the other ways are blocked by Tower (stairs, no carts, 1–10 Jan 1970).

      Tilers, on foot: 1 step to Yard, column 1, row 2
        The route is clear on every day of the schedule.

      """

    write_file("site/floors.txt", samples.yard_floors.replace("G....", "G#..."))
    expect run_command("site --report").stdout.starts_with(
      "Masons, with a cart: 3 steps to Yard, column 4, row 1\n  The route no longer fits"
    )
    write_file("site/floors.txt", samples.yard_floors.replace("G....", ".G..."))
    expect run_command("site --report").stdout
      .starts_with("Masons, with a cart: 3 steps\n  The route no longer fits")
  })
}

const example_floors: [u8] = embed "../example/floors.txt"
const example_schedule: [u8] = embed "../example/schedule.csv"
const example_routes: [u8] = embed "../example/routes.json"

// Returns the symbol for week 9 in the Bricklayers' row of the chart.
fn week_nine(process: HostProcess) -> Char? {
  screen(process).cut_text("│Bricklayers").1?.words().get(8)?.char_list()[0]
}

test "the example's Bricklayers aren't cut off in week 9 once they work on weekdays"
    with scenarios {
  with_site(() => {
    write_file("site/floors.txt", example_floors)
    write_file("site/schedule.csv", example_schedule)
    write_file("site/routes.json", example_routes)
    before = run_command("site --report").stdout
    expect before.contains("  Week 9–10, 1–9 May 2027\n") and not before.contains("Works")

    process = start("Ground")
    press(process, "r", "Bricklayers, with a cart")
    expect week_nine(process) == 'X'
    press(process, "emon..fri\r", "Works Mon–Fri.")
    expect week_nine(process) == '·'

    var expected = before.replace("column 16, row 5\n", "column 16, row 5\n  Works Mon–Fri.\n")
    for (was, now) in [
      ("Week 2–3, 8–19 Mar 2027", "Week 2–3, 8–19 Mar 2027 (10 working days)"),
      ("Week 8, 19–23 Apr 2027", "Week 8, 19–23 Apr 2027 (5 working days)"),
      ("Week 9–10, 1–9 May 2027", "Week 10, 3–7 May 2027 (5 working days)"),
      ("Week 11–13, 10–28 May 2027", "Week 11–13, 10–28 May 2027 (15 working days)"),
    ] {
      expected = expected.replace(was, now)
    }

    expect run_command("site --report").stdout == expected
  })
}

test "the printed report has a crew's routes together, in order of first date" with scenarios {
  with_site(() => {
    press(
      start(),
      "lsMasons\t1970-01-05..\rsTilers\rlsmasons\t..1970-01-04\r",
      "Saved the route for masons.",
    )
    headings =
      run_command("site --report").stdout.split_text("\n\n").map(section => "{section.cut(',').0}")
    expect headings == ["masons", "Masons", "Tilers"]
  })
}

test "the report after a move and a restart has the new dates and blockages" with scenarios {
  with_site(() => {
    write_file("site/floors.txt", samples.paving_floors)
    write_file("site/schedule.csv", samples.schedule_of(samples.paving_jobs))
    process = start("Ground")
    press(process, "llsPavers\t2027-03-01..2027-03-05 Mon..Fri\r", "Saved the route for Pavers.")
    press(process, "ncjlluhhsPavers\t2027-03-08..2027-03-12\r", "Pavers, with a cart")
    press(process, "\t>", "Moved 2 routes for Pavers a week later.")
    process.signal(:kill)
    expect run_command("site --report").stdout == """
      Pavers, on foot: 2 steps to Ground, column 3, row 1
        Works Mon–Fri, 8–12 Mar 2027.
        Week 2, 8–9 Mar 2027 (2 working days)
          Blocked by Drain (trench, 4–9 Mar 2027).
          Shortest detour: 4 steps (+2).
          From the gate: 1 south, 2 east, 1 north.

      Pavers, with a cart: 6 steps to Level 1, column 1, row 2
        Works every day, 15–19 Mar 2027.
        Week 3, 17–18 Mar 2027 (2 working days)
          Blocked by Planks (crane lift, 17–18 Mar 2027).
          Cut off: there's no other way.

      """
  })
}

test "it won't start if a ditto mark takes in a job, but reads a note of two lines" with scenarios {
  with_site(() => {
    schedule = """
      job,kind,first,last,floors,columns,rows,notes
      Drain,trench,2027-03-01,2027-03-02,Ground,2,1,FIRST
      Duct,trench,2027-03-08,2027-03-09,Ground,2,1,SECOND
      Gas,trench,2027-03-15,2027-03-16,Ground,2,1,THIRD

      """
    write_file("site/floors.txt", samples.paving_floors)
    write_file(
      "site/schedule.csv",
      schedule.replace("FIRST", "Dig by hand").replace("SECOND", `"`).replace("THIRD", `"`),
    )
    expect run_command(each("site", "site --report")) == CommandResult {
      exit_code: 1,
      stderr: "sitewalk: schedule.csv: line 3: a quote here takes in another job\n",
    }

    write_file(
      "site/schedule.csv",
      schedule
        .replace("FIRST", `"crane, hoist"`)
        .replace("SECOND", "\"Book the crane,\nthen dig\"")
        .replace("THIRD", ""),
    )
    process = start("Ground")
    press(process, "]]llsPavers\r", "Saved the route for Pavers.")
    report = run_command("site --report").stdout
    expect report.lines().filter(line => line.starts_with("  Week "))
      == ["  Week 1, 1–2 Mar 2027", "  Week 2, 8–9 Mar 2027", "  Week 3, 15–16 Mar 2027"]
  })
}

const tour_floors = """
  floor Ground
  G....
  .###.
  .....
  floor Level 1
  .....
  .....
  """

const tour_schedule = """
  job,kind,first,last,floors,columns,rows
  Goods hoist,hoist,2027-03-01,2027-03-26,Ground..Level 1,5,1
  Storm drain,trench,2027-03-08,2027-03-19,Ground,2..3,1
  Steel delivery,crane,2027-03-18,2027-03-19,Ground,2..4,3
  """

test "the tour in README.md runs as it's shown" with scenarios {
  with_site(() => {
    write_file("site/floors.txt", tour_floors)
    write_file("site/schedule.csv", tour_schedule)
    process = start("Ground")
    press(process, "c{right.repeat(4)}u{left}}", "Storm drain")
    press(process, "sBricklayers\tMon..Fri\r", "Saved the route for Bricklayers.")
    press(process, "r", "Week             1    2    3    4")
    expect screen(process).contains("Bricklayers      ·    ~~~~ XXXX ·")
    expect run_command("site --report").stdout == """
      Bricklayers, with a cart: 6 steps to Level 1, column 4, row 1
        Works Mon–Fri.
        Week 2–3, 8–17 Mar 2027 (8 working days)
          Blocked by Storm drain (trench, 8–19 Mar 2027).
          Shortest detour: 10 steps (+4).
          From the gate: 2 south, 4 east, 2 north, up by Goods hoist to Level 1, 1 west.
        Week 3, 18–19 Mar 2027 (2 working days)
          Blocked by Storm drain (trench, 8–19 Mar 2027).
          Cut off: the other ways are blocked by Steel delivery (crane lift, 18–19 Mar 2027).

      """
  })
}
