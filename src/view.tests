// Tests of the view as a whole. Those of its parts are in screens/.
import system { FakeDisk }
import ./disk { put_on_disk }
import ./samples { route_of, yard }
import ./screens/running { erase, escape, screen_after, start_with }

with Fs, Disk, FileInfo, FileControl = FakeDisk.new()

test "? lists the keys" {
  expect screen_after("?").contains("< >              move it a week earlier or later,")
  expect screen_after("?").contains("edit when that route is worked")
  expect screen_after("lsMasons\rr").contains("e when  x delete  Esc back  ? keys  q quit")
  expect screen_after("?").contains("take back a step")
  expect not screen_after("?{escape}").contains("take back a step")
}

test "no keys make it panic, on a screen of any size" (choices: List<u8>, columns: u8, rows: u8) {
  set_time_limit(120s)
  walled = route_of(yard(), "esuu", crew: "Walled")
  diverted = route_of(yard(), "eu", crew: "Diverted")
  carters = route_of(yard(), "eeeu", has_cart: true)
  var program = start_with([carters, walled, diverted], yard(), (Int(columns), Int(rows) / 4))
  put_on_disk([carters])  // Another copy has deleted the other two.
  _ = program.frame()
  for choice in choices {
    events = program.session.active_events()
    program.session.send_event(events[choice % events.size])
    if program.app.dialog is some(:name_crew) { program.session.send_keys("Crew {choice % 2}\r") }
    if program.app.dialog is some(:edit_when(_)) {
      program.session.send_keys("{erase}{["Sun", "", "2030-01-01"][choice % 3]}\r")
    }

    _ = program.frame()
    app = program.app
    expect app.site.first_day <= app.day <= app.site.last_day
    expect app.site.plan.is_ground(app.walk.position())
  }
}
