// A Session runs the view with no terminal.
import ./samples { site_of, yard }
import ./site { Site }

const page_up = "\x1b[5~"
const escape = "\x1b"

fn render(edit session: ui.Session, edit app: App) -> Text {
  session.render((edit provider) => with ui.View = edit provider { show(edit app) }).text()
}

// Returns the text on the screen after these keys are typed.
fn screen_after(keys: Str, site: Site = yard()) -> Text {
  var app = App.new(site), session = ui.Session.new((80, 24))
  session.send_keys(keys, uses_alt: false)
  render(edit session, edit app)
}

test "the map starts on the gate's floor, and can look at the others" {
  expect screen_after("").contains("Yard") and screen_after("").contains("2 · ██████St")
  expect screen_after(page_up + page_up).contains("Deck")
  expect screen_after(page_up).contains("2 · · · · St")
}

test "a wide floor scrolls" {
  wide = site_of("floor Yard\nG{".".repeat(98)}#", ["Drain,trench,0,0,Yard,50,1"])
  expect not screen_after("", wide).contains("· ██")
  expect screen_after("L".repeat(20), wide).contains("· ██")
}

test "a job is drawn and listed on its own days" {
  for day in 0..=9 {
    screen = screen_after("]".repeat(day))
    expect screen.contains("· ▒▒") == (3 <= day <= 6)
      and screen.contains("Drain") == (3 <= day <= 6)
  }
}

test "the date steps by days and weeks, and stops at the ends of the schedule" {
  expect screen_after("}][").contains("Thu 8 Jan 1970   week 2 of 2")
  expect screen_after("}}").contains("Sat 10 Jan") and screen_after("}}").contains("the last day")
  expect screen_after("]\{").contains("Thu 1 Jan") and screen_after("[").contains("the first day")
  expect not screen_after("[]").contains("the first day")
}

test "a date can be typed, if it's in the schedule" {
  expect screen_after("g1970-01-10\r").contains("Sat 10 Jan")
  expect screen_after("g1970-01-11\r").contains("That date isn't in the schedule.")
  expect screen_after("gsoon\r").contains("Write the date as")
  expect screen_after("g1970-01-10{escape}]").contains("Fri 2 Jan")
}
