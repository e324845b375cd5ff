// A Session runs the view with no terminal.
import ./plan { Plan }

const page_up = "\x1b[5~"

// Returns the text on the screen after these keys are typed.
fn screen_after(keys: Str, floors: Str = "floor Yard\n#G.\nfloor Roof\n..#") -> Text {
  var app = App.new(Plan.parse(floors)), session = ui.Session.new((80, 24))
  session.send_keys(keys)
  frame = session.render((edit provider) => with ui.View = edit provider { show(edit app) })
  frame.text()
}

test "the map starts on the gate's floor, and can look at the others" {
  expect screen_after("").contains("Yard") and screen_after("").contains("1 ██G ·")
  expect screen_after(page_up + page_up).contains("Roof")
  expect screen_after(page_up).contains("1 · · ██")
}

test "a wide floor scrolls" {
  floors = "floor Yard\nG{".".repeat(98)}#"
  expect not screen_after("", floors).contains("██")
  expect screen_after("L".repeat(20), floors).contains("· ██")
}
