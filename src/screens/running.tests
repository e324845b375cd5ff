// Helpers that run the program on a fake disk, with no terminal.
import extra/term_ui as ui
import extra/tui { Frame }
import ../app { App }
import ../disk { app_on }
import ../folder
import ../route { Route }
import ../samples { paving, yard }
import ../site { Site }
import ../view

pub const escape = "\x1b"
pub const left = "\x1b[D"
pub const right = "\x1b[C"
pub const down = "\x1b[B"
pub const page_up = "\x1b[5~"
pub const page_down = "\x1b[6~"
pub const erase = "\x15"  // Ctrl-U empties a field.

// The program, for a test that looks between its keys.
pub type Running { pub app: App, pub session: ui.Session }

// Starts the program with the routes that are on the disk.
pub fn Running.new(site: Site, size: (Int, Int) = (80, 24)) -> Running {
  Running { app: app_on(site), session: ui.Session.new(size) }
}

// Saves these routes as the program would, and then starts it.
pub fn start_with(routes: [Route], site: Site = paving(), size: (Int, Int) = (80, 24)) -> Running {
  for saved in routes { _ = folder.save_route(".", saved, []) }
  Running(site, size)
}

// Handles any keys that are waiting, and returns the screen with its styles.
pub fn Running.frame(edit self) -> Frame {
  @session.render((edit provider) => with ui.View = edit provider { view.show(edit @app, ".") })
}

// Types the keys, and returns the screen.
pub fn Running.press(edit self, keys: Str) -> Text {
  @session.send_keys(keys, uses_alt: false)
  @frame().text()
}

// The same, in a copy of the program that's started just for these keys.
pub fn screen_after(keys: Str, site: Site = yard()) -> Text {
  var program = Running(site)
  program.press(keys)
}

// Types the keys on the Pavers' site, on that date in March 2027.
pub fn paving_on(date: Int, keys: Str = "") -> Text {
  screen_after("g2027-03-{date.zero_pad(2)}\r{keys}", paving())
}
