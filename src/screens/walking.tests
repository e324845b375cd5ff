// Walking the worker, and changing the date around him.
import system { FakeDisk }
import ../samples { block_floors, site_of, yard }
import ./running { Running, escape, screen_after }

with Fs, Disk, FileInfo, FileControl = FakeDisk.new()

test "the date steps by days and weeks, and stops at the ends of the schedule" {
  expect screen_after("}][").contains("Thu 8 Jan 1970   week 2 of 2")
  expect screen_after("}}").contains("Sat 10 Jan") and screen_after("}}").contains("the last day")
  expect screen_after("]\{").contains("Thu 1 Jan") and screen_after("[").contains("the first day")
  expect not screen_after("[]").contains("the first day")
}

test "a date can be typed, if it's in the schedule" {
  expect screen_after("g1970-01-10\r").contains("Sat 10 Jan")
  expect screen_after("g1970-01-11\r").contains("That date isn't in the schedule.")
  expect screen_after("gsoon\r").contains("Write the date as")
  expect screen_after("g1970-01-10{escape}]").contains("Fri 2 Jan")
}

test "the worker walks by the arrows or by hjkl, and leaves a trail" {
  screen = screen_after(each("llljhl", "\x1b[C\x1b[C\x1b[C\x1b[B\x1b[D\x1b[C"))
  expect screen.contains("1 G • • @ ·")
  expect screen.contains("Worker on foot: Yard, column 4, row 1, after 5 steps")
  expect screen_after(each("jjk", "\x1b[B\x1b[B\x1b[A")).contains("column 1, row 2, after 3 steps")
}

test "he takes stairs and hoists, and the map follows him" {
  expect screen_after("llllju").contains("2 · · · · @")
  expect screen_after("]]clllujkd").contains("with a cart: Yard, column 4, row 1, after 7 steps")
}

test "a step that's refused says what's in the way" {
  expect screen_after("]]]ll").contains("Blocked by Drain (trench, 4–7 Jan 1970).")
  expect screen_after("lllu").contains("Blocked by Goods (hoist, not in until 3 Jan 1970).")
  expect screen_after("}]lllu").contains("Blocked by Goods (hoist, gone after 8 Jan 1970).")
  expect screen_after("cllllj").contains("Blocked by Tower (stairs, no carts, 1–10 Jan 1970).")
  expect screen_after("lj").contains("There's no way through there.")
  expect screen_after("u").contains("No stairs or hoist go up from here.")
  expect screen_after("cu").contains("No hoist goes up from here.")
}

test "a closure overhead isn't blamed where there's no way up on any date" {
  site = site_of(block_floors, ["Planks,crane,0,0,Level 1,1,1"])
  expect screen_after("u", site).contains("No stairs or hoist go up from here.")
}

test "a trench that opens under him doesn't move him, and he can step out of it" {
  screen = screen_after("ll]]]")
  expect screen.contains("column 3, row 1") and screen.contains("He's standing in Drain")
  expect screen_after("ll]]]l").contains("1 G • ▒▒@")
  expect not screen_after("ll]]]l").contains("He's standing")
}

test "the warning isn't hidden by the answer to a key" {
  site = site_of("floor Yard\nG.", ["Early,trench,0,0,Yard,1,1", "Steel,crane,4,4,Yard,2,1"])
  screen = screen_after("l}", site)
  expect screen.contains("That's the last day") and screen.contains("He's standing in Steel")
}

test "he can't take a cart after going over stairs, until those steps are taken back" {
  expect screen_after("lllljjc").contains("This walk went over stairs")
  expect screen_after("lllljjc").contains("Worker on foot")
  expect screen_after("lllljj\x7f\x7fc").contains("Worker with a cart: Yard, column 5, row 1")
  expect screen_after("lllljjnc").contains("Worker with a cart: Yard, column 1, row 1")
  expect screen_after("cc").contains("Worker on foot")
}

test "no key that changes the date moves the worker" (choices: List<u8>) {
  set_time_limit(120s)
  var program = Running(yard())
  _ = program.press("ll")
  before = program.app.walk
  date_changes = ["[", "]", "\{", "}", "g1970-01-05\r"]
  for choice in choices {
    _ = program.press(date_changes[choice % date_changes.size])
    expect program.app.walk == before
  }
}
