// The map's floors, rulers and jobs.
import system { FakeDisk }
import ../samples { site_of }
import ../site { Site }
import ./reading { map_row }
import ./running { Running, page_up, screen_after }

with Fs, Disk, FileInfo, FileControl = FakeDisk.new()

fn long_yard() -> Site {
  site_of("floor Yard\nG{".".repeat(149)}", ["Drain,trench,0,0,Yard,1,1"])
}

test "the map starts on the gate's floor, and can look at the others" {
  expect screen_after("").contains("Yard") and screen_after("").contains("2 · ██████St")
  expect screen_after(page_up + page_up).contains("Deck")
  expect screen_after(page_up).contains("2 · · · · St")
}

test "a wide floor scrolls" {
  wide = site_of("floor Yard\nG{".".repeat(98)}#", ["Drain,trench,0,0,Yard,50,1"])
  expect not screen_after("", wide).contains("· ██")
  expect screen_after("L".repeat(20), wide).contains("· ██")
}

test "column 150 isn't numbered 15" {
  expect not map_row(screen_after("L".repeat(20), long_yard()), 0).words().has("15")
}

test "each number on the ruler is that of the column below it, wherever the worker is" {
  var program = Running(long_yard(), (each(80, 81), 8))
  for column in 2..=150 {
    screen = program.press("l")
    ruler = map_row(screen, 0)
    worker = map_row(screen, 1).char_list().find('@') else panic("he's on the map")
    expect ruler.words().count() >= 4
    for at in 1..ruler.size {
      if ruler[at - 1] == ' ' and ruler[at] != ' ' {
        expect ruler[at..].cut(' ').0.to_int() == column + (at - worker) / 2
      }
    }
  }
}

test "a job is drawn and listed on its own days" {
  for day in 0..=9 {
    screen = screen_after("]".repeat(day))
    expect screen.contains("· ▒▒") == (3 <= day <= 6)
      and screen.contains("Drain") == (3 <= day <= 6)
  }
}
