// Reads the printed report back, so that it can be compared with the model.
import ./model { Place, World, gate }

// One blockage, as it's printed.
pub data Entry {
  weeks: (Int, Int),
  first: Int,
  last: Int,
  tally: Text,  // What follows its dates.
  blocked_by: Text,
  remedy: Text,
}

// The report has to be of one route, in January 1970.
pub fn entries_in(report: Str) -> List<Entry> {
  report.split_text("  Week ").list()[1..].map(entry => {
    [heading, blocked_by, remedy, ..] = entry.lines() else panic("the entry is cut short")
    (weeks, some(dates)) = heading.cut_text(", ") else panic("there are no dates")
    (numbers, some(tally)) = dates.cut_text(" Jan 1970") else panic("there's no month")
    (first, last) = parse_range(numbers)
    Entry { weeks: parse_range(weeks), first: first - 1, last: last - 1, tally, blocked_by, remedy }
  })
}

// Reads "3" or "3–5".
fn parse_range(text: Str) -> (Int, Int) {
  (low, high) = text.cut_text("–")
  (
    low.to_int() else panic("that's no number"),
    (high else low).to_int() else panic("that's no number"),
  )
}

// Returns each job that the sentence names, with the reason that's given for it.
pub fn blamed_in(sentence: Str) -> List<Text> {
  list = sentence.cut_text(" by ").1 else return []
  list.trim_suffix(".").split_text("; ").map(phrase => "{phrase}").sorted()
}

// Does what the directions say, as a crew would on that day, and returns where it ends up. Each
// climb has to name the first task that serves it.
pub fn follow(world: World, day: Int, has_cart: Bool, directions: Str) -> Place {
  var here = gate
  for leg in directions.trim_prefix("From the gate: ").trim_suffix(".").split_text(", ") {
    match leg.words().list() {
      [count, direction] => for _ in 0..(count.to_int() else panic("that's no count")) {
        here = step(world, day, has_cart, here, direction)
      }
      [direction, "by", name, "to", floor] => while "F{here.2}" != floor {
        there = step(world, day, has_cart, here, direction)
        serving = world.tasks.find_where(task => {
          task.lifts(has_cart, here, there) and task.first <= day <= task.last
        })

        expect serving.map(id => "T{id}") == name
        here = there
      }
      else => panic("that's no leg")
    }
  }

  here
}

// Takes a step that has to be open on that day.
fn step(world: World, day: Int, has_cart: Bool, here: Place, direction: Str) -> Place {
  (_, there) = world.around(here).first_where(((letter, _)) => direction.starts_with(letter))
    else panic("the directions leave the plan")
  expect world.stoppers(day, has_cart, here, there) is none
  there
}
