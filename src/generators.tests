// Draws random sites, walks and Whens, in the model's terms.
import random
import ./model { Place, Shift, Task, World, floor_count, gate, side }

// It has a working day, though maybe not in the schedule.
pub fn random_shift(edit rng: random.Rng) -> Shift {
  loop {
    shift = Shift {
      first: if rng.below(2) == 0 { none } else { rng.below(18) - 4 },
      last: if rng.below(2) == 0 { none } else { rng.below(24) - 2 },
      weekdays: if rng.below(4) == 0 {
        []
      } else {
        [0, 1, 2, 3, 4, 5, 6].filter(_ => rng.below(2) == 0)
      },
    }

    if shift.meets(shift) { return shift }
  }
}

fn random_place(edit rng: random.Rng) -> Place {
  (1 + rng.below(side), 1 + rng.below(side), rng.below(floor_count))
}

pub fn random_world(edit rng: random.Rng) -> World {
  var tasks = List<Task>(), walls = List<Place>()
  for _ in 0..3 + rng.below(6) {
    kind = ["trench", "crane", "stairs", "hoist", "hoist"][rng.below(5)]
    low = random_place(edit rng)
    first = rng.below(6)
    last = first + rng.below(8)
    if kind == "stairs" or kind == "hoist" {
      floor = rng.below(3) / 2
      tasks.push(Task {
        kind,
        first,
        last,
        low: (low.0, low.1, floor),
        high: (low.0, low.1, max(floor + 1, low.2)),
      })
    } else {
      high = (min(low.0 + rng.below(2), side), min(low.1 + rng.below(2), side), low.2)
      tasks.push(Task { kind, first, last, low: (low.0, low.1, rng.below(low.2 + 1)), high })
    }
  }

  for _ in 0..8 {
    place = random_place(edit rng)
    if place != gate and not tasks.any(task => task.is_at(place)) { walls.push(place) }
  }

  World { walls, tasks }
}

// Adds a few shafts, in each of which several stairs and hoists come and go.
pub fn add_shafts(edit world: World, edit rng: random.Rng) {
  for _ in 0..3 {
    (x, y, _) = random_place(edit rng)
    world.walls.retain(wall => (wall.0, wall.1) != (x, y))
    for _ in 0..2 + rng.below(3) {
      first = rng.below(10)
      (bottom, top) = [(0, 1), (1, 2), (0, 2)][rng.below(3)]
      world.tasks.push(Task {
        kind: ["stairs", "hoist", "hoist"][rng.below(3)],
        first,
        last: first + rng.below(8),
        low: (x, y, bottom),
        high: (x, y, top),
      })
    }
  }
}

// Edits the site under a path that has been walked. Stairs and hoists are moved or struck off, a
// wall may be drawn across the path or on its end, and the gate may be closed for a while.
pub fn revise(edit world: World, path: [Place], edit rng: random.Rng) {
  for at in reverse 0..world.tasks.size {
    if world.tasks[at].kind == "trench" or world.tasks[at].kind == "crane" { continue }
    match rng.below(3) {
      0 if world.tasks.size > 1 => _ = world.tasks.remove(at)
      1 => {
        (x, y, _) = random_place(edit rng)
        world.walls.retain(wall => (wall.0, wall.1) != (x, y))
        task = world.tasks[at]
        world.tasks[at] = Task { ..task, low: (x, y, task.low.2), high: (x, y, task.high.2) }
      }
      else => {}
    }
  }

  place = path[rng.below(path.size)]
  if place != gate and not world.tasks.any(task => task.is_at(place)) { world.walls.push(place) }
  if rng.below(3) == 0 {
    first = rng.below(8)
    world.tasks.push(Task {
      kind: "crane",
      first,
      last: first + rng.below(3),
      low: gate,
      high: gate,
    })
  }
}

// Wanders wherever some date would allow, and returns each step's letter and the places.
pub fn wander(world: World, has_cart: Bool, edit rng: random.Rng) -> (Text, List<Place>) {
  var letters = "", path: List<Place> = [gate]
  for _ in 0..rng.below(20) {
    here = path[path.size - 1]
    choices = world.around(here)
      .filter(((_, there)) => not path.has(there) and world.could_step(has_cart, here, there))
    (letter, there) = rng.choice(choices) else break
    letters.add(letter)
    path.push(there)
  }

  (letters, path)
}
