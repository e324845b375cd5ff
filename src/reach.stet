// How far each square is from the gate on one day, found by a breadth-first search. One search
// serves every crew that has the same load.
import ./grid { Grid, Direction, Spot }
import ./job { Day }
import ./rules
import ./site { Site }

pub type Reach {
  pub readonly site: read Site,
  pub readonly day: Day,
  pub readonly has_cart: Bool,
  distances: Distances,
}
  claim are_grounded(@site, @day, @has_cart, @distances)
  claim every spot: Spot { is_expanded(@site, @day, @has_cart, @distances, spot) }

// The number of steps from the gate to each square that has been reached.
type Distances { grid: Grid<Size?> }

fn Distances.at(self, spot: Spot) -> Size? { try @grid.get(spot) }

fn Distances.mark(edit self, spot: Spot, distance: Size) {
  claim @at(spot) == distance
  claim every other: Spot { other == spot or @at(other) == (old self).at(other) }

  @grid.put(spot, distance)
}

spec fn may_step(site: Site, day: Day, has_cart: Bool, here: Spot, there: Spot) -> Bool {
  rules.may_step(site.plan, site.jobs, day, has_cart, here, there)
}

// No distance is too small: the gate's is 0 if it's open, and any other square is a step from one
// that's nearer.
spec fn are_grounded(site: Site, day: Day, has_cart: Bool, distances: Distances) -> Bool {
  is_open = rules.may_stand(site.plan, site.jobs, day, has_cart, site.plan.gate)
  (if is_open { distances.at(site.plan.gate) == 0 })
    and (every spot: Spot {
      if distances.at(spot) == 0 { spot == site.plan.gate and is_open }
    })
    and every spot: Spot {
      if distances.at(spot) is some(distance) and distance > 0 {
        any before: Spot {
          distances.at(before) is some(nearer)
            and nearer + 1 == distance
            and may_step(site, day, has_cart, before, spot)
        }
      }
    }
}

// No distance is too large: whatever is a step from this square is at most one step further.
spec fn is_expanded(
  site: Site,
  day: Day,
  has_cart: Bool,
  distances: Distances,
  here: Spot,
) -> Bool {
  if distances.at(here) is some(distance) {
    every there: Spot {
      if may_step(site, day, has_cart, here, there) {
        distances.at(there) is some(further) and further <= distance + 1
      }
    }
  }
}

pub fn Reach.new(site: Site, day: Day, has_cart: Bool) -> Reach {
  claim result.site == site and result.day == day and result.has_cart == has_cart

  var distances = Distances { grid: site.plan.tiles.map((_, _) => none) }
  var frontier = List<Spot>(), distance: Size = 0
  if site.can_stand(day, has_cart, site.plan.gate) {
    distances.mark(site.plan.gate, 0)
    frontier.push(site.plan.gate)
  }

  while not frontier.is_empty() {
    invariant are_grounded(site, day, has_cart, distances)
    invariant every spot in frontier { distances.at(spot) == distance }
    invariant every spot: Spot {
      if distances.at(spot) is some(known) { known <= distance }
    }

    invariant every spot: Spot {
      frontier.has(spot) or is_expanded(site, day, has_cart, distances, spot)
    }

    distance += 1
    frontier = spread(site, day, has_cart, frontier, distance, edit distances)
  }

  Reach { site, day, has_cart, distances }
}

// Gives that distance to each new square that's a step from the frontier, and returns them.
fn spread(
  site: Site,
  day: Day,
  has_cart: Bool,
  frontier: [Spot],
  distance: Size,
  edit distances: Distances,
) -> List<Spot> {
  claim has_spread(site, day, has_cart, frontier, distance, old distances, distances, result)
  claim every here in frontier {
    every there: Spot {
      if may_step(site, day, has_cart, here, there) { distances.at(there) is not none }
    }
  }

  var found = List<Spot>()
  for here in frontier {
    spec before = distances
    neighbors = here.neighbors()
    for tried, there in neighbors {
      invariant has_spread(site, day, has_cart, frontier, distance, old distances, distances, found)
      invariant every spot: Spot {
        if before.at(spot) is not none { distances.at(spot) is not none }
      }

      invariant every spot in neighbors[..tried] {
        if may_step(site, day, has_cart, here, spot) { distances.at(spot) is not none }
      }

      if distances.at(there) is none and site.can_step(day, has_cart, here, there) {
        distances.mark(there, distance)
        found.push(there)
      }
    }
  }

  found
}

spec fn has_spread(
  site: Site,
  day: Day,
  has_cart: Bool,
  frontier: [Spot],
  distance: Size,
  before: Distances,
  after: Distances,
  found: [Spot],
) -> Bool {
  (every spot: Spot { found.has(spot) or after.at(spot) == before.at(spot) })
    and every spot in found {
      before.at(spot) is none
        and after.at(spot) == distance
        and any here in frontier { may_step(site, day, has_cart, here, spot) }
    }
}

pub fn Reach.has(self, spot: Spot) -> Bool { @distances.at(spot) is not none }

// Of the shortest ways, this prefers one that keeps to the usual squares, and then a straight one.
pub fn Reach.shortest_way(self, work: Spot, usual: Set<Spot>) -> List<Spot>? {
  claim rules.is_shortest(@site.plan, @site.jobs, @day, @has_cart, work, result)
  claim (result is not none) == @has(work)
  claim if result is some(path) { rules.avoids_closures(@site.jobs, @day, path) }
  claim if @has_cart and result is some(path) { rules.avoids_stairs(@site.jobs, @day, path) }

  prove every other: List<Spot> {
    if rules.is_way_to(@site.plan, @site.jobs, @day, @has_cart, work, other) {
      @distances.at(work) is some(distance) and distance < other.size
    }
  } by {
    no_way_is_shorter(self, other, other.size - 1)
  }

  length = try @distances.at(work)
  var path = List.filled(length + 1, work)
  for at in reverse 0..length {
    invariant path.size == length + 1 and path[length] == work and @distances.at(path[at]) == at
    invariant every i in at + 1..path.size {
      may_step(@site, @day, @has_cart, path[i - 1], path[i])
    }

    path[at] = @step_back(path[at + 1], path.get(at + 2), usual)
  }

  path
}

// Returns the square to come from on a shortest way to `here`, which goes on to `next`.
fn Reach.step_back(self, here: Spot, next: Spot?, usual: Set<Spot>) -> Spot {
  proved require @distances.at(here) is some(distance) and distance > 0
  claim may_step(@site, @day, @has_cart, result, here)
  claim @distances.at(result) is some(nearer) and @distances.at(here) == nearer + 1

  choices = here.neighbors().filter(before => {
    @distances.at(before) is some(nearer)
      and @distances.at(here) == nearer + 1
      and @site.can_step(@day, @has_cart, before, here)
  })

  // So the search never gives up here.
  prove not choices.is_empty()
  choices.min_by(before => (not usual.has(before), is_turn(before, next)))
    else panic("it was reached from somewhere")
}

fn is_turn(before: Spot, next: Spot?) -> Bool {
  next is some(after) and before.row != after.row and before.column != after.column
}

proof fn no_way_is_shorter(reach: Reach, path: [Spot], at: Int) {
  require rules.is_way(reach.site.plan, reach.site.jobs, reach.day, reach.has_cart, path)
  require 0 <= at < path.size
  claim reach.distances.at(path[at]) is some(distance) and distance <= at

  if at > 0 { no_way_is_shorter(reach, path, at - 1) }
}
