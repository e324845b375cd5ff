// A way from the gate to a crew's work, with all that its directions name.
import ./grid { Spot }
import ./job { Day }
import ./rules
import ./site { JobId, Site }

pub data Detour {
  path: List<Spot>,
  carriers: List<JobId?>,  // For each step, its stairs or hoist, or none if it's on the level.
}

// Chooses the stairs and hoists for a path that's open on that day.
pub fn Detour.along(site: Site, day: Day, has_cart: Bool, take path: List<Spot>) -> Detour {
  proved require rules.is_way(site.plan, site.jobs, day, has_cart, path)
  claim result.path == path
  claim rules.are_carriers(site.jobs, day, has_cart, result.path, result.carriers)

  carriers = List.filled_by(path.size - 1, at => {
    (here, there) = (path[at], path[at + 1])
    if here.floor == there.floor { none } else { site.carrier(day, has_cart, here, there) }
  })

  Detour { path, carriers }
}
