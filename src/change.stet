// Makes each kind of change to routes.json, and says what came of it. A file that can't be read or
// written is a failure, and all else is an Outcome.
import ./folder { Written }
import ./move { Move, Moved }
import ./outlook { Outlook }
import ./roster
import ./route { Route }
import ./site { Site }
import ./when { When }
import ./wording

// `failure` is said before a problem with the file.
pub table Change | failure: Str {
  save           | "Not saved"
  set_when       | "Not saved"
  move_dates     | "Not saved"
  delete         | "Not deleted"
}

// `routes` are all that the file now holds, and `notice` is what the user is told.
pub type Outcome =
  | saved(routes: List<Route>, route: Route, notice: Text)
  | moved(written: Written<Moved>, notice: Text)
  | deleted(routes: List<Route>, notice: Text)
  | overtaken(routes: List<Route>, notice: Text)  // Another copy changed that crew's routes first.
  | would_replace(rivals: List<Route>)            // She hasn't yet agreed to lose all of these.
  | refused(notice: Text)
  | not_tried(notice: Text)

pub fn save(site_folder: Path, walked: Route, replacing: [Route]) -> Outcome {
  routes = folder.save_route(site_folder, walked, replacing) catch roster.DaysTaken(taken) {
    return :would_replace(roster.in_order(taken.routes))
  }

  :saved(routes, walked, "Saved the route for {walked.crew}.")
}

pub fn set_when(site_folder: Path, site: Site, saved: Route, days: When?) -> Outcome {
  edited = Route { ..saved, when: days }
  routes = folder.set_when(site_folder, saved, days) catch roster.DaysTaken(taken) {
    return :refused(wording.shared_date(site, edited, roster.in_order(taken.routes)[0]))
  }

  if routes.has(edited) {
    :saved(routes, edited, "Saved the days for {saved.crew}.")
  } else {
    :overtaken(routes, "Not saved: {wording.route_gone}")
  }
}

pub fn move_dates(site_folder: Path, site: Site, asked: Move) -> Outcome {
  written = folder.move_dates(site_folder, asked) catch move.MoveRefusal(refusal) {
    notice = wording.not_moved(site, refusal)
    return if refusal is :lost(routes) { :overtaken(routes, notice) } else { :refused(notice) }
  }

  count = written.answer.group.size.with_noun("route", "routes")
  :moved(written, "Moved {count} for {asked.route.crew} a week {asked.offset.name}.")
}

// `shown` has the routes that the user could see when she agreed.
pub fn delete(site_folder: Path, saved: Route, shown: [Outlook]) -> Outcome {
  routes = folder.delete_route(site_folder, saved)
  if routes.any(kept => kept.is_for(saved.crew) and not shown.any(held => held.route == kept)) {
    :overtaken(routes, "Someone has saved another route for {saved.crew}, and that one is kept.")
  } else {
    :deleted(routes, "Deleted the route for {saved.crew}.")
  }
}
