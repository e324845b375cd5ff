// Saving, editing, moving and deleting routes.
part of app

pub fn App.ask_to_save(edit self) {
  if @walk.position() == @walk.gate {
    return @notice.add("Walk him to the crew's work first. A route ends where the work is.")
  }

  @open(:name_crew)
}

// Saves the walk for the crew and the When that were typed. After a failure, the dialog stays open.
pub fn App.save_walk(edit self, site_folder: Path, replacing: [Route]) {
  claim folder.save_route.calls.size
    == if mistake.is_name(unicode.trim(old @typed)) and when.parse returned _ { 1 } else { 0 }
  claim before folder.save_route(_, saving, agreed) {
    walk.is_path_of(old @walk, saving.path)
      and saving.has_cart == old @walk.has_cart
      and saving.floor_names == old @site.plan.floor_names
      and saving.crew == unicode.trim(old @typed)
      and agreed == replacing
      and last when.parse(text) returned days
      and text == old @typed_when
      and saving.when == days
  }

  // A walk that has just been saved is never shown as "no route".
  claim before folder.save_route(_, saving, _) { outlook.fits(old @site.value, saving) }
  claim every folder.save_route(_, _, _) returned routes { shows(self, routes) }
  claim folder.save_route returned _ or @outlooks.value == old @outlooks.value

  crew = unicode.trim(@typed)
  if not mistake.is_name(crew) { return @notice.add("Type the crew's name.") }
  days = when.parse(@typed_when) catch Mistake(e) { return @notice.add(e.message) }
  walked = Route {
    crew,
    has_cart: @walk.has_cart,
    path: @walk.path(),
    floor_names: @site.plan.floor_names,
    when: days,
  }

  @check_files(site_folder)
  routes = folder.save_route(site_folder, walked, replacing) catch e {
    match e {
      roster.DaysTaken(taken) => @dialog = :replace_routes(roster.in_order(taken.routes))
      folder.FileProblem(problem) => @notice = "Not saved: {problem.message}"
    }

    return
  }

  @set_routes(routes)
  @select_route(@position_of(walked) else panic("it was just saved"))
  @dialog = none
  @notice = "Saved the route for {walked.crew}."
}

pub fn App.ask_for_when(edit self) {
  selected = @selected_outlook() else return @notice.add("Choose a crew with Tab first.")
  saved = selected.route
  @open(:edit_when(saved))
  @typed_when = saved.days().typed()
}

// Gives the route the When that was typed. After a failure, the dialog stays open.
pub fn App.save_when(edit self, site_folder: Path, saved: Route) {
  claim folder.set_when.calls.size == if when.parse returned _ { 1 } else { 0 }
  claim before folder.set_when(_, editing, given) {
    editing == saved
      and last when.parse(text) returned days
      and text == old @typed_when
      and given == days
  }

  claim every folder.set_when(_, _, _) returned routes { shows(self, routes) }
  claim folder.set_when returned _ or @outlooks.value == old @outlooks.value

  days = when.parse(@typed_when) catch Mistake(e) { return @notice.add(e.message) }
  edited = Route { ..saved, when: days }
  @check_files(site_folder)
  routes = folder.set_when(site_folder, saved, days) catch e {
    @notice = match e {
      roster.DaysTaken(taken) =>
        wording.shared_date(@site.value, edited, roster.in_order(taken.routes)[0])
      folder.FileProblem(problem) => "Not saved: {problem.message}"
    }

    return
  }

  @set_routes(routes)
  @dialog = none
  if @position_of(edited) is some(at) {
    @select_route(at)
    @notice = "Saved the days for {saved.crew}."
  } else {
    @leave_lost_route()
    @notice = "Not saved: someone has changed or deleted that route."
  }
}

// Moves the selected route's dates by a week, with those of its crew's routes that come after it.
// Further presses move the same routes, even once they've passed another.
pub fn App.move_dates(edit self, site_folder: Path, offset: Offset) {
  claim @day == old @day and @walk == old @walk
  claim folder.move_dates.calls.size
    == if (old self).selected_outlook() is some(held)
        and held.route.days().has_date()
        and not @is_stale {
          1
        } else {
          0
        }

  claim before folder.move_dates(_, asked) {
    (old self).selected_outlook() is some(held)
      and asked.route == held.route
      and asked.offset == offset
      and asked.previous == (old @last_move)?.value
  }

  // Routes are only moved if the site's files have just been found as they were read.
  claim before folder.move_dates(written_to, _) {
    last folder.still_holds(written_to, old @site.source) returned true
  }

  claim every folder.still_holds(_, _) returned is_same { @is_stale == not is_same }
  claim if (old self).selected_outlook() is some(held) and held.route.days().has_date() {
    folder.still_holds.calls.size == 1
  }

  claim every folder.move_dates(_, _) returned written {
    shows(self, written.routes)
      and @selected_outlook() is some(held)
      and held.route == written.answer.route
      and @last_move is some(last_move)
      and move.remembers(last_move.value, written.answer, written.routes)
  }

  claim folder.move_dates returned _
    or (any folder.move_dates(_, _) failed move.MoveRefusal.lost(left) { shows(self, left) })
    or @outlooks.value == old @outlooks.value

  at = @selected_route else return @notice.add("Choose a crew with Tab first.")
  saved = copy @outlooks.value[at].route
  if not saved.days().has_date() { return @notice.add("That route has no dates to move.") }
  @check_files(site_folder)
  if @is_stale {
    return @notice.add("Not moved: the site's files have changed.")
  }

  twins_before = @outlooks.value[..at].count(held => held.route == saved)
  asked = Move { route: saved, twins_before, offset, previous: @last_move?.value }
  written = folder.move_dates(site_folder, asked) catch e {
    @notice = match e {
      move.MoveRefusal(refusal) => wording.not_moved(@site.value, refusal)
      folder.FileProblem(problem) => "Not saved: {problem.message}"
    }

    // Even the report is left with no route selected, or a second press would move another.
    if e is move.MoveRefusal(:lost(left)) {
      @set_routes(left)
      if left.is_empty() { @screen = :site }
    }

    @check_last_move(site_folder)
    return
  }

  moved = written.answer
  @set_routes(written.routes)
  @select_route(@position_of(moved.route) else panic("it was just saved"))
  count = moved.group.size.with_noun("route", "routes")
  @notice = "Moved {count} for {saved.crew} a week {offset.name}."
  @last_move = Frozen.of(LastMove.new(moved, written.routes))
}

// A refusal doesn't part the last move's routes, but another copy's change that led to it does,
// even if that's later undone. A file that can't be read shows no change.
fn App.check_last_move(edit self, site_folder: Path) {
  moved = @last_move else return
  routes = folder.load_routes(site_folder) catch folder.FileProblem(_) { return }
  if not moved.value.is_current(routes) { @last_move = none }
}

fn App.position_of(self, saved: Route) -> Size? {
  @outlooks.value.find_where(held => held.route == saved)
}

// The report needs a route to show, once the selected one has gone.
fn App.leave_lost_route(edit self) {
  if @outlooks.value.is_empty() { @screen = :site } else if @screen is :report { @select_route(0) }
}

pub fn App.ask_to_delete(edit self) {
  selected = @selected_outlook() else return @notice.add("Choose a crew with Tab first.")
  @open(:delete_route(selected.route))
}

pub fn App.delete_route(edit self, site_folder: Path, saved: Route) {
  claim folder.delete_route.calls.size == 1
  claim every folder.delete_route(_, _) returned routes { shows(self, routes) }
  claim folder.delete_route returned _ or @outlooks.value == old @outlooks.value

  @check_files(site_folder)
  routes = folder.delete_route(site_folder, saved) catch folder.FileProblem(problem) {
    return @notice.add("Not deleted: {problem.message}")
  }

  has_new_route = routes.any(other => { other.is_for(saved.crew) and @position_of(other) is none })

  @set_routes(routes)
  @leave_lost_route()
  @dialog = none
  @notice = if has_new_route {
    "Someone has saved another route for {saved.crew}, and that one is kept."
  } else {
    "Deleted the route for {saved.crew}."
  }
}

// A survey of a large site takes a while, so only the routes that are new get one.
fn App.set_routes(edit self, routes: [Route]) {
  claim shows(self, routes)

  known = @outlooks.value
  fresh = outlook.survey(@site.value, routes.filter(it => not known.any(seen => seen.route == it)))
  surveyed = known + fresh
  @outlooks = Frozen.of(roster.in_order(routes).map(it => {
    surveyed.first_where(seen => seen.route == it) else panic("each route has been surveyed")
  }))

  @select_none()
}
