// Saving, editing, moving and deleting routes.
part of app

pub fn App.ask_to_save(edit self) {
  if @walk.position() == @walk.gate {
    return @notice.add("Walk him to the crew's work first. A route ends where the work is.")
  }

  @open(:name_crew)
}

// Saves the walk for the crew and the When that were typed. After a failure, the dialog stays open.
pub fn App.save_walk(edit self, site_folder: Path, replacing: [Route]) {
  claim folder.save_route.calls.size
    == if mistake.is_name(unicode.trim(old @typed)) and when.parse returned _ { 1 } else { 0 }
  claim before folder.save_route(_, saving, agreed) {
    walk.is_path_of(old @walk, saving.path)
      and saving.has_cart == old @walk.has_cart
      and saving.floor_names == old @site.plan.floor_names
      and saving.crew == unicode.trim(old @typed)
      and agreed == replacing
      and last when.parse(text) returned days
      and text == old @typed_when
      and saving.when == days
  }

  // A walk that has just been saved is never shown as "no route".
  claim before folder.save_route(_, saving, _) { outlook.fits(old @site.value, saving) }
  claim every folder.save_route(_, _, _) returned routes { shows(self, routes) }
  claim folder.save_route returned _ or @outlooks.value == old @outlooks.value

  crew = unicode.trim(@typed)
  if not mistake.is_name(crew) { return @notice.add("Type the crew's name.") }
  days = when.parse(@typed_when) catch Mistake(e) { return @notice.add(e.message) }
  walked = Route {
    crew,
    has_cart: @walk.has_cart,
    path: @walk.path(),
    floor_names: @site.plan.floor_names,
    when: days,
  }

  @change_routes(site_folder, :save, () => change.save(site_folder, walked, replacing))
}

pub fn App.ask_for_when(edit self) {
  selected = @selected_outlook() else return @notice.add("Choose a crew with Tab first.")
  saved = selected.route
  @open(:edit_when(saved))
  @typed_when = saved.days().typed()
}

// Gives the route the When that was typed. After a failure, the dialog stays open.
pub fn App.save_when(edit self, site_folder: Path, saved: Route) {
  claim folder.set_when.calls.size == if when.parse returned _ { 1 } else { 0 }
  claim before folder.set_when(_, editing, given) {
    editing == saved
      and last when.parse(text) returned days
      and text == old @typed_when
      and given == days
  }

  claim every folder.set_when(_, _, _) returned routes { shows(self, routes) }
  claim folder.set_when returned _ or @outlooks.value == old @outlooks.value

  days = when.parse(@typed_when) catch Mistake(e) { return @notice.add(e.message) }
  site = @site
  @change_routes(
    site_folder,
    :set_when,
    () => change.set_when(site_folder, site.value, saved, days),
  )
}

// Moves the selected route's dates by a week, with those of its crew's routes that come after it.
// Further presses move the same routes, even once they've passed another.
pub fn App.move_dates(edit self, site_folder: Path, offset: Offset) {
  claim @day == old @day and @walk == old @walk
  claim folder.move_dates.calls.size
    == if (old self).selected_outlook() is some(held)
        and held.route.days().has_date()
        and not @is_stale {
          1
        } else {
          0
        }

  claim before folder.move_dates(_, asked) {
    (old self).selected_outlook() is some(held)
      and asked.route == held.route
      and asked.offset == offset
      and asked.previous == (old @last_move)?.value
  }

  // Routes are only moved if the site's files have just been found as they were read.
  claim before folder.move_dates(written_to, _) {
    last folder.still_holds(written_to, old @site.source) returned true
  }

  claim every folder.still_holds(_, _) returned is_same { @is_stale == not is_same }
  claim if (old self).selected_outlook() is some(held) and held.route.days().has_date() {
    folder.still_holds.calls.size == 1
  }

  claim every folder.move_dates(_, _) returned written {
    shows(self, written.routes)
      and @selected_outlook() is some(held)
      and held.route == written.answer.route
      and @last_move is some(last_move)
      and move.remembers(last_move.value, written.answer, written.routes)
  }

  claim folder.move_dates returned _
    or (any folder.move_dates(_, _) failed move.MoveRefusal.lost(left) { shows(self, left) })
    or @outlooks.value == old @outlooks.value

  at = @selected_route else return @notice.add("Choose a crew with Tab first.")
  saved = @outlooks.value[at].route
  if not saved.days().has_date() { return @notice.add("That route has no dates to move.") }
  twins_before = @outlooks.value[..at].count(held => held.route == saved)
  asked = Move { route: saved, twins_before, offset, previous: @last_move?.value }
  site = @site
  @change_routes(site_folder, :move_dates, () => change.move_dates(site_folder, site.value, asked))
}

pub fn App.ask_to_delete(edit self) {
  selected = @selected_outlook() else return @notice.add("Choose a crew with Tab first.")
  @open(:delete_route(selected.route))
}

pub fn App.delete_route(edit self, site_folder: Path, saved: Route) {
  claim folder.delete_route.calls.size == 1
  claim every folder.delete_route(_, _) returned routes { shows(self, routes) }
  claim folder.delete_route returned _ or @outlooks.value == old @outlooks.value

  shown = @outlooks
  @change_routes(site_folder, :delete, () => change.delete(site_folder, saved, shown.value))
}

// Every change checks the site's files, is written, and is then shown. A move has to show what a
// restart would, so it isn't tried if those files have changed.
fn App.change_routes(
  edit self,
  site_folder: Path,
  kind: Change,
  write: fn() -> Outcome fails folder.FileProblem,
) {
  @check_files(site_folder)
  outcome: Outcome = if @is_stale and kind is :move_dates {
    :not_tried("Not moved: the site's files have changed.")
  } else {
    write() catch problem { :refused("{kind.failure}: {problem.message}") }
  }

  @show_outcome(kind, outcome)
  @last_move = @move_to_remember(site_folder, kind, outcome)
}

// A dialog stays open unless there are new routes to show.
fn App.show_outcome(edit self, kind: Change, outcome: Outcome) {
  match outcome {
    :saved(routes, route, notice) => {
      @set_routes(routes)
      @select_saved(route)
      @close_dialog(notice)
    }
    :moved(written, notice) => {
      @set_routes(written.routes)
      @select_saved(written.answer.route)
      @notice = notice
    }
    :deleted(routes, notice) | :overtaken(routes, notice) => {
      @set_routes(routes)
      @select_substitute(kind)
      @close_dialog(notice)
    }
    :would_replace(rivals) => @dialog = :replace_routes(rivals)
    :refused(notice) | :not_tried(notice) => @notice = notice
  }
}

fn App.select_saved(edit self, saved: Route) {
  at = @outlooks.value.find_where(held => held.route == saved) else panic("it was just saved")
  @select_route(at)
}

// Once the selected route has gone, the report shows its first, or closes if there's none. After a
// move it shows none, or a second press would move another route.
fn App.select_substitute(edit self, kind: Change) {
  if @outlooks.value.is_empty() {
    @screen = :site
  } else if @screen is :report and kind is not :move_dates {
    @select_route(0)
  }
}

fn App.close_dialog(edit self, notice: Str) {
  @dialog = none
  @notice = notice
}

// A refusal leaves the last move standing. But if a refused move finds that another copy has
// changed that crew's routes, the last one is forgotten, even if that change is later undone.
fn App.move_to_remember(
  self,
  site_folder: Path,
  kind: Change,
  outcome: Outcome,
) -> Frozen<LastMove>? {
  match outcome {
    :moved(written, _) => Frozen.of(LastMove.new(written.answer, written.routes))
    :refused(_) if kind is :move_dates and @is_last_move_outdated(site_folder) => none
    else => @last_move
  }
}

// A file that can't be read shows no change.
fn App.is_last_move_outdated(self, site_folder: Path) -> Bool {
  last_move = @last_move else return false
  routes = folder.load_routes(site_folder) catch folder.FileProblem(_) { return false }
  not last_move.value.is_current(routes)
}

// A survey of a large site takes a while, so only the routes that are new get one.
fn App.set_routes(edit self, routes: [Route]) {
  claim shows(self, routes)

  known = @outlooks.value
  fresh = outlook.survey(@site.value, routes.filter(it => not known.any(seen => seen.route == it)))
  surveyed = known + fresh
  @outlooks = Frozen.of(roster.in_order(routes).map(it => {
    surveyed.first_where(seen => seen.route == it) else panic("each route has been surveyed")
  }))

  @select_none()
}
