// The state of the interface, and what the user can do to it. It knows nothing of the screen.
import time
import unicode
import ./calendar
import ./folder
import ./grid { Direction, Spot }
import ./job { Day }
import ./mistake { Mistake }
import ./move { LastMove, Move }
import ./outlook { Blockage, Outlook, Status }
import ./roster
import ./route { Route }
import ./rules
import ./site { Site }
import ./walk { Step, Walk }
import ./when { Offset }
import ./wording

pub type Screen = site | report

pub type Dialog =
  | keys
  | go_to_date
  | name_crew
  | replace_routes(List<Route>)
  | edit_when(Route)
  | delete_route(Route)

// The positions in `App.outlooks` of one crew's routes.
pub type Crew = List<Size>

// The state is copied at each key, so its large parts are frozen.
pub type App {
  pub readonly site: Frozen<Site>,
  pub readonly outlooks: Frozen<List<Outlook>>,  // One for each saved route.
  pub readonly is_stale: Bool = false,           // The site's files had changed, when last checked.
  pub readonly selected_route: Size? = none,
  // While its route stays selected, the next move takes the same routes.
  pub readonly last_move: Frozen<LastMove>? = none,
  pub screen: Screen = :site,
  pub blockage_row: Size = 0,  // The report's selected row.
  pub readonly day: Day,
  pub readonly walk: Walk,
  pub camera: Spot,  // The map shows this square's floor, and is scrolled to it.
  pub dialog: Dialog? = none,
  pub typed: Text = "",       // What has been typed into the dialog.
  pub typed_when: Text = "",  // The same, for its When.
  pub notice: Text = "",      // The answer to the last key.
}
  claim every held in @outlooks.value { outlook.is_true(@site.value, held) }
  claim @site.first_day <= @day <= @site.last_day
  claim walk.is_on_site(@site.value, @walk)
  claim every method { @day == old @day or @walk == old @walk }
  claim every method { @site.value == old @site.value }
  claim every method except [save_walk, save_when, move_dates, delete_route, set_routes] {
    @outlooks.value == old @outlooks.value
  }

// There's an outlook for each of these routes, and for no other.
spec fn shows(app: App, routes: [Route]) -> Bool {
  is_permutation(app.outlooks.value.map(held => held.route), routes)
}

pub fn App.new(take site: Site, routes: [Route]) -> App {
  claim result.site.value == site and shows(result, routes)
  claim result.day == site.first_day and result.walk.steps.is_empty()

  App {
    outlooks: Frozen.of(outlook.survey(site, roster.in_order(routes))),
    day: site.first_day,
    walk: Walk.new(site.plan.gate),
    camera: site.plan.gate,
    site: Frozen.of(site),
  }
}

pub fn App.open(edit self, dialog: Dialog) {
  @dialog = dialog
  @typed.clear()
  @typed_when.clear()
}

// Steps the date forward or back, as far as the schedule goes.
pub fn App.step_date(edit self, days: Int) {
  claim @walk == old @walk
  claim @day == max(@site.first_day, min(old @day + days, @site.last_day))

  wanted = @day + days
  @day = wanted.clamp(@site.first_day, @site.last_day)
  if @day < wanted { @notice = "That's the last day of the schedule." }
  if @day > wanted { @notice = "That's the first day of the schedule." }
}

pub fn App.go_to_typed_date(edit self) {
  claim @walk == old @walk
  claim if time.Date.parse((old @typed).trim()) is some(wanted)
      and @site.first_day <= wanted.day_number() <= @site.last_day {
    @day == wanted.day_number()
  } else {
    @day == old @day
  }

  date = time.Date.parse(@typed.trim()) else return @notice.add("Write the date as year-month-day.")
  if not @site.first_day <= date.day_number() <= @site.last_day {
    return @notice.add("That date isn't in the schedule.")
  }

  @day = date.day_number()
  @dialog = none
}

pub fn App.step_worker(edit self, direction: Direction) {
  spec origin = (old @walk).position()
  spec target = origin.after(direction)
  claim if rules.may_step(@site.plan, @site.jobs, @day, @walk.has_cart, origin, target) {
    @walk.steps == old @walk.steps + [Step { start: origin, end: target, day: @day }]
  } else {
    @walk == old @walk
  }

  if not @walk.step(@site.value, @day, direction) { @notice = @why_not(direction) }
  @camera = @walk.position()
}

fn App.why_not(self, direction: Direction) -> Text {
  here = @walk.position()
  there = here.after(direction)
  if @site.could_step(@walk.has_cart, here, there) {
    obstacles = @site.obstacles(@day, @walk.has_cart, here, there)
    return "Blocked by {wording.causes(@site.value, @day, @day, obstacles)}."
  }

  if direction.floors == 0 {
    "There's no way through there."
  } else if @walk.has_cart {
    "No hoist goes {direction.name} from here."
  } else {
    "No stairs or hoist go {direction.name} from here."
  }
}

pub fn App.undo_step(edit self) {
  if not @walk.undo_step() { @notice = "There's no step to take back." }
  @camera = @walk.position()
}

pub fn App.restart_walk(edit self) {
  @walk.restart()
  @camera = @walk.position()
}

pub fn App.toggle_cart(edit self) {
  if @walk.has_cart { return @walk.leave_cart() }
  if not @walk.take_cart(@site.value) {
    @notice = "This walk went over stairs, so it can't be done with a cart."
  }
}

// Says what has closed around the worker since he got here, if anything has.
pub fn App.danger(self) -> Text? {
  claim (result is none)
    == rules.may_stand(@site.plan, @site.jobs, @day, @walk.has_cart, @walk.position())

  here = @walk.position()
  obstacles = @site.obstacles(@day, @walk.has_cart, here, here)
  if obstacles.is_empty() { return none }
  "He's standing in {wording.causes(@site.value, @day, @day, obstacles)}."
}

// Returns each crew once, with all of its routes.
pub fn App.crews(self) -> List<Crew> {
  spec outlooks = @outlooks.value
  claim every at in 0..outlooks.size {
    any crew in result { crew.has(at) }
  }

  claim every crew in result {
    not crew.is_empty() and every at in crew { at < outlooks.size }
  }

  claim every row, crew in result {
    every other_row, other in result {
      every at in crew {
        every other_at in other {
          roster.share_crew(outlooks[at].route, outlooks[other_at].route) == (row == other_row)
        }
      }
    }
  }

  positions: List<Size> = List.filled_by(@outlooks.value.size, at => at)
  positions.group_by(at => @outlooks.value[at].route.crew_key()).values()
}

pub fn App.crew_name(self, crew: Crew) -> Str { @outlooks.value[crew[0]].route.crew }

pub fn App.is_selected(self, crew: Crew) -> Bool { @selected_route is some(at) and crew.has(at) }

pub fn App.status_today(self, crew: Crew) -> Status {
  claim is_crew_status(self, crew, @day, @day, result)

  @crew_status(crew, @day, @day)
}

// Weeks count from 1.
pub fn App.status_in_week(self, crew: Crew, week: Int) -> Status {
  spec days = calendar.days_of_week(@site.first_day, week)
  claim is_crew_status(
    self,
    crew,
    max(days.0, @site.first_day),
    min(days.1, @site.last_day),
    result,
  )

  (monday, sunday) = calendar.days_of_week(@site.first_day, week)
  @crew_status(crew, monday, sunday)
}

fn App.crew_status(self, crew: Crew, first: Int, last: Int) -> Status {
  claim is_crew_status(self, crew, max(first, @site.first_day), min(last, @site.last_day), result)

  statuses = crew.map(at => @outlooks.value[at].worst_status(@site.value, first, last))
  statuses.max_by(status => Int(status)) else panic("a crew has a route")
}

// One of the crew's routes has this status over those days, and none has a worse one.
spec fn is_crew_status(app: App, crew: [Size], first: Int, last: Int, worst: Status) -> Bool {
  (any at in crew {
    outlook.is_worst_status(app.site.value, app.outlooks.value[at].route, first, last, worst)
  })
    and every at in crew {
      any status: Status {
        outlook.is_worst_status(app.site.value, app.outlooks.value[at].route, first, last, status)
          and severity(status) <= severity(worst)
      }
    }
}

spec fn severity(status: Status) -> Int {
  match status {
    :cut_off => 4
    :no_route => 3
    :detour => 2
    :clear => 1
    :off => 0
  }
}

pub fn App.selected_outlook(self) -> read Outlook? { @outlooks.value[try @selected_route] }

// `step` is 1 for the next route or -1 for the one before, and the list wraps around.
pub fn App.select_next_route(edit self, step: Int) {
  count = @outlooks.value.size
  if count == 0 { return @notice.add("No routes are saved yet.") }
  current = @selected_route else (if step > 0 { -1 } else { 0 })
  @select_route((current + step).floor_mod(count))
}

// The report starts at the route's first blockage that isn't over yet.
fn App.select_route(edit self, at: Size) {
  if @selected_route != at { @last_move = none }
  @selected_route = at
  @blockage_row = @outlooks.value[at].blockages.find_where(blocked => blocked.last >= @day) else 0
}

pub fn App.select_none(edit self) {
  @selected_route = none
  @last_move = none
}

fn App.check_files(edit self, site_folder: Path) {
  @is_stale = not folder.still_holds(site_folder, @site.source)
}

pub fn App.open_report(edit self, site_folder: Path) {
  @check_files(site_folder)
  if @outlooks.value.is_empty() { return @notice.add("No routes are saved yet.") }
  @select_route(@selected_route else 0)
  @screen = :report
}

pub fn App.reported_blockage(self) -> read Blockage? {
  (try @selected_outlook()).blockages.get(@blockage_row)
}

// Leaves the report for the first day of its selected blockage, looking at where the route breaks.
// One that no longer fits has no job to look at, so it looks at the work.
pub fn App.visit_blockage(edit self) {
  claim @walk == old @walk
  claim @day == ((old self).reported_blockage()?.first else old @day)

  @screen = :site
  day = @reported_blockage()?.first else return
  selected = @selected_outlook() else panic("a blockage belongs to a route")
  @camera = if selected.fits {
    selected.route.first_break(@site.value, day) else panic("it's blocked on that day")
  } else {
    selected.route.work()
  }

  @day = day
}

pub fn App.ask_to_save(edit self) {
  if @walk.position() == @walk.gate {
    return @notice.add("Walk him to the crew's work first. A route ends where the work is.")
  }

  @open(:name_crew)
}

// Saves the walk for the crew and the When that were typed. After a failure, the dialog stays open.
pub fn App.save_walk(edit self, site_folder: Path, replacing: [Route]) {
  claim folder.save_route.calls.size
    == if mistake.is_name(unicode.trim(old @typed)) and when.parse returned _ { 1 } else { 0 }
  claim before folder.save_route(_, saving, agreed) {
    walk.is_path_of(old @walk, saving.path)
      and saving.has_cart == old @walk.has_cart
      and saving.floor_names == old @site.plan.floor_names
      and saving.crew == unicode.trim(old @typed)
      and agreed == replacing
      and last when.parse(text) returned days
      and text == old @typed_when
      and saving.when == days
  }

  // A walk that has just been saved is never shown as "no route".
  claim before folder.save_route(_, saving, _) { outlook.fits(old @site.value, saving) }
  claim every folder.save_route(_, _, _) returned routes { shows(self, routes) }
  claim folder.save_route returned _ or @outlooks.value == old @outlooks.value

  crew = unicode.trim(@typed)
  if not mistake.is_name(crew) { return @notice.add("Type the crew's name.") }
  days = when.parse(@typed_when) catch Mistake(e) { return @notice.add(e.message) }
  walked = Route {
    crew,
    has_cart: @walk.has_cart,
    path: @walk.path(),
    floor_names: @site.plan.floor_names,
    when: days,
  }

  @check_files(site_folder)
  routes = folder.save_route(site_folder, walked, replacing) catch e {
    match e {
      roster.DaysTaken(taken) => @dialog = :replace_routes(roster.in_order(taken.routes))
      folder.FileProblem(problem) => @notice = "Not saved: {problem.message}"
    }

    return
  }

  @set_routes(routes)
  @select_route(@position_of(walked) else panic("it was just saved"))
  @dialog = none
  @notice = "Saved the route for {walked.crew}."
}

pub fn App.ask_for_when(edit self) {
  selected = @selected_outlook() else return @notice.add("Choose a crew with Tab first.")
  saved = selected.route
  @open(:edit_when(saved))
  @typed_when = saved.days().typed()
}

// Gives the route the When that was typed. After a failure, the dialog stays open.
pub fn App.save_when(edit self, site_folder: Path, saved: Route) {
  claim folder.set_when.calls.size == if when.parse returned _ { 1 } else { 0 }
  claim before folder.set_when(_, editing, given) {
    editing == saved
      and last when.parse(text) returned days
      and text == old @typed_when
      and given == days
  }

  claim every folder.set_when(_, _, _) returned routes { shows(self, routes) }
  claim folder.set_when returned _ or @outlooks.value == old @outlooks.value

  days = when.parse(@typed_when) catch Mistake(e) { return @notice.add(e.message) }
  edited = Route { ..saved, when: days }
  @check_files(site_folder)
  routes = folder.set_when(site_folder, saved, days) catch e {
    @notice = match e {
      roster.DaysTaken(taken) =>
        wording.shared_date(@site.value, edited, roster.in_order(taken.routes)[0])
      folder.FileProblem(problem) => "Not saved: {problem.message}"
    }

    return
  }

  @set_routes(routes)
  @dialog = none
  if @position_of(edited) is some(at) {
    @select_route(at)
    @notice = "Saved the days for {saved.crew}."
  } else {
    @leave_lost_route()
    @notice = "Not saved: someone has changed or deleted that route."
  }
}

// Moves the selected route's dates by a week, with those of its crew's routes that come after it.
// Further presses move the same routes, even once they've passed another.
pub fn App.move_dates(edit self, site_folder: Path, offset: Offset) {
  claim @day == old @day and @walk == old @walk
  claim folder.move_dates.calls.size
    == if (old self).selected_outlook() is some(held)
        and held.route.days().has_date()
        and not @is_stale {
          1
        } else {
          0
        }

  claim before folder.move_dates(_, asked) {
    (old self).selected_outlook() is some(held)
      and asked.route == held.route
      and asked.offset == offset
      and asked.previous == (old @last_move)?.value
  }

  // Routes are only moved if the site's files have just been found as they were read.
  claim before folder.move_dates(written_to, _) {
    last folder.still_holds(written_to, old @site.source) returned true
  }

  claim every folder.still_holds(_, _) returned is_same { @is_stale == not is_same }
  claim if (old self).selected_outlook() is some(held) and held.route.days().has_date() {
    folder.still_holds.calls.size == 1
  }

  claim every folder.move_dates(_, _) returned written {
    shows(self, written.routes)
      and @selected_outlook() is some(held)
      and held.route == written.answer.route
      and @last_move is some(last_move)
      and move.remembers(last_move.value, written.answer, written.routes)
  }

  claim folder.move_dates returned _
    or (any folder.move_dates(_, _) failed move.MoveRefusal.lost(left) { shows(self, left) })
    or @outlooks.value == old @outlooks.value

  at = @selected_route else return @notice.add("Choose a crew with Tab first.")
  saved = copy @outlooks.value[at].route
  if not saved.days().has_date() { return @notice.add("That route has no dates to move.") }
  @check_files(site_folder)
  if @is_stale {
    return @notice.add("Not moved: the site's files have changed.")
  }

  twins_before = @outlooks.value[..at].count(held => held.route == saved)
  asked = Move { route: saved, twins_before, offset, previous: @last_move?.value }
  written = folder.move_dates(site_folder, asked) catch e {
    @notice = match e {
      move.MoveRefusal(refusal) => wording.not_moved(@site.value, refusal)
      folder.FileProblem(problem) => "Not saved: {problem.message}"
    }

    // Even the report is left with no route selected, or a second press would move another.
    if e is move.MoveRefusal(:lost(left)) {
      @set_routes(left)
      if left.is_empty() { @screen = :site }
    }

    @check_last_move(site_folder)
    return
  }

  moved = written.answer
  @set_routes(written.routes)
  @select_route(@position_of(moved.route) else panic("it was just saved"))
  count = moved.group.size.with_noun("route", "routes")
  @notice = "Moved {count} for {saved.crew} a week {offset.name}."
  @last_move = Frozen.of(LastMove.new(moved, written.routes))
}

// A refusal doesn't part the last move's routes, but another copy's change that led to it does,
// even if that's later undone. A file that can't be read shows no change.
fn App.check_last_move(edit self, site_folder: Path) {
  moved = @last_move else return
  routes = folder.load_routes(site_folder) catch folder.FileProblem(_) { return }
  if not moved.value.is_current(routes) { @last_move = none }
}

fn App.position_of(self, saved: Route) -> Size? {
  @outlooks.value.find_where(held => held.route == saved)
}

// The report needs a route to show, once the selected one has gone.
fn App.leave_lost_route(edit self) {
  if @outlooks.value.is_empty() { @screen = :site } else if @screen is :report { @select_route(0) }
}

pub fn App.ask_to_delete(edit self) {
  selected = @selected_outlook() else return @notice.add("Choose a crew with Tab first.")
  @open(:delete_route(selected.route))
}

pub fn App.delete_route(edit self, site_folder: Path, saved: Route) {
  claim folder.delete_route.calls.size == 1
  claim every folder.delete_route(_, _) returned routes { shows(self, routes) }
  claim folder.delete_route returned _ or @outlooks.value == old @outlooks.value

  @check_files(site_folder)
  routes = folder.delete_route(site_folder, saved) catch folder.FileProblem(problem) {
    return @notice.add("Not deleted: {problem.message}")
  }

  has_new_route = routes.any(other => { other.is_for(saved.crew) and @position_of(other) is none })

  @set_routes(routes)
  @leave_lost_route()
  @dialog = none
  @notice = if has_new_route {
    "Someone has saved another route for {saved.crew}, and that one is kept."
  } else {
    "Deleted the route for {saved.crew}."
  }
}

// A survey of a large site takes a while, so only the routes that are new get one.
fn App.set_routes(edit self, routes: [Route]) {
  claim shows(self, routes)

  known = @outlooks.value
  fresh = outlook.survey(@site.value, routes.filter(it => not known.any(seen => seen.route == it)))
  surveyed = known + fresh
  @outlooks = Frozen.of(roster.in_order(routes).map(it => {
    surveyed.first_where(seen => seen.route == it) else panic("each route has been surveyed")
  }))

  @select_none()
}

// Moves the camera, which stops at the edges of the plan.
pub fn App.pan(edit self, floors: Int = 0, rows: Int = 0, columns: Int = 0) {
  (column_count, row_count) = @site.plan.extent()
  @camera = Spot {
    floor: (@camera.floor + floors).clamp(0, @site.plan.floor_names.size - 1),
    row: (@camera.row + rows).clamp(0, row_count - 1),
    column: (@camera.column + columns).clamp(0, column_count - 1),
  }
}
