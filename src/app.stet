// The state of the interface, and what the user can do to it. It knows nothing of the screen.
import time
import ./grid { Move, Spot }
import ./job { Day }
import ./site { Site }
import ./walk { Walk }
import ./wording

pub type Dialog = go_to_date

// The state is copied at each key, so its large parts are frozen.
pub data App {
  site: Frozen<Site>,
  day: Day,
  walk: Walk,
  camera: Spot,  // The map shows this square's floor, and is scrolled to it.
  dialog: Dialog? = none,
  typed: Text = "",   // What has been typed into the dialog.
  notice: Text = "",  // The answer to the last key.
}

pub fn App.new(take site: Site) -> App {
  App {
    day: site.first_day,
    walk: Walk.new(site.plan.gate),
    camera: site.plan.gate,
    site: Frozen.of(site),
  }
}

pub fn App.open(edit self, dialog: Dialog) {
  @dialog = dialog
  @typed.clear()
}

// Steps the date forward or back, as far as the schedule goes.
pub fn App.step_date(edit self, days: Int) {
  claim @walk == old @walk

  wanted = @day + days
  @day = wanted.clamp(@site.first_day, @site.last_day)
  if @day < wanted { @notice = "That's the last day of the schedule." }
  if @day > wanted { @notice = "That's the first day of the schedule." }
}

pub fn App.go_to_typed_date(edit self) {
  claim @walk == old @walk

  date = time.Date.parse(@typed.trim()) else return @notice.add("Write the date as year-month-day.")
  if not @site.first_day <= date.day_number() <= @site.last_day {
    return @notice.add("That date isn't in the schedule.")
  }

  @day = date.day_number()
  @dialog = none
}

pub fn App.move_worker(edit self, move: Move) {
  if not @walk.step(@site.value, @day, move) { @notice = @why_not(move) }
  @camera = @walk.position()
}

fn App.why_not(self, move: Move) -> Text {
  here = @walk.position()
  obstacles = @site.obstacles(@day, @walk.has_cart, here, here.after(move))
  if not obstacles.is_empty() {
    return "Blocked by {wording.causes(@site.value, @day, obstacles)}."
  }

  if move.floors == 0 {
    "There's no way through there."
  } else {
    "No stairs or hoist go {move.name} from here."
  }
}

pub fn App.undo_step(edit self) {
  if not @walk.undo_step() { @notice = "There's no step to take back." }
  @camera = @walk.position()
}

pub fn App.restart_walk(edit self) {
  @walk.restart()
  @camera = @walk.position()
}

pub fn App.toggle_cart(edit self) {
  if @walk.has_cart { return @walk.leave_cart() }
  if not @walk.take_cart(@site.value) {
    @notice = "This walk went over stairs, so it can't be done with a cart."
  }
}

// Says what has closed around the worker since he got here, if anything has.
pub fn App.danger(self) -> Text? {
  here = @walk.position()
  obstacles = @site.obstacles(@day, @walk.has_cart, here, here)
  if obstacles.is_empty() { return none }
  "He's standing in {wording.causes(@site.value, @day, obstacles)}."
}

// Moves the camera, which stops at the edges of the plan.
pub fn App.pan(edit self, floors: Int = 0, rows: Int = 0, columns: Int = 0) {
  (column_count, row_count) = @site.plan.extent()
  @camera = Spot {
    floor: (@camera.floor + floors).clamp(0, @site.plan.floor_names.size - 1),
    row: (@camera.row + rows).clamp(0, row_count - 1),
    column: (@camera.column + columns).clamp(0, column_count - 1),
  }
}
