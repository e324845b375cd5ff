// The state of the interface, and what the user can do to it. It knows nothing of the screen.
import time
import ./grid { Spot }
import ./job { Day }
import ./site { Site }

pub type Dialog = go_to_date

// The state is copied at each key, so its large parts are frozen.
pub data App {
  site: Frozen<Site>,
  day: Day,
  camera: Spot,  // The map shows this square's floor, and is scrolled to it.
  dialog: Dialog? = none,
  typed: Text = "",   // What has been typed into the dialog.
  notice: Text = "",  // The answer to the last key.
}

pub fn App.new(take site: Site) -> App {
  App { day: site.first_day, camera: site.plan.gate, site: Frozen.of(site) }
}

pub fn App.open(edit self, dialog: Dialog) {
  @dialog = dialog
  @typed.clear()
}

// Steps the date forward or back, as far as the schedule goes.
pub fn App.step_date(edit self, days: Int) {
  wanted = @day + days
  @day = wanted.clamp(@site.first_day, @site.last_day)
  if @day < wanted { @notice = "That's the last day of the schedule." }
  if @day > wanted { @notice = "That's the first day of the schedule." }
}

pub fn App.go_to_typed_date(edit self) {
  date = time.Date.parse(@typed.trim()) else return @notice.add("Write the date as year-month-day.")
  if not @site.first_day <= date.day_number() <= @site.last_day {
    return @notice.add("That date isn't in the schedule.")
  }

  @day = date.day_number()
  @dialog = none
}

// Moves the camera, which stops at the edges of the plan.
pub fn App.pan(edit self, floors: Int = 0, rows: Int = 0, columns: Int = 0) {
  (column_count, row_count) = @site.plan.extent()
  @camera = Spot {
    floor: (@camera.floor + floors).clamp(0, @site.plan.floor_names.size - 1),
    row: (@camera.row + rows).clamp(0, row_count - 1),
    column: (@camera.column + columns).clamp(0, column_count - 1),
  }
}
