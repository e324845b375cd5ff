// The state of the interface, and what the user can do to it. That includes which screen is open
// and where the map is looking, but src/view.stet does the drawing and reads the keys.
part app/crews, app/date, app/routes, app/selection, app/worker

import time
import unicode
import ./calendar
import ./change { Change, Outcome }
import ./folder
import ./grid { Direction, Spot }
import ./job { Day }
import ./mistake { Mistake }
import ./move { LastMove, Move }
import ./outlook { Blockage, Outlook, Status }
import ./roster
import ./route { Route }
import ./rules
import ./site { Site }
import ./walk { Step, Walk }
import ./when { Offset }
import ./wording

pub type Screen = site | report

pub type Dialog =
  | keys
  | go_to_date
  | name_crew
  | replace_routes(List<Route>)
  | edit_when(Route)
  | delete_route(Route)

// The state is copied at each key, so its large parts are frozen.
pub type App {
  pub readonly site: Frozen<Site>,
  pub readonly outlooks: Frozen<List<Outlook>>,  // One for each saved route.
  pub readonly is_stale: Bool = false,           // The site's files had changed, when last checked.
  pub readonly selected_route: Size? = none,
  // While its route stays selected, the next move takes the same routes.
  pub readonly last_move: Frozen<LastMove>? = none,
  pub screen: Screen = :site,
  pub blockage_row: Size = 0,  // The report's selected row.
  pub readonly day: Day,
  pub readonly walk: Walk,
  pub camera: Spot,  // The map shows this square's floor, and is scrolled to it.
  pub dialog: Dialog? = none,
  pub typed: Text = "",       // What has been typed into the dialog.
  pub typed_when: Text = "",  // The same, for its When.
  pub notice: Text = "",      // The answer to the last key.
}
  claim every held in @outlooks.value { outlook.is_true(@site.value, held) }
  claim @site.first_day <= @day <= @site.last_day
  claim walk.is_on_site(@site.value, @walk)
  claim every method { @day == old @day or @walk == old @walk }
  claim every method { @site.value == old @site.value }
  claim every method except [
    save_walk,
    save_when,
    move_dates,
    delete_route,
    change_routes,
    show_outcome,
    set_routes,
  ] { @outlooks.value == old @outlooks.value }

// There's an outlook for each of these routes, and for no other.
spec fn shows(app: App, routes: [Route]) -> Bool {
  is_permutation(app.outlooks.value.map(held => held.route), routes)
}

pub fn App.new(take site: Site, routes: [Route]) -> App {
  claim result.site.value == site and shows(result, routes)
  claim result.day == site.first_day and result.walk.steps.is_empty()

  App {
    outlooks: Frozen.of(outlook.survey(site, roster.in_order(routes))),
    day: site.first_day,
    walk: Walk.new(site.plan.gate),
    camera: site.plan.gate,
    site: Frozen.of(site),
  }
}

pub fn App.open(edit self, dialog: Dialog) {
  @dialog = dialog
  @typed.clear()
  @typed_when.clear()
}

fn App.check_files(edit self, site_folder: Path) {
  @is_stale = not folder.still_holds(site_folder, @site.source)
}

// Moves the camera, which stops at the edges of the plan.
pub fn App.pan(edit self, floors: Int = 0, rows: Int = 0, columns: Int = 0) {
  (column_count, row_count) = @site.plan.extent()
  @camera = Spot {
    floor: (@camera.floor + floors).clamp(0, @site.plan.floor_names.size - 1),
    row: (@camera.row + rows).clamp(0, row_count - 1),
    column: (@camera.column + columns).clamp(0, column_count - 1),
  }
}
