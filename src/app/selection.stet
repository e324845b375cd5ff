// The selected route, and its blockage in the report.
part of app

pub fn App.selected_outlook(self) -> read Outlook? { @outlooks.value[try @selected_route] }

// `step` is 1 for the next route or -1 for the one before, and the list wraps around.
pub fn App.select_next_route(edit self, step: Int) {
  count = @outlooks.value.size
  if count == 0 { return @notice.add("No routes are saved yet.") }
  current = @selected_route else (if step > 0 { -1 } else { 0 })
  @select_route((current + step).floor_mod(count))
}

// The report starts at the route's first blockage that isn't over yet.
fn App.select_route(edit self, at: Size) {
  if @selected_route != at { @last_move = none }
  @selected_route = at
  @blockage_row = @outlooks.value[at].blockages.find_where(blocked => blocked.last >= @day) else 0
}

pub fn App.select_none(edit self) {
  @selected_route = none
  @last_move = none
}

pub fn App.open_report(edit self, site_folder: Path) {
  @check_files(site_folder)
  if @outlooks.value.is_empty() { return @notice.add("No routes are saved yet.") }
  @select_route(@selected_route else 0)
  @screen = :report
}

pub fn App.reported_blockage(self) -> read Blockage? {
  (try @selected_outlook()).blockages.get(@blockage_row)
}

// Leaves the report for the first day of its selected blockage, looking at where the route breaks.
// One that no longer fits has no job to look at, so it looks at the work.
pub fn App.visit_blockage(edit self) {
  claim @walk == old @walk
  claim @day == ((old self).reported_blockage()?.first else old @day)

  @screen = :site
  day = @reported_blockage()?.first else return
  selected = @selected_outlook() else panic("a blockage belongs to a route")
  @camera = if selected.fit is :whole {
    selected.route.first_break(@site.value, day) else panic("it's blocked on that day")
  } else {
    selected.route.work()
  }

  @day = day
}
