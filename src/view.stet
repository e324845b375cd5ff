// What the screen shows, and what each key does.
import extra/term_ui as ui
import extra/tui { Run, Style }
import ./app { App }
import ./calendar
import ./chart
import ./dialogs
import ./map
import ./messages
import ./outlook { Outlook }
import ./remarks
import ./report_view
import ./styles { border_size, faint, status_style, strong }
import ./wording

const pan_squares = 8
const side_width = 28

pub fn show(edit app: App, site_folder: Path) {
  // A notice lasts until the next key, which is then handled as usual.
  ui.intercept_keys(_ => {
    app.notice.clear()
    false
  })

  match app.screen {
    :site => site_screen(edit app, site_folder)
    :report => report_view.show(edit app)
  }

  if ui.is_pressed(:char('>')) { app.move_dates(site_folder, :later) }
  if ui.is_pressed(:char('<')) { app.move_dates(site_folder, :earlier) }
  if ui.is_pressed(:char('?')) { app.open(:keys) }
  if ui.is_pressed(:char('q')) { ui.quit() }
  dialogs.show(edit app, site_folder)
}

fn site_screen(edit app: App, site_folder: Path) {
  date_line(app)
  ui.row(height: :fill, () => {
    ui.panel(app.site.plan.floor_names[app.camera.floor], width: :fill, () => {
      ui.canvas((edit frame) => map.draw(edit frame, app))
    })

    ui.column(width: :fixed(side_width), () => {
      ui.panel("On site", height: :fill, () => todays_jobs(app))
      ui.with_size((_, rows) => crews_panel(app, rows - border_size))
    })
  })

  if app.selected_outlook() is some(selected) { crew_lines(app, selected) }
  status_lines(app)
  ui.label(
    " arrows walk  u d climb  c cart  [ ] \{ } date  s save  r report  ? keys  q quit",
    style: faint,
  )
  walk_keys(edit app)
  date_keys(edit app)
  crew_keys(edit app, site_folder)
  camera_keys(edit app)
}

fn date_line(app: App) {
  week = calendar.week(app.site.first_day, app.day)
  week_count = calendar.week(app.site.first_day, app.site.last_day)
  ui.row(padding: (1, 0), () => {
    ui.label(calendar.date(app.day), style: strong, width: :fixed(17))
    ui.label("week {week} of {week_count}", width: :fixed(17))
    ui.progress_bar(
      app.day - app.site.first_day + 1,
      app.site.last_day - app.site.first_day + 1,
      style: faint,
    )
  })
}

// Closures come first, since they're the news. Jobs on other floors come last, and are faint.
fn todays_jobs(app: App) {
  jobs = app.site.jobs.filter(job => job.is_on(app.day))
  if jobs.is_empty() { ui.label("No jobs on this day", style: faint) }
  for job in jobs.sorted_by(it => (not it.floors.has(app.camera.floor), not it.kind.is_closure)) {
    look = map.job_look(job.kind)
    ui.row(gap: 1, () => {
      ui.label(look.text, style: look.style)
      ui.label(job.name, style: Style { dim: not job.floors.has(app.camera.floor) }, width: :fill)
      ui.label("→{calendar.short_date(job.last)}", style: faint)
    })
  }
}

fn crews_panel(app: App, rows: Int) {
  count = app.crews().size
  (start, end) = chart.visible_crews(app, rows)
  title = if 0 < rows < count { "Crews {wording.part(start, end, count)}" } else { "Crews" }
  ui.panel(title, height: :fill, () => todays_crews(app, start, end))
}

fn todays_crews(app: App, start: Int, end: Int) {
  crews = app.crews()
  if crews.is_empty() {
    return ui.text("Walk to a crew's work, and press s.", style: faint)
  }

  for at in start..end {
    crew = crews[at]
    status = app.status_today(crew)
    ui.row(gap: 1, () => {
      ui.label(app.crew_name(crew), style: Style { reverse: app.is_selected(crew) }, width: :fill)
      ui.label(status.title, style: status_style(status))
    })
  }
}

fn crew_lines(app: App, selected: Outlook) {
  saved = selected.route
  ui.column(padding: (1, 0), () => {
    ui.row(gap: 2, () => {
      ui.label("{saved.crew}, {wording.load(saved.has_cart)}", style: strong, width: :fill)
      for (look, meaning) in [
        (map.route_look, "route"),
        (map.detour_look, "detour"),
        (map.work_look, "work"),
      ] {
        ui.styled_text([
          Run { text: look.text.trim(), style: look.style },
          Run { text: " {meaning}", style: faint },
        ])
      }
    })

    messages.show_remarks(remarks.on_day(app.site.value, selected, app.day))
  })
}

fn status_lines(app: App) {
  place = wording.place(app.site.value, app.walk.position())
  ui.label(
    " Worker {wording.load(app.walk.has_cart)}: {place}, after {wording.steps(app.walk.steps.size)}"
  )

  // A blank row is kept for these, so that the map doesn't jump when one appears.
  warnings = messages.warnings(app)
  messages.show_warning(if warnings.is_empty() { " " } else { warnings.join("\n") })
}

fn walk_keys(edit app: App) {
  if ui.is_pressed(:up) or ui.is_pressed(:char('k')) { app.step_worker(:north) }
  if ui.is_pressed(:right) or ui.is_pressed(:char('l')) { app.step_worker(:east) }
  if ui.is_pressed(:down) or ui.is_pressed(:char('j')) { app.step_worker(:south) }
  if ui.is_pressed(:left) or ui.is_pressed(:char('h')) { app.step_worker(:west) }
  if ui.is_pressed(:char('u')) { app.step_worker(:up) }
  if ui.is_pressed(:char('d')) { app.step_worker(:down) }
  if ui.is_pressed(:backspace) { app.undo_step() }
  if ui.is_pressed(:char('n')) { app.restart_walk() }
  if ui.is_pressed(:char('c')) { app.toggle_cart() }
}

fn date_keys(edit app: App) {
  if ui.is_pressed(:char(']')) { app.step_date(1) }
  if ui.is_pressed(:char('[')) { app.step_date(-1) }
  if ui.is_pressed(:char('}')) { app.step_date(7) }
  if ui.is_pressed(:char('{')) { app.step_date(-7) }
  if ui.is_pressed(:char('g')) { app.open(:go_to_date) }
}

fn crew_keys(edit app: App, site_folder: Path) {
  if ui.is_pressed(:char('s')) { app.ask_to_save() }
  if ui.is_pressed(:char('r')) { app.open_report(site_folder) }
  if ui.is_pressed(:char('e')) { app.ask_for_when() }
  if ui.is_pressed(:char('x')) { app.ask_to_delete() }
  if ui.is_pressed(:tab) { app.select_next_route(1) }
  if ui.is_pressed(:tab, mods: :shift) { app.select_next_route(-1) }
  if ui.is_pressed(:escape) { app.select_none() }
}

fn camera_keys(edit app: App) {
  if ui.is_pressed(:page_up) { app.pan(floors: 1) }
  if ui.is_pressed(:page_down) { app.pan(floors: -1) }
  if ui.is_pressed(:char('K')) { app.pan(rows: -pan_squares) }
  if ui.is_pressed(:char('J')) { app.pan(rows: pan_squares) }
  if ui.is_pressed(:char('H')) { app.pan(columns: -pan_squares) }
  if ui.is_pressed(:char('L')) { app.pan(columns: pan_squares) }
}
