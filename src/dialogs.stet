// The questions that the program asks, over either screen.
import time
import extra/term_ui as ui
import ./app { App }
import ./route { Route }
import ./styles { faint, warning }
import ./wording

pub fn show(edit app: App, site_folder: Path) {
  match app.dialog {
    none => {}
    some(:go_to_date) => date_dialog(edit app)
    some(:name_crew) => crew_dialog(edit app, site_folder)
    some(:replace_route(saved)) => replace_dialog(edit app, site_folder, saved)
    some(:delete_route(saved)) => delete_dialog(edit app, site_folder, saved)
  }
}

fn date_dialog(edit app: App) {
  ui.dialog("date", "Go to a date", () => {
    first = time.Date.from_day_number(app.site.first_day)
    ui.label("From {first} to {time.Date.from_day_number(app.site.last_day)}")
    if ui.text_input("date", edit app.typed, placeholder: "{first}") { app.go_to_typed_date() }
    footer(edit app, "Enter go")
  })
}

fn crew_dialog(edit app: App, site_folder: Path) {
  ui.dialog("crew", "Save as a daily route", () => {
    ui.label(
      "{wording.steps(app.walk.steps.size)} {wording.load(app.walk.has_cart)}, for which crew?"
    )
    if ui.text_input("crew", edit app.typed) { app.save_walk(site_folder, none) }
    footer(edit app, "Enter save")
  })
}

fn replace_dialog(edit app: App, site_folder: Path, saved: Route) {
  ui.dialog("replace", "Replace this route?", () => {
    ui.text(wording.route(app.site.value, saved))
    if ui.is_pressed(:char('y')) { app.save_walk(site_folder, saved) }
    footer(edit app, "y replace")
  })
}

fn delete_dialog(edit app: App, site_folder: Path, saved: Route) {
  ui.dialog("delete", "Delete this route?", () => {
    ui.text(wording.route(app.site.value, saved))
    if ui.is_pressed(:char('y')) { app.delete_route(site_folder, saved) }
    footer(edit app, "y delete")
  })
}

fn footer(edit app: App, keys: Str) {
  if not app.notice.is_empty() { ui.text(app.notice, style: warning) }
  ui.label("{keys}  Esc cancel", style: faint)
  if ui.is_pressed(:escape) { app.dialog = none }
}
