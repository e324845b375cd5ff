// The questions that the program asks, over either screen.
import time
import extra/term_ui as ui
import ./app { App }
import ./folder
import ./route { Route }
import ./styles { faint, strong, warning }
import ./wording

// This leaves room for the rest of a dialog on a screen of 24 rows.
const max_list_rows = 16

const key_help = [
  ("arrows, h j k l", "walk"),
  ("u d", "go up or down by stairs or a hoist"),
  ("c", "take or leave the cart"),
  ("Backspace", "take back a step"),
  ("n", "start a new walk at the gate"),
  ("[ ]", "a day back or forward"),
  ("\{ }", "a week back or forward"),
  ("g", "go to a date"),
  ("PgUp PgDn", "look at another floor"),
  ("H J K L", "scroll the map"),
  ("s", "save the walk as a crew's route"),
  ("Tab, Esc", "show the next route, or none"),
  ("e", "edit when that route is worked"),
  ("< >", "move it a week earlier or later,"),
  ("", "with its crew's routes after it"),
  ("x", "delete that route"),
  ("r", "report on all the routes"),
  ("q", "quit"),
]

pub fn show(edit app: App, site_folder: Path) {
  // A route is only given up when she presses y, in the dialog that asks about that very route.
  claim before folder.save_route(_, _, replacing) {
    if not replacing.is_empty() {
      old app.dialog is some(:replace_routes(listed))
        and listed == replacing
        and last is_agreed returned true
    }
  }

  claim before folder.delete_route(_, lost) {
    old app.dialog == some(:delete_route(lost)) and last is_agreed returned true
  }

  claim before folder.set_when(_, edited, _) { old app.dialog == some(:edit_when(edited)) }

  match app.dialog {
    none => {}
    some(:keys) => keys_dialog(edit app)
    some(:go_to_date) => date_dialog(edit app)
    some(:name_crew) => crew_dialog(edit app, site_folder)
    some(:replace_routes(rivals)) => replace_dialog(edit app, site_folder, rivals)
    some(:edit_when(saved)) => when_dialog(edit app, site_folder, saved)
    some(:delete_route(saved)) => delete_dialog(edit app, site_folder, saved)
  }
}

fn keys_dialog(edit app: App) {
  ui.dialog("keys", "Keys on the site", width: :fixed(58), () => {
    for (keys, action) in key_help {
      ui.row(() => {
        ui.label(keys, style: strong, width: :fixed(17))
        ui.label(action)
      })
    }

    ui.label("Esc close", style: faint)
    if ui.is_pressed(:escape) or ui.is_pressed(:char('?')) { app.dialog = none }
  })
}

fn date_dialog(edit app: App) {
  ui.dialog("date", "Go to a date", () => {
    first = time.Date.from_day_number(app.site.first_day)
    ui.label("From {first} to {time.Date.from_day_number(app.site.last_day)}")
    if ui.text_input("date", edit app.typed, placeholder: "{first}") { app.go_to_typed_date() }
    footer(edit app, "Enter go")
  })
}

fn crew_dialog(edit app: App, site_folder: Path) {
  ui.dialog("crew", "Save as a daily route", () => {
    ui.label(
      "{wording.steps(app.walk.steps.size)} {wording.load(app.walk.has_cart)}, for which crew?"
    )
    is_name_entered = ui.text_input("crew", edit app.typed)
    is_when_entered = when_input(edit app)
    if is_name_entered or is_when_entered { app.save_walk(site_folder, []) }
    footer(edit app, "Tab next field  Enter save")
  })
}

fn when_dialog(edit app: App, site_folder: Path, saved: Route) {
  ui.dialog("when", "When is this route worked?", () => {
    route_heading(app, saved)
    if when_input(edit app) { app.save_when(site_folder, saved) }
    footer(edit app, "Enter save")
  })
}

// Returns true at Enter.
fn when_input(edit app: App) -> Bool {
  ui.label("When, as in 2027-03-08..2027-03-26 Mon..Fri")
  ui.text_input("when", edit app.typed_when, placeholder: "every day")
}

// The route may have no outlook, since another copy may have just saved it.
fn route_heading(app: App, saved: Route) {
  site = app.site.value
  ui.text(wording.route(site, saved, saved.fit(site), separator: "\n"))
}

fn describe(app: App, saved: Route) {
  route_heading(app, saved)
  ui.text(wording.works(saved))
}

// A long list scrolls, so the title says how many there are.
fn replace_dialog(edit app: App, site_folder: Path, rivals: [Route]) {
  title = if rivals.size == 1 {
    "Replace this route?"
  } else {
    "Replace these {rivals.size} routes?"
  }

  ui.dialog("replace", title, () => {
    ui.scroll("routes", height: :at_most(max_list_rows), () => {
      for at, saved in rivals {
        if at > 0 { ui.separator() }
        describe(app, saved)
      }
    })

    if is_agreed() { app.save_walk(site_folder, rivals) }
    footer(edit app, "y replace")
  })
}

fn delete_dialog(edit app: App, site_folder: Path, saved: Route) {
  ui.dialog("delete", "Delete this route?", () => {
    describe(app, saved)
    if is_agreed() { app.delete_route(site_folder, saved) }
    footer(edit app, "y delete")
  })
}

fn is_agreed() -> Bool { ui.is_pressed(:char('y')) }

fn footer(edit app: App, keys: Str) {
  if not app.notice.is_empty() { ui.text(app.notice, style: warning) }
  ui.label("{keys}  Esc cancel", style: faint)
  if ui.is_pressed(:escape) { app.dialog = none }
}
