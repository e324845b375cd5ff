// Draws one floor of the site, with rulers that number its columns and rows as the schedule does.
import extra/tui { Frame, Style }
import ./app { App }
import ./grid { Spot }
import ./job { Kind }
import ./rules
import ./scroll
import ./styles { faint }

// A square is two characters wide, so that it looks square.
pub data Look { text: Str, style: Style = Style {} }

pub table job_look(kind: Kind) -> Look {
  :trench => Look { text: "▒▒", style: Style { color: :yellow } }
  :crane  => Look { text: "XX", style: Style { color: :red, bold: true } }
  :stairs => Look { text: "St", style: Style { color: :blue, bold: true, reverse: true } }
  :hoist  => Look { text: "Ho", style: Style { color: :cyan, bold: true, reverse: true } }
}

const trail_look = Look { text: "• ", style: Style { color: :cyan, bold: true } }
pub const route_look = Look { text: "o ", style: Style { color: :magenta } }
pub const detour_look = Look { text: "* ", style: Style { color: :green, bold: true } }

pub const work_look = Look {
  text: "W ",
  style: Style { color: :magenta, bold: true, reverse: true },
}

// Draws the camera's floor, scrolled so that the camera's square is in sight.
pub fn draw(edit frame: Frame, app: App) {
  site = app.site.value
  center = app.camera
  marks = marks_of(app)
  (columns, rows) = site.plan.extent()
  margin = "{rows}".size + 1
  shown_columns = scroll.visible(center.column, columns, (frame.columns - margin) / 2)
  shown_rows = scroll.visible(center.row, rows, frame.rows - 1)
  for column in shown_columns.0..shown_columns.1 {
    (x, label) = (margin + 2 * (column - shown_columns.0), "{column + 1}")
    if ((column + 1) % 5 == 0 or column == 0) and x + label.size <= frame.columns {
      frame.put(x, 0, label, faint)
    }
  }

  for row in shown_rows.0..shown_rows.1 {
    y = 1 + row - shown_rows.0
    frame.put(0, y, "{row + 1}".pad_start(margin - 1), faint)
    for column in shown_columns.0..shown_columns.1 {
      look = look_of(app, marks, Spot { floor: center.floor, row, column })
      frame.put(margin + 2 * (column - shown_columns.0), y, look.text, look.style)
    }
  }
}

// Returns what's drawn on the ground: the worker's trail, and over it the selected crew's ways.
fn marks_of(app: App) -> Map<Spot, Look> {
  // A crew's marks are only drawn if its floors are still those that it was walked on.
  claim every spot, look in result {
    look == trail_look
      or (app.selected_outlook() is some(held)
        and rules.is_on_same_floors(app.site.plan, held.route.floor_names, held.route.path)
        and if look == work_look { spot == held.route.path[held.route.path.size - 1] })
  }

  var marks = Map<Spot, Look>()
  for spot in app.walk.path() { marks[spot] = trail_look }
  selected = app.selected_outlook() else return marks
  if selected.fit is :floors_changed { return marks }
  for spot in selected.route.path { marks[spot] = route_look }
  if selected.blockage_on(app.day)?.trouble.detour is some(detour) {
    for spot in detour.path { marks[spot] = detour_look }
  }

  marks[selected.route.work()] = work_look
  marks
}

fn worker_look(app: App) -> Look {
  is_safe = app.site.can_stand(app.day, app.walk.has_cart, app.walk.position())
  Look {
    text: if app.walk.has_cart { "@=" } else { "@ " },
    style: Style { color: if is_safe { :usual } else { :red }, bold: true, reverse: true },
  }
}

fn look_of(app: App, marks: Map<Spot, Look>, spot: Spot) -> Look {
  site = app.site.value
  if spot == app.walk.position() { return worker_look(app) }
  if site.job_standing_at(app.day, spot) is some(job) { return job_look(job.kind) }
  if spot == site.plan.gate {
    return Look { text: "G ", style: Style { color: :green, bold: true } }
  }

  match site.plan.tiles.get(spot) {
    some(:ground) => marks.get(spot) else Look { text: "· ", style: faint }
    some(:wall) => Look { text: "██", style: Style { color: :numbered(243) } }
    some(:air) | none => Look { text: "  " }
  }
}
