// What the screen shows, and what each key does.
import extra/term_ui as ui
import ./app { App }
import ./map

const pan_squares = 8

pub fn show(edit app: App) {
  ui.panel(app.plan.floor_names[app.camera.floor], height: :fill, () => {
    ui.canvas((edit frame) => map.draw(edit frame, app.plan.value, app.camera))
  })

  camera_keys(edit app)
  if ui.is_pressed(:char('q'), help: "quit") { ui.quit() }
  ui.key_help()
}

fn camera_keys(edit app: App) {
  if ui.is_pressed(:page_up) { app.pan(floors: 1) }
  if ui.is_pressed(:page_down) { app.pan(floors: -1) }
  if ui.is_pressed(:char('K')) { app.pan(rows: -pan_squares) }
  if ui.is_pressed(:char('J')) { app.pan(rows: pan_squares) }
  if ui.is_pressed(:char('H')) { app.pan(columns: -pan_squares) }
  if ui.is_pressed(:char('L')) { app.pan(columns: pan_squares) }
}
