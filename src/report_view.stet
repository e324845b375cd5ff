// The report screen: every crew's weeks, and the selected route's blockages.
import extra/term_ui as ui
import ./app { App }
import ./calendar
import ./chart
import ./messages
import ./outlook { Blockage, Outlook, Status }
import ./remarks
import ./site { Site }
import ./styles { border_size, faint, status_style }
import ./wording

const blockage_columns = [
  ui.TableColumn { title: "Weeks", width: :fixed(7) },
  ui.TableColumn { title: "Dates", width: :fixed(23) },
  ui.TableColumn { title: "Blocked by" },
  ui.TableColumn { title: "Detour", width: :fixed(17) },
]

pub fn show(edit app: App) {
  ui.with_size((columns, rows) => {
    chart_rows = chart.heading_rows + min(app.crews().size, max(rows / 4, 1))
    legend = [Status.clear, :detour, :cut_off]
      .map(status => "{chart.symbol(status)} {status.title}")
      .join("  ")
    ui.panel(
      "{chart.title(app, columns - border_size, chart_rows)}:  {legend}",
      height: :fixed(border_size + chart_rows),
      () => { ui.canvas((edit frame) => chart.draw(edit frame, app)) },
    )

    if app.selected_outlook() is some(selected) {
      row = blockage_table(app.site.value, selected, app.blockage_row)
      if selected.blockages.get(row) is some(blocked) { details(app.site.value, selected, blocked) }
      app.blockage_row = row
    } else {
      ui.spacer()
    }
  })

  for warning in messages.warnings(app) { messages.show_warning(warning) }
  ui.label(
    " ←→ route  ↑↓ blockage  Enter see it  e when  x delete  Esc back  ? keys  q quit",
    style: faint,
  )
  if ui.is_pressed(:right) or ui.is_pressed(:tab) { app.select_next_route(1) }
  if ui.is_pressed(:left) or ui.is_pressed(:tab, mods: :shift) { app.select_next_route(-1) }
  if ui.is_pressed(:enter) { app.visit_blockage() }
  if ui.is_pressed(:char('e')) { app.ask_for_when() }
  if ui.is_pressed(:char('x')) { app.ask_to_delete() }
  if ui.is_pressed(:escape) or ui.is_pressed(:char('r')) { app.screen = :site }
}

// Returns the row that's now selected.
fn blockage_table(site: Site, selected: Outlook, row: Size) -> Size {
  var chosen = row
  ui.panel(wording.route(site, selected.route, selected.fit), height: :fill, () => {
    messages.show_remarks(remarks.overview(site, selected))
    if selected.blockages.is_empty() { return }
    chosen = ui.table_list(
      "blockages",
      blockage_columns,
      selected.blockages.size,
      row,
      (at, column) => {
        blocked = selected.blockages[at]
        match column {
          0 => ui.label(wording.weeks(site, blocked.first, blocked.last))
          1 => ui.label(calendar.period(blocked.first, blocked.last))
          2 if selected.fit is not :whole => ui.label("route no longer fits")
          2 => ui.label(blocked.trouble.causes.map(id => site.jobs[id].name).join(", "))
          else => {
            length =
              blocked.trouble.detour.map(way => wording.detour_length(selected.route, way.path))
            ui.label(length else "none: cut off", style: status_style(blocked.status()))
          }
        }
      },
    )
  })

  chosen
}

fn details(site: Site, selected: Outlook, blocked: Blockage) {
  ui.panel(wording.dates(selected.route, blocked), () => {
    for sentence in wording.blockage_in_full(site, selected, blocked) { ui.text(sentence) }
  })
}
