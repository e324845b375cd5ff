// The remarks and the warnings that both screens show.
import extra/term_ui as ui
import ./app { App }
import ./remarks { Remark }
import ./styles { tone_style, warning }
import ./wording

pub fn show_remarks(said: [Remark]) {
  for remark in said {
    ui.text(remark.sentences.join("\n"), style: tone_style(remark.tone))
  }
}

// The worker isn't on the report's screen, and an open dialog shows the notice itself.
pub fn warnings(app: App) -> List<Text> {
  var lines = List<Text>()
  if app.is_stale { lines.push(wording.stale) }
  if app.screen is :site and app.danger() is some(danger) { lines.push(danger) }
  if app.dialog is none and not app.notice.is_empty() { lines.push(app.notice) }
  lines
}

pub fn show_warning(text: Str) {
  ui.column(padding: (1, 0), () => ui.text(text, style: warning))
}
