// Draws the crews against the weeks of the schedule. A week shows the worst of its days.
import extra/tui { Frame, Style }
import ./app { App }
import ./calendar
import ./map
import ./outlook { Status }
import ./styles { faint, status_style }

pub const heading_rows = 2
const name_width = 16
const max_week_width = 5

pub table symbol(status: Status) -> Str {
  :clear    => "·"
  :detour   => "~"
  :cut_off  => "X"
  :no_route => "?"
}

// The weeks that fit on the screen, counted from 0, and the room that each one has.
data Weeks { start: Int, end: Int, width: Int }

fn Weeks.x(self, week: Int) -> Int { name_width + 1 + (week - @start) * @width }

// Long schedules and long lists of crews are scrolled to the selected blockage and crew.
pub fn draw(edit frame: Frame, app: App) {
  site = app.site.value
  count = calendar.week(site.first_day, site.last_day)
  room = frame.columns - name_width - 1
  width = (room / count).clamp(1, max_week_width)
  blocked = app.reported_blockage()
  (start, end) =
    map.visible(calendar.week(site.first_day, blocked?.first else app.day) - 1, count, room / width)
  weeks = Weeks { start, end, width }
  draw_headings(edit frame, app, weeks)

  outlooks = app.outlooks.value
  (first_crew, end_crew) =
    map.visible(app.selected_crew else 0, outlooks.size, frame.rows - heading_rows)
  for crew in first_crew..end_crew {
    y = heading_rows + crew - first_crew
    is_selected = app.selected_crew == crew
    var name = Frame.new((name_width, 1))
    name.put(0, 0, outlooks[crew].route.crew, Style { reverse: is_selected })
    frame.put_frame(0, y, name)
    for week in start..end {
      (monday, sunday) = calendar.days_of_week(site.first_day, week + 1)
      status = app.status_in_week(crew, week + 1)
      is_marked = is_selected and blocked is some(it) and it.first <= sunday and monday <= it.last
      text = symbol(status).repeat(if status is :clear { 1 } else { max(width - 1, 1) })
      frame.put(weeks.x(week), y, text, Style { ..status_style(status), reverse: is_marked })
    }
  }
}

// Labels as many weeks as there's room for, with their numbers and the dates that they start on.
fn draw_headings(edit frame: Frame, app: App, weeks: Weeks) {
  frame.put(0, 0, "From", faint)
  frame.put(0, 1, "Week", faint)
  first_day = app.site.first_day
  for week in weeks.start..weeks.end by "28 Feb ".size.ceil_div(weeks.width) {
    label = calendar.short_date(max(calendar.days_of_week(first_day, week + 1).0, first_day))
    if weeks.x(week) + label.size <= frame.columns { frame.put(weeks.x(week), 0, label, faint) }
  }

  for week in weeks.start..weeks.end by "{weeks.end} ".size.ceil_div(weeks.width) {
    label = "{week + 1}"
    if weeks.x(week) + label.size <= frame.columns { frame.put(weeks.x(week), 1, label, faint) }
  }
}
