// Draws the crews against the weeks of the schedule. A week shows the worst of its working days.
import extra/tui { Frame, Style }
import ./app { App }
import ./calendar
import ./job { Day }
import ./outlook { Status }
import ./scroll
import ./styles { faint, status_style }
import ./wording

pub const heading_rows = 2
const name_width = 16
const max_week_width = 5

pub table symbol(status: Status) -> Str {
  :off      => ""
  :clear    => "·"
  :detour   => "~"
  :cut_off  => "X"
  :no_route => "?"
}

// The weeks that fit on the screen, counted from 0, and the room that each one has.
data Weeks { start: Int, end: Int, width: Int }

fn Weeks.x(self, week: Int) -> Int { name_width + 1 + (week - @start) * @width }

// A long schedule is scrolled to this day.
fn day_to_show(app: App) -> Day {
  selected = app.selected_outlook() else return app.day
  app.reported_blockage()?.first
    else selected.route.days().first_in(app.site.first_day, app.site.last_day)
    else app.site.first_day
}

fn visible_weeks(app: App, columns: Int) -> Weeks {
  first_day = app.site.first_day
  count = calendar.week(first_day, app.site.last_day)
  room = columns - name_width - 1
  width = (room / count).clamp(1, max_week_width)
  center = calendar.week(first_day, day_to_show(app)) - 1
  (start, end) = scroll.visible(center, count, room / width)
  Weeks { start, end, width }
}

// A long list of crews is scrolled to the selected one.
pub fn visible_crews(app: App, rows: Int) -> (Int, Int) {
  crews = app.crews()
  scroll.visible(crews.find_where(crew => app.is_selected(crew)) else 0, crews.size, rows)
}

// If a frame of this size leaves anything out, the title says so, since a crew may be cut off
// there.
pub fn title(app: App, columns: Int, rows: Int) -> Text {
  weeks = visible_weeks(app, columns)
  (first_crew, end_crew) = visible_crews(app, rows - heading_rows)
  week_count = calendar.week(app.site.first_day, app.site.last_day)
  crew_count = app.crews().size
  if weeks.end - weeks.start == week_count and end_crew - first_crew == crew_count {
    return "Week by week"
  }

  "Weeks {wording.part(weeks.start, weeks.end, week_count)}, "
    + "crews {wording.part(first_crew, end_crew, crew_count)}"
}

pub fn draw(edit frame: Frame, app: App) {
  site = app.site.value
  blocked = app.reported_blockage()
  weeks = visible_weeks(app, frame.columns)
  draw_headings(edit frame, app, weeks)

  (first_crew, end_crew) = visible_crews(app, frame.rows - heading_rows)
  crews = app.crews()
  for row in first_crew..end_crew {
    (crew, y) = (crews[row], heading_rows + row - first_crew)
    is_selected = app.is_selected(crew)
    var name = Frame.new((name_width, 1))
    name.put(0, 0, app.crew_name(crew), Style { reverse: is_selected })
    frame.put_frame(0, y, name)
    for week in weeks.start..weeks.end {
      (monday, sunday) = calendar.days_of_week(site.first_day, week + 1)
      status = app.status_in_week(crew, week + 1)
      is_marked = is_selected and blocked is some(it) and it.first <= sunday and monday <= it.last
      text = symbol(status).repeat(if status is :clear { 1 } else { max(weeks.width - 1, 1) })
      frame.put(weeks.x(week), y, text, Style { ..status_style(status), reverse: is_marked })
    }
  }
}

// Labels as many weeks as there's room for, with their numbers and the dates that they start on.
fn draw_headings(edit frame: Frame, app: App, weeks: Weeks) {
  frame.put(0, 0, "From", faint)
  frame.put(0, 1, "Week", faint)
  first_day = app.site.first_day
  for week in weeks.start..weeks.end by "28 Feb ".size.ceil_div(weeks.width) {
    label = calendar.short_date(max(calendar.days_of_week(first_day, week + 1).0, first_day))
    if weeks.x(week) + label.size <= frame.columns { frame.put(weeks.x(week), 0, label, faint) }
  }

  for week in weeks.start..weeks.end by "{weeks.end} ".size.ceil_div(weeks.width) {
    label = "{week + 1}"
    if weeks.x(week) + label.size <= frame.columns { frame.put(weeks.x(week), 1, label, faint) }
  }
}
