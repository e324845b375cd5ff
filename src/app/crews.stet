// Each crew's routes, and their worst status on a day or in a week.
part of app

// The positions in `App.outlooks` of one crew's routes.
pub type Crew = List<Size>

// Returns each crew once, with all of its routes.
pub fn App.crews(self) -> List<Crew> {
  spec outlooks = @outlooks.value
  claim every at in 0..outlooks.size {
    any crew in result { crew.has(at) }
  }

  claim every crew in result {
    not crew.is_empty() and every at in crew { at < outlooks.size }
  }

  claim every row, crew in result {
    every other_row, other in result {
      every at in crew {
        every other_at in other {
          roster.share_crew(outlooks[at].route, outlooks[other_at].route) == (row == other_row)
        }
      }
    }
  }

  positions: List<Size> = List.filled_by(@outlooks.value.size, at => at)
  positions.group_by(at => @outlooks.value[at].route.crew_key()).values()
}

pub fn App.crew_name(self, crew: Crew) -> Str { @outlooks.value[crew[0]].route.crew }

pub fn App.is_selected(self, crew: Crew) -> Bool { @selected_route is some(at) and crew.has(at) }

pub fn App.status_today(self, crew: Crew) -> Status {
  claim is_crew_status(self, crew, @day, @day, result)

  @crew_status(crew, @day, @day)
}

// Weeks count from 1.
pub fn App.status_in_week(self, crew: Crew, week: Int) -> Status {
  spec days = calendar.days_of_week(@site.first_day, week)
  claim is_crew_status(
    self,
    crew,
    max(days.0, @site.first_day),
    min(days.1, @site.last_day),
    result,
  )

  (monday, sunday) = calendar.days_of_week(@site.first_day, week)
  @crew_status(crew, monday, sunday)
}

fn App.crew_status(self, crew: Crew, first: Int, last: Int) -> Status {
  claim is_crew_status(self, crew, max(first, @site.first_day), min(last, @site.last_day), result)

  statuses = crew.map(at => @outlooks.value[at].worst_status(@site.value, first, last))
  statuses.max_by(status => Int(status)) else panic("a crew has a route")
}

// One of the crew's routes has this status over those days, and none has a worse one.
spec fn is_crew_status(app: App, crew: [Size], first: Int, last: Int, worst: Status) -> Bool {
  (any at in crew {
    outlook.is_worst_status(app.site.value, app.outlooks.value[at].route, first, last, worst)
  })
    and every at in crew {
      any status: Status {
        outlook.is_worst_status(app.site.value, app.outlooks.value[at].route, first, last, status)
          and severity(status) <= severity(worst)
      }
    }
}

spec fn severity(status: Status) -> Int {
  match status {
    :cut_off => 4
    :no_route => 3
    :detour => 2
    :clear => 1
    :off => 0
  }
}
