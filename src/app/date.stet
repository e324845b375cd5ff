// The date that the site is shown on.
part of app

// Steps the date forward or back, as far as the schedule goes.
pub fn App.step_date(edit self, days: Int) {
  claim @walk == old @walk
  claim @day == max(@site.first_day, min(old @day + days, @site.last_day))

  wanted = @day + days
  @day = wanted.clamp(@site.first_day, @site.last_day)
  if @day < wanted { @notice = "That's the last day of the schedule." }
  if @day > wanted { @notice = "That's the first day of the schedule." }
}

pub fn App.go_to_typed_date(edit self) {
  claim @walk == old @walk
  claim if time.Date.parse((old @typed).trim()) is some(wanted)
      and @site.first_day <= wanted.day_number() <= @site.last_day {
    @day == wanted.day_number()
  } else {
    @day == old @day
  }

  date = time.Date.parse(@typed.trim()) else return @notice.add("Write the date as year-month-day.")
  if not @site.first_day <= date.day_number() <= @site.last_day {
    return @notice.add("That date isn't in the schedule.")
  }

  @day = date.day_number()
  @dialog = none
}
