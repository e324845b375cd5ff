// Chooses what's said about a route, for both screens and the printed report.
import ./job { Day }
import ./outlook { Outlook }
import ./site { Site }
import ./wording

pub type Tone = plain | aside | good_news | bad_news

// Each sentence starts a new line.
pub data Remark { tone: Tone, sentences: List<Text> }

fn Remark.new(tone: Tone, take sentence: Text) -> Remark { Remark { tone, sentences: [sentence] } }

// What a report says between a route's heading and its blockages.
pub fn overview(site: Site, surveyed: Outlook) -> List<Remark> {
  saved = surveyed.route
  var remarks = List<Remark>()
  if saved.when is not none { remarks.push(Remark(:plain, wording.works(saved))) }
  if surveyed.fit is not :whole { remarks.push(misfit(surveyed)) }
  if saved.days().first_in(site.first_day, site.last_day) is none {
    remarks.push(Remark(:aside, wording.never_worked))
  } else if surveyed.fit.is_placed and surveyed.blockages.is_empty() {
    remarks.push(Remark(:good_news, wording.always_clear(saved)))
  }

  remarks
}

// What the site's screen says of a route on that day.
pub fn on_day(site: Site, surveyed: Outlook, day: Day) -> List<Remark> {
  if not surveyed.route.days().has(day) {
    off = Remark(:aside, "Not worked on this date.")
    return if surveyed.fit is :whole { [off] } else { [off, misfit(surveyed)] }
  }

  // If its work can be placed, it's the blockage that says that a route no longer fits.
  if not surveyed.fit.is_placed { return [misfit(surveyed)] }
  blocked = surveyed.blockage_on(day) else return [Remark(:good_news, "The route is clear.")]
  wording.blockage(site, surveyed, blocked).map(sentence => Remark(:plain, sentence))
}

fn misfit(surveyed: Outlook) -> Remark {
  Remark { tone: :bad_news, sentences: wording.misfit_in_full(surveyed) }
}
