// The whole report as plain text, for printing or passing on.
import ./outlook { Outlook }
import ./site { Site }
import ./wording

pub fn write(site: Site, outlooks: [Outlook]) -> Text {
  if outlooks.is_empty() { return "No routes are saved yet.\n" }
  outlooks.map(surveyed => section(site, surveyed)).join("\n")
}

fn section(site: Site, surveyed: Outlook) -> Text {
  var text = "{wording.route(site, surveyed.route, surveyed.fit)}\n"
  if surveyed.route.when is not none { text.add("  {wording.works(surveyed.route)}\n") }
  if surveyed.fit is not :whole {
    for sentence in wording.misfit_in_full(surveyed) { text.add("  {sentence}\n") }
  }

  if wording.no_blockages(site, surveyed) is some(reason) { text.add("  {reason}\n") }
  for blocked in surveyed.blockages {
    weeks = wording.weeks(site, blocked.first, blocked.last)
    text.add("  Week {weeks}, {wording.dates(surveyed.route, blocked)}\n")
    for sentence in wording.blockage_in_full(site, surveyed, blocked) {
      text.add("    {sentence}\n")
    }
  }

  text
}
