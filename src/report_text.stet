// The whole report as plain text, for printing or passing on.
import ./outlook { Outlook }
import ./remarks
import ./site { Site }
import ./wording

pub fn write(site: Site, outlooks: [Outlook]) -> Text {
  if outlooks.is_empty() { return "No routes are saved yet.\n" }
  outlooks.map(surveyed => section(site, surveyed)).join("\n")
}

fn section(site: Site, surveyed: Outlook) -> Text {
  var text = "{wording.route(site, surveyed.route, surveyed.fit)}\n"
  for remark in remarks.overview(site, surveyed) {
    for sentence in remark.sentences { text.add("  {sentence}\n") }
  }

  for blocked in surveyed.blockages {
    weeks = wording.weeks(site, blocked.first, blocked.last)
    text.add("  Week {weeks}, {wording.dates(surveyed.route, blocked)}\n")
    for sentence in wording.blockage_in_full(site, surveyed, blocked) {
      text.add("    {sentence}\n")
    }
  }

  text
}
