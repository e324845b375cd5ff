// Helpers that read the parts of a screen.

// Returns the text of a row of the map, where row 0 is the ruler.
pub fn map_row(screen: Str, row: Int) -> Text { screen.lines()[2 + row].split_text("│").list()[1] }

// Returns the status beside a crew's name in the panel to the right of the map.
pub fn status_of(crew: Str, screen: Str) -> Text {
  screen.cut_text("││{crew} ").1?.cut_text("│").0.trim() else "not listed"
}

// Returns a row of the chart, from the first week that's shown to the last that isn't blank.
// `label` is a crew's name or a heading.
pub fn chart_row(label: Str, report: Str) -> Text {
  report.cut_text("│{label.pad_end(17)}").1?.cut_text("│").0.trim_end() else panic("it has a row")
}

// Returns the rows of the report's table that blame just this job.
pub fn rows_blaming(job: Str, report: Str) -> List<Text> {
  report.lines()
    .filter(line => line.contains(" {job}  "))
    .map(line => line.replace("│", " ").words().list().join(" "))
}

// Says whether a field of the dialog holds just this text.
pub fn has_field(screen: Str, text: Str) -> Bool {
  screen.lines().any(line => line.split_text("│").any(cell => cell.trim() == text))
}
