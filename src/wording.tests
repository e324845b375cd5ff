import ./samples { route_of, site_of, yard }

fn sentences(letters: Str, day: Day, has_cart: Bool = false) -> List<Text> {
  saved = route_of(yard(), letters, has_cart)
  surveyed = outlook.survey(yard(), [saved])[0]
  blockage(yard(), surveyed, surveyed.blockage_on(day) else panic("it's blocked"))
}

test "a blockage names its jobs, and gives the detour or says why there's none" {
  drain = "Blocked by Drain (trench, 4–7 Jan 1970)."
  expect sentences("eee", 3) == [drain, "Shortest detour: 9 steps (+6)."]
  expect sentences("eee", 5)
    == [drain, "Cut off: the other ways are blocked by Steel (crane lift, 6 Jan 1970)."]
  expect sentences("sseeeennw", 5)[0] == "Blocked by Steel (crane lift, 6 Jan 1970)."
  expect sentences("sseeeennww", 5)[0]
    == "Blocked by Steel (crane lift, 6 Jan 1970); Drain (trench, 4–7 Jan 1970)."
  expect sentences("eeeu", 8, has_cart: true)
    == ["Blocked by Goods (hoist, gone after 8 Jan 1970).", "Cut off: there's no other way."]
}

test "a detour may be shorter than the walk that was saved" {
  expect sentences("sseeeennw", 0, has_cart: true)[1] == "Shortest detour: 3 steps (-6)."
}

test "directions join the steps that go one way, and name what a climb is by" {
  site = site_of("floor A\nG..\nfloor B\n...\nfloor C\n...\nfloor D\n...", [
    "Gone,hoist,0,0,A..D,3,1", "Low,hoist,1,1,A..C,3,1", "High,stairs,1,1,C..D,3,1",
  ])
  expect directions(site, Detour.along(site, 1, false, route_of(site, "eeuuuw").path))
    == "2 east, up by Low to C, up by High to D, 1 west"
}

expect weeks(yard(), 0, 3) == "1" and weeks(yard(), 3, 4) == "1–2"

test "a When is put into words" {
  (typed, words) = each(
    ("Mon..Fri", "Works Mon–Fri."),
    ("2027-03-08.. Mon,Wed..Sat", "Works Mon, Wed–Sat, from 8 Mar 2027."),
    ("..2027-03-26", "Works every day, until 26 Mar 2027."),
    ("2027-03-01..2027-03-28 Sun", "Works Sun, 1–28 Mar 2027."),
    ("2027-07-05", "Works every day, 5 Jul 2027."),
    ("Mon..Sun", "Works every day."),
  )
  expect works(samples.pavers("e", typed)) == words
}

test "the shared date is the first from the start of the schedule, or else the last before it" {
  (days, date) = each(
    ("Fri..Sun", "5 Mar 2027"),
    ("2030-01-05..", "7 Jan 2030"),
    ("..2027-02-28", "26 Feb 2027"),
  )
  expect shared_date(samples.paving(), samples.pavers("e", days), samples.pavers("s", "Mon..Fri"))
    .ends_with(" {date}.")
}
