fn day(text: Str) -> Date { Date.parse(text) else panic("that's a date") }

fn conflict_of(referee: Str, workplaces: [Text]) -> Conflict? {
  var coauthors: Coauthors = store.Table()
  for (other, on) in [("ann", "2026-01-01"), ("cy", "2023-03-01"), ("di", "2023-02-28")] {
    coauthors.put((other, "bo"), day(on))
  }

  authors = [
    Author { id: "bo", workplaces: names.workplaces(["oslo", "cern"]) },
    Author { id: "ann", workplaces: [] },
  ]
  find(referee, names.workplaces(workplaces), Byline(authors), coauthors, day("2027-03-01"))
}

expect conflict_of("ann", []) == :author
expect conflict_of("ed", ["lima", "cern"]) == :colleague("bo", "cern")
expect conflict_of("ed", ["c.e.r.n."]) == :colleague("bo", "cern")
expect conflict_of("cy", ["lima"]) == :coauthor("bo", day("2023-03-01"))
expect conflict_of("di", ["lima"]) is none

test "two people with no workplace aren't colleagues" { expect conflict_of("ed", []) is none }

test "a date in the future is recent" { expect is_recent(day("9999-12-31"), day("2027-03-01")) }

test "recent means 48 months by the calendar" (on: Date, days_off: i8) {
  last_day = on.plus_months(48) else return
  today = last_day.plus_days(days_off) else return
  expect is_recent(on, today) == (days_off <= 0)
}

expect lapses_on(day("2023-03-03")) == day("2027-03-04")
expect lapses_on(day("2096-02-29")) == day("2100-03-01")
expect lapses_on(day("9995-12-31")) is none
