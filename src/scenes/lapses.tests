// What happens to a manuscript when a coauthorship stops being recent.
import server/scenarios { TestClient, day, kill, minute, start, wait }
import ./support/openings { with_journal, with_server }
import ./support/scene {
  Answers, answer, at_stage, enroll, enroll_with_account, enter, log_in, put_coauthors, put_person,
  report, until,
}

with scenarios

// Runs the steps once Ann has reported on a manuscript with one seat, and a conflict that ends on
// 2027-03-04 has had it offered to three others. The steps are given the chief, its id and Bo.
fn while_conflict_lasts(steps: fn(TestClient, Str, TestClient)) {
  with_journal(chief => {
    ann = enroll_with_account(chief, "ann", ["bees"], limit: 3, earlier: none)
    id = enter(chief, ["zed"], ["bees"], 1)
    expect answer(ann, id, "accept").status() == 204 and report(ann, id).status() == 204
    others = ["bo", "cy", "di"].map(
      name => enroll_with_account(chief, name, ["bees"], limit: 3, earlier: none)
    )
    put_coauthors(chief, ["ann", "zed"], "2023-03-03")
    wait(5s)
    expect at_stage(chief, id, "offered") == ["bo", "cy", "di"]
    steps(chief, id, others[0])
  })
}

fn stay_down(from: Str, to: Str) {
  wait(until(from))
  kill()
  wait(until(to))
  start([])
  wait(5s)
}

test "offers are taken back when a conflict lapses and so completes the panel" {
  is_down = each(false, true)
  while_conflict_lasts((chief, id, bo) => {
    if is_down {
      stay_down("2027-03-02T12:00", "2027-03-06T12:00")
    } else {
      wait(until("2027-03-03T23:59"))
      expect at_stage(chief, id, "offered") == ["bo", "cy", "di"]
      wait(2 * minute)
    }

    shown = chief.get("/manuscripts/{id}")
    expect shown.text_at("status") == "complete" and shown.json_at("panel") == `["ann"]`
    expect shown.int_at("open_offers") == 0
    expect at_stage(chief, id, "not_needed") == ["bo", "cy", "di"]
    expect answer(bo, id, "accept").status() == 409

    wait(until("2027-03-20T12:00"))
    for name in ["bo", "cy", "di"] {
      expect chief.get("/referees/{name}").int_at("acceptance_per_thousand") == 334
    }
  })
}

test "an offer expires if the service is down from before a conflict lapses until its deadline" {
  while_conflict_lasts((chief, id, _) => {
    stay_down("2027-03-02T12:00", "2027-03-16T12:00")
    expect at_stage(chief, id, "expired") == ["bo", "cy", "di"]
  })
}

test "a conflict that outlasts the calendar, or nearly, doesn't hold up the search" {
  on = each("9995-12-30", "9999-12-31")
  while_conflict_lasts((chief, id, _) => {
    put_coauthors(chief, ["ann", "zed"], on)
    wait(15 * day)
    expect at_stage(chief, id, "expired") == ["bo", "cy", "di"]
  })
}

test "when a conflict lapses, an offer stays open if it still adds a reader" {
  with_journal(chief => {
    ann = enroll_with_account(chief, "ann", ["bees"], limit: 3, earlier: none)
    _ = enroll_with_account(chief, "bo", ["bees"], limit: 3, earlier: none)
    _ = enroll_with_account(chief, "cy", ["ants"], limit: 3, earlier: none)
    id = enter(chief, ["zed"], ["bees", "ants"], 1)
    expect answer(ann, id, "accept").status() == 204 and report(ann, id).status() == 204
    expect at_stage(chief, id, "not_needed") == ["bo"]
    put_coauthors(chief, ["ann", "zed"], "2023-03-03")
    wait(5s)
    expect at_stage(chief, id, "offered") == ["bo", "cy"]

    // This puts off the hourly look until well after midnight.
    wait(until("2027-03-03T23:55"))
    expect chief.post("/manuscripts/{id}/advance", "").int_at("open_offers") == 2
    wait(6 * minute)
    expect at_stage(chief, id, "not_needed") == ["bo"] and at_stage(chief, id, "offered") == ["cy"]
    expect chief.get("/manuscripts/{id}").json_at("subjects_without_reader") == `["ants"]`
  })
}

// ## Generated lapses
//
// This draws conflicts for two referees who have reported, and lets the days pass with no request
// that writes. Seconds after each midnight, exactly those who would add something have an offer.

const subjects: List<Text> = ["ants", "bees"]

type Day = Int where 0 <= it < 5

// For each author, the last day on which their coauthorship is recent, counting from 2027-03-01.
data Ties { with_zed: Day?, with_yan: Day?, is_colleague: Bool }

// The first of the `ties` is for the reader of ants, and the second for that of bees.
data Story { ties: [Ties; 2], has_two_seats: Bool, is_down_at_end_of: Day? }

fn Ties.hold_on(self, today: Int) -> Bool {
  @is_colleague or [@with_zed, @with_yan].any(last => last is some(it) and today <= it)
}

fn Story.seats(self) -> Int {
  if @has_two_seats { 2 } else { 1 }
}

// Returns the manuscript's id.
fn Story.set_up(self, chief: TestClient) -> Text {
  for author in ["yan", "zed"] { put_person(chief, author, "Lima") }
  readers = subjects.map(
    subject => enroll_with_account(chief, "{subject}-reader", [subject], limit: 3, earlier: none)
  )
  id = enter(chief, ["yan", "zed"], subjects, @seats())
  for reader in readers {
    expect answer(reader, id, "accept").status() == 204
    expect report(reader, id).status() == 204
  }

  for i, ties in @ties {
    reader: Text = "{subjects[i]}-reader"
    if ties.is_colleague { put_person(chief, reader, "Lima") }
    for (author, last) in [("zed", ties.with_zed), ("yan", ties.with_yan)] {
      if last is some(last_day) {
        put_coauthors(chief, [reader, author], "2023-03-0{last_day + 1}")
      }
    }
  }

  wait(5s)  // for the looks that those edits brought

  // Each of these is certain to accept, so the offers are always enough, and there's no hourly
  // look.
  for subject in subjects {
    enroll(chief, "{subject}-spare", [subject], earlier: Answers { accepted: 100_000, refused: 1 })
  }

  expect chief.post("/manuscripts/{id}/advance", "").status() == 200
  id
}

// A subject's spare expert is asked once it has lost its reader, and is wanted until that reader is
// back and the seats are full.
fn Story.wanted_on(self, today: Int) -> List<Text> {
  has_empty_seat = @ties.count(ties => not ties.hold_on(today)) < @seats()
  var wanted = List<Text>()
  for i, ties in @ties {
    if ties.hold_on(today) or (ties.hold_on(0) and has_empty_seat) {
      wanted.push("{subjects[i]}-spare")
    }
  }

  wanted
}

test "an offer is open for just as long as it adds something, however conflicts lapse" (
  story: Story,
) {
  set_time_limit(5m)
  with_server(() => {
    chief = log_in("chief")
    id = story.set_up(chief)
    for today in 0..5 {
      wait(until("2027-03-0{today + 1}T23:55"))
      expect at_stage(chief, id, "offered") == story.wanted_on(today)

      if story.is_down_at_end_of == today { kill() }
      wait(5m)
      if story.is_down_at_end_of == today { start([]) }
      wait(5s)
      expect at_stage(chief, id, "offered") == story.wanted_on(today + 1)
    }
  })
}
