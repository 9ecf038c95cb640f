// Starting on data that an earlier release saved.
import time { Date }
import server/scenarios { TestClient, day, minute, move_clock, start, wait }
import /src/main
import /src/state { Report }
import ./coauthorships { leave_yan_off_and_put_back }
import ./rounds { expect_second_round, expect_sent_back }
import ./support/old_releases { Journal, Release }
import ./support/scene { at_stage, enter, log_in, try_revising, until }

with scenarios

// Runs the steps on a server that has just started on a journal which this release saved.
fn after_upgrade(
  release: Release,
  journal: Journal,
  downtime: Duration = 0s,
  steps: fn(TestClient),
) {
  scenarios.run(
    main.main,
    autostart: false,
    settings: scene.chief_settings,
    other_programs: _ => {
      release.save(journal) catch _ { return 1 }
      0
    },
    () => {
      expect scenarios.run_command("", program: "old_release").exit_code == 0
      move_clock(downtime)
      start([])
      steps(log_in("chief"))
    },
  )
}

// ## From the release without rounds

fn under_looser_rules() -> Journal {
  var journal = Journal {}
  journal.employ("zed", "université laval")
  journal.employ("yan", "lima")

  // Ann is a colleague of Zed's who was missed, and his manuscript fills her limit.
  journal.enroll("ann", ["ants", "cats"], limit: 1, workplace: "universite laval")
  journal.enter("ants", ["zed"], [("ann", :accepted)])
  journal.enter("cats", ["yan"], [("ann", :offered)])

  // Bo has an offer that he can't accept.
  journal.enroll("bo", ["bees"], limit: 0)
  journal.enroll("cy", ["bees"])
  journal.enter("bees", ["zed"], [("bo", :offered)])

  // Di's refusal has left three offers short of a seat.
  for id in ["di", "ed", "flo", "gus"] { journal.enroll(id, ["dogs"]) }
  journal.enter("dogs", ["zed"], [("di", :offered), ("ed", :offered), ("flo", :offered)])
  journal.enter("eels", ["zed"], [("di", :declined)])
  journal
}

fn ready_to_revise() -> Journal {
  var journal = Journal {}
  journal.employ("zed", "lima")
  for id in ["ann", "bo", "cy", "di", "ed", "flo", "gus"] { journal.enroll(id, ["bees"]) }
  journal.enter(
    "bees",
    ["zed"],
    [("ann", :reported), ("bo", :reported), ("cy", :declined)],
    panel_size: 2,
  )
  for id in ["ann", "bo"] {
    journal.reports[("bees", id)] = Report {
      recommendation: :major_revision,
      comments: "{id} on round 1",
      sent_at: Clock.now(),
    }
  }

  journal
}

test "after an upgrade, a colleague who was missed has lost the manuscript" {
  after_upgrade(:without_rounds, under_looser_rules(), chief => {
    expect at_stage(chief, "ants", "conflicted") == ["ann"]
    shown = chief.get("/manuscripts/ants")
    expect shown.int_at("empty_seats") == 1
    expect shown.text_at("invitations.0.conflict.workplace") == "université laval"
  })
}

test "after an upgrade, an offer with no room has been taken back, unless it ran out first" {
  is_late = each(false, true)
  downtime = if is_late { 15 * day } else { 0s }
  after_upgrade(:without_rounds, under_looser_rules(), downtime, chief => {
    expect at_stage(chief, "bees", if is_late { "expired" } else { "no_room" }) == ["bo"]
    wait(5s)
    expect at_stage(chief, "bees", "offered") == ["cy"]
  })
}

test "after an upgrade, an offer stays open if a conflict has made room for it" {
  after_upgrade(:without_rounds, under_looser_rules(), chief => {
    expect at_stage(chief, "cats", "offered") == ["ann"]
    expect chief.get("/manuscripts/cats").int_at("waves") == 1
  })
}

test "after an upgrade, a wave that was overdue is opened" {
  after_upgrade(:without_rounds, under_looser_rules(), chief => {
    wait(5s)
    expect at_stage(chief, "dogs", "offered") == ["di", "ed", "flo", "gus"]
  })
}

test "after an upgrade, a manuscript is a first round, and its revision goes back to its referees" {
  after_upgrade(:without_rounds, ready_to_revise(), chief => {
    expect chief.get("/manuscripts/bees").int_at("round") == 1
    reply = try_revising(chief, "bees")
    expect_second_round(chief, "bees", reply)
    expect_sent_back(chief, reply.text_at("id"))
  })
}

// ## From the release without the rarer quotes

fn with_old_mistakes() -> Journal {
  var journal = Journal {}
  today = time.date(Clock.now())
  journal.employ("zed", "xi'an university")

  // Ann is a colleague of Zed's who was missed.
  journal.enroll("ann", ["ants"], workplace: "xi\u{2b9}an university")
  journal.enter("ants", ["zed"], [("ann", :accepted)])

  journal.enroll("bo", ["«dark» matter"])

  // Yan and Zed's manuscript on cats was recorded twice, and their earlier one on dogs not at all.
  journal.employ("yan", "quito")
  journal.enter("cats", ["zed", "yan"], [])
  journal.enter("dogs", ["zed", "yan"], [], age: day)
  journal.write_together("yan", "zed", today)
  journal.earlier_papers[("yan", "zed", today)] = 1

  // Cy is off this panel until 2027-03-04, and nothing is due until the offers run out.
  for id in ["cy", "di", "ed", "flo"] { journal.enroll(id, ["bees"]) }
  journal.write_together("cy", "zed", Date { year: 2023, month: 3, day: 3 })
  journal.enter(
    "bees",
    ["zed"],
    [("cy", :reported), ("di", :offered), ("ed", :offered), ("flo", :offered)],
  )
  journal
}

test "after an upgrade, stored workplaces and subjects match whatever their apostrophes and quotes" {
  after_upgrade(:without_rare_quotes, with_old_mistakes(), chief => {
    expect at_stage(chief, "ants", "conflicted") == ["ann"]
    expect chief.get("/manuscripts/ants").int_at("empty_seats") == 1
    expect chief.get("/referees/bo").text_at("subjects.0") == `"dark" matter`
    expect at_stage(chief, enter(chief, ["zed"], [`"dark" matter`], 1), "offered") == ["bo"]
  })
}

test "after an upgrade, a stored offer is taken back when a conflict lapses, or if it has already" {
  is_late = each(false, true)
  downtime = if is_late { 5 * day } else { 0s }
  after_upgrade(:without_rare_quotes, with_old_mistakes(), downtime, chief => {
    if not is_late {
      wait(until("2027-03-03T23:59"))
      expect at_stage(chief, "bees", "offered") == ["di", "ed", "flo"]
    }

    wait(minute + 5s)
    expect at_stage(chief, "bees", "not_needed") == ["di", "ed", "flo"]
  })
}

// The first release kept only a pair's latest coauthorship, so a manuscript's own may be missing.
test "after an upgrade, putting an author back records a stored manuscript only if it's missing" {
  id = each("cats", "dogs")
  after_upgrade(:without_rare_quotes, with_old_mistakes(), chief => {
    for _ in 0..2 { leave_yan_off_and_put_back(chief, id) }
    doubled = `"2027-03-01","2027-03-01"`
    expect chief.get("/coauthorships/zed/yan").json_at("dates")
      == if id == "cats" { "[{doubled}]" } else { "[{doubled},\"2027-02-28\"]" }
  })
}
