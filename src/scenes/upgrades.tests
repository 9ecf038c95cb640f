// Starting on data that an earlier release saved.
import server/scenarios { TestClient, day, minute, move_clock, start, wait }
import /src/main
import ./coauthorships { leave_yan_off_and_put_back }
import ./rounds { expect_second_round, expect_sent_back }
import ./support/last_release
import ./support/recent_release
import ./support/scene { at_stage, enter, log_in, try_revising, until }

with scenarios

fn either_release() -> u8 {
  if Env.args().is_empty() {
    main.main()
  } else if Env.args()[0] == "recent" {
    recent_release.main()
  } else {
    last_release.main()
  }
}

// Runs the steps on a server that has just started on an earlier release's data.
fn after_upgrade(saved: Str = "last", downtime: Duration = 0s, steps: fn(TestClient)) {
  scenarios.run(either_release, autostart: false, settings: scene.chief_settings, () => {
    expect scenarios.run_command(saved).exit_code == 0
    move_clock(downtime)
    start([])
    steps(log_in("chief"))
  })
}

test "after an upgrade, a colleague who was missed has lost the paper" {
  after_upgrade(chief => {
    expect at_stage(chief, "ants", "conflicted") == ["ann"]
    shown = chief.get("/manuscripts/ants")
    expect shown.int_at("empty_seats") == 1
    expect shown.text_at("invitations.0.conflict.workplace") == "université laval"
  })
}

test "after an upgrade, stored workplaces and subjects match whatever their apostrophes and quotes" {
  after_upgrade(saved: "recent", chief => {
    expect at_stage(chief, "ants", "conflicted") == ["ann"]
    expect chief.get("/manuscripts/ants").int_at("empty_seats") == 1
    expect chief.get("/referees/bo").text_at("subjects.0") == `"dark" matter`
    expect at_stage(chief, enter(chief, ["zed"], [`"dark" matter`], 1), "offered") == ["bo"]
  })
}

test "after an upgrade, an offer with no room has been taken back, unless it ran out first" {
  is_late = each(false, true)
  after_upgrade(downtime: if is_late { 15 * day } else { 0s }, chief => {
    expect at_stage(chief, "bees", if is_late { "expired" } else { "no_room" }) == ["bo"]
    wait(5s)
    expect at_stage(chief, "bees", "offered") == ["cy"]
  })
}

test "after an upgrade, an offer stays open if a conflict has made room for it" {
  after_upgrade(chief => {
    expect at_stage(chief, "cats", "offered") == ["ann"]
    expect chief.get("/manuscripts/cats").int_at("waves") == 1
  })
}

test "after an upgrade, a stored offer is taken back when a conflict lapses, or if it has already" {
  is_late = each(false, true)
  after_upgrade(saved: "recent", downtime: if is_late { 5 * day } else { 0s }, chief => {
    if not is_late {
      wait(until("2027-03-03T23:59"))
      expect at_stage(chief, "bees", "offered") == ["di", "ed", "flo"]
    }

    wait(minute + 5s)
    expect at_stage(chief, "bees", "not_needed") == ["di", "ed", "flo"]
  })
}

// The first release kept only a pair's latest paper, so a manuscript's own may be missing.
test "after an upgrade, putting an author back records a stored manuscript only if it's missing" {
  id = each("cats", "dogs")
  after_upgrade(saved: "recent", chief => {
    for _ in 0..2 { leave_yan_off_and_put_back(chief, id) }
    doubled = `"2027-03-01","2027-03-01"`
    expect chief.get("/coauthorships/zed/yan").json_at("dates")
      == if id == "cats" { "[{doubled}]" } else { "[{doubled},\"2027-02-28\"]" }
  })
}

test "after an upgrade, a wave that was overdue is opened" {
  after_upgrade(chief => {
    wait(5s)
    expect at_stage(chief, "dogs", "offered") == ["di", "ed", "flo", "gus"]
  })
}

test "after an upgrade, a manuscript is a first round, and its revision goes back to its referees" {
  after_upgrade(saved: "reported", chief => {
    expect chief.get("/manuscripts/bees").int_at("round") == 1
    reply = try_revising(chief, "bees")
    expect_second_round(chief, "bees", reply)
    expect_sent_back(chief, reply.text_at("id"))
  })
}
