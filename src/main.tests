// These tests run the real server on a simulated network, disk and clock.
import json
import tasks
import server/access_test { Customer }
import server/request_search
import server/scenarios {
  TestClient, anonymous, day, hour, kill, minute, move_clock, power_loss, set_disk_fault, start,
  wait,
}
import server/two_worlds
import ./scenes/coauthorships { leave_yan_off_and_put_back }
import ./scenes/history
import ./scenes/rounds { expect_second_round, expect_sent_back }
import ./scenes/support/last_release
import ./scenes/support/openings {
  after_first_round, after_first_wave, fill_second_round, with_journal, with_server,
}
import ./scenes/support/recent_release
import ./scenes/support/scene {
  answer, at_stage, candidate, enroll, enter, identify, link_account, log_in, new_editor,
  new_referee, newcomer, put_coauthors, put_person, reinvite, report, revise, sign_up, try_revising,
  until,
}

with scenarios

// ## Asking again

// Expects a refusal whose message has these words, and which changes nothing.
fn expect_cannot_ask(chief: TestClient, id: Str, referee: Str, why: Str) {
  paths = ["/manuscripts/{id}", "/manuscripts/{id}/candidates", "/referees"]
  before = paths.map(path => copy chief.get(path).body)
  reply = reinvite(chief, id, referee)
  expect reply.status() == 409 and reply.text_at("error") == "cannot_ask"
  expect reply.text_at("message").contains(why)
  expect paths.map(path => copy chief.get(path).body) == before
}

test "asking a referee again cancels their decline, and they go on like any other" {
  after_first_wave((chief, id, referees) => {
    ann = referees["ann"]
    expect answer(ann, id, "decline").status() == 204
    expect candidate(chief, id, "ann", "acceptance_per_thousand") == "250"

    reply = reinvite(chief, id, "ann")
    expect reply.status() == 200 and reply.int_at("open_offers") == 3 and reply.int_at("waves") == 1
    expect candidate(chief, id, "ann", "standing") == "offered"
    expect candidate(chief, id, "ann", "acceptance_per_thousand") == "334"
    expect candidate(chief, id, "ann", "offers_in_past_year") == "1"
    expect ann.get("/me/offers").text_at("items.0.manuscript") == id
    kill()
    start([])
    expect ann.get("/me/offers").text_at("items.0.manuscript") == id

    expect answer(ann, id, "accept").status() == 204
    expect_cannot_ask(chief, id, "ann", "accepted")
    expect report(ann, id).status() == 204
    expect_cannot_ask(chief, id, "ann", "reported")
    expect chief.get("/manuscripts/{id}").json_at("panel") == `["ann"]`
    expect candidate(chief, id, "ann", "acceptance_per_thousand") == "500"
  })
}

test "asking again shows the latest wave's number, and doesn't open another" {
  after_first_wave((chief, id, referees) => {
    _ = newcomer(chief, "di", ["bees"])
    expect answer(referees["ann"], id, "decline").status() == 204
    expect chief.get("/manuscripts/{id}").int_at("invitations.3.wave") == 2

    // A wave would ask Ed, who has to wait for the hourly look.
    _ = newcomer(chief, "ed", ["bees"])
    expect_cannot_ask(chief, id, "ed", "only a wave")
    reply = reinvite(chief, id, "ann")
    expect reply.int_at("open_offers") == 4 and reply.int_at("waves") == 2
    expect chief.get("/manuscripts/{id}").int_at("invitations.0.wave") == 2
    wait(minute)
    expect at_stage(chief, id, "offered") == ["ann", "bo", "cy", "di"]
    wait(hour)
    expect at_stage(chief, id, "offered") == ["ann", "bo", "cy", "di", "ed"]
  })
}

test "a referee who was removed and is asked again has to accept again" {
  after_first_wave((chief, id, referees) => {
    ann = referees["ann"]
    expect answer(ann, id, "accept").status() == 204
    expect chief.delete("/manuscripts/{id}/referees/ann").status() == 200
    expect reinvite(chief, id, "ann").json_at("panel") == "[]"
    offer = ann.get("/me/offers/{id}")
    expect offer.text_at("stage") == "offered" and not offer.contains("paper.pdf")

    expect answer(ann, id, "accept").status() == 204
    expect chief.get("/manuscripts/{id}").json_at("panel") == `["ann"]`
  })
}

test "a referee whose offer expired has 14 days from being asked again" {
  after_first_wave((chief, id, referees) => {
    wait(15 * day)
    expect at_stage(chief, id, "expired") == ["ann", "bo", "cy"]
    expect reinvite(chief, id, "bo").status() == 200
    expect referees["bo"].get("/me/offers/{id}").is_time_near("answer_by", 14 * day)

    wait(13 * day)
    expect answer(referees["bo"], id, "accept").status() == 204
    expect at_stage(chief, id, "expired") == ["ann", "cy"]
  })
}

test "a second decline counts once, and only an editor can ask a third time" {
  after_first_wave((chief, id, referees) => {
    expect answer(referees["ann"], id, "decline").status() == 204
    expect reinvite(chief, id, "ann").status() == 200
    expect answer(referees["ann"], id, "decline").status() == 204
    expect candidate(chief, id, "ann", "acceptance_per_thousand") == "250"
    expect chief.post("/manuscripts/{id}/advance", "").status() == 200
    expect at_stage(chief, id, "declined") == ["ann"]
    expect reinvite(chief, id, "ann").status() == 200
  })
}

test "a full panel refuses to ask again, and takes back an offer that was made before" {
  is_asked_first = each(false, true)
  after_first_wave((chief, id, referees) => {
    expect answer(referees["ann"], id, "decline").status() == 204
    if is_asked_first { expect reinvite(chief, id, "ann").status() == 200 }
    for name in ["bo", "cy"] { expect answer(referees[name], id, "accept").status() == 204 }

    if not is_asked_first { expect_cannot_ask(chief, id, "ann", "lacks nothing") }
    expect at_stage(chief, id, if is_asked_first { "not_needed" } else { "declined" }) == ["ann"]
    expect candidate(chief, id, "ann", "acceptance_per_thousand")
      == if is_asked_first { "334" } else { "250" }
  })
}

test "a referee's other offers don't keep them from being asked again" {
  after_first_wave((chief, id, referees) => {
    ann = referees["ann"]
    expect answer(ann, id, "decline").status() == 204
    expect ann.put("/me/availability", `{"limit":1}`).status() == 200
    other = enter(chief, ["zed"], ["bees"], 2)
    expect reinvite(chief, id, "ann").status() == 200
    expect ann.get("/me").int_at("open_offers") == 2

    expect answer(ann, id, "accept").status() == 204
    expect at_stage(chief, other, "no_room") == ["ann"]
  })
}

test "only an editor asks again, and not during a pause, an open offer or after closing" {
  after_first_wave((chief, id, referees) => {
    (ann, bo) = (referees["ann"], referees["bo"])
    expect answer(ann, id, "decline").status() == 204
    expect ann.put("/me/availability", `{"limit":3,"is_paused":true}`).status() == 200
    expect_cannot_ask(chief, id, "ann", "paused")

    answer_by = bo.get("/me/offers/{id}").text_at("answer_by")
    wait(day)
    expect_cannot_ask(chief, id, "bo", "open offer")
    expect bo.get("/me/offers/{id}").text_at("answer_by") == answer_by
    expect reinvite(chief, id, "zed").status() == 404
    expect reinvite(chief, "unknown", "ann").status() == 404
    expect reinvite(ann, id, "ann").status() == 403

    expect ann.put("/me/availability", `{"limit":3,"is_paused":false}`).status() == 200
    expect chief.post("/manuscripts/{id}/close", "").status() == 200
    refusal = reinvite(chief, id, "ann")
    expect refusal.status() == 409 and refusal.text_at("error") == "closed"
    expect reinvite(chief, id, "zed").status() == 404
    expect at_stage(chief, id, "declined") == ["ann"]
  })
}

test "a referee who declined isn't asked again while they have a conflict" {
  after_first_wave((chief, id, referees) => {
    expect answer(referees["ann"], id, "decline").status() == 204
    put_coauthors(chief, ["ann", "zed"], "2026-01-01")
    expect candidate(chief, id, "ann", "standing") == "declined"
    expect_cannot_ask(chief, id, "ann", "conflict")

    expect chief.delete("/coauthorships/ann/zed").status() == 204
    expect reinvite(chief, id, "ann").status() == 200
  })
}

test "a referee who declined isn't asked again while they're at their limit" {
  after_first_wave((chief, id, referees) => {
    (ann, other) = (referees["ann"], enter(chief, ["zed"], ["bees"], 2))
    expect answer(ann, id, "decline").status() == 204
    expect answer(ann, other, "accept").status() == 204
    expect ann.put("/me/availability", `{"limit":1}`).status() == 200
    expect_cannot_ask(chief, id, "ann", "limit")

    expect report(ann, other).status() == 204
    expect reinvite(chief, id, "ann").status() == 200
  })
}

test "a referee who no longer knows any of the subjects isn't asked again" {
  after_first_wave((chief, id, referees) => {
    expect answer(referees["ann"], id, "decline").status() == 204
    expect chief.put("/referees/ann/subjects", `{"subjects":["cats"]}`).status() == 200
    expect_cannot_ask(chief, id, "ann", "lacks nothing")
  })
}

test "someone who dropped out of an earlier round isn't asked again" {
  after_first_round((chief, first, _) => {
    second = revise(chief, first)
    expect candidate(chief, second, "cy", "standing") == "declined"
    expect_cannot_ask(chief, second, "cy", "earlier round")
    expect reinvite(chief, first, "cy").text_at("error") == "closed"
  })
}

test "an answer that was canceled doesn't keep a referee from the next round" {
  after_first_wave((chief, id, referees) => {
    for name in ["ann", "bo"] { expect answer(referees[name], id, "decline").status() == 204 }
    expect reinvite(chief, id, "ann").status() == 200
    expect at_stage(chief, revise(chief, id), "offered") == ["ann", "cy"]
  })
}

test "a returning referee is asked again for a complete panel, and that offer runs out too" {
  after_first_round((chief, first, referees) => {
    second = fill_second_round(chief, first, referees)
    expect reinvite(chief, second, "bo").text_at("status") == "complete"
    wait(14 * day - minute)
    expect at_stage(chief, second, "offered") == ["bo"]
    wait(2 * minute)
    expect at_stage(chief, second, "expired") == ["bo"]
  })
}

test "a referee can be asked again from their deadline, even if that wasn't saved yet" {
  after_first_wave((chief, id, referees) => {
    wait(14 * day - minute)
    expect_cannot_ask(chief, id, "ann", "open offer")
    set_disk_fault(:full)
    wait(2 * minute)
    set_disk_fault(:ok)
    expect candidate(chief, id, "ann", "standing") == "offered"
    expect reinvite(chief, id, "ann").status() == 200
    expect referees["ann"].get("/me/offers/{id}").is_time_near("answer_by", 14 * day)

    wait(hour)
    expect at_stage(chief, id, "expired") == ["bo", "cy"]
  })
}

// ## Upgrading

fn either_release() -> u8 {
  if Env.args().is_empty() {
    main()
  } else if Env.args()[0] == "recent" {
    recent_release.main()
  } else {
    last_release.main()
  }
}

// Runs the steps on a server that has just started on an earlier release's data.
fn after_upgrade(saved: Str = "last", downtime: Duration = 0s, steps: fn(TestClient)) {
  scenarios.run(either_release, autostart: false, settings: scene.chief_settings, () => {
    expect scenarios.run_command(saved).exit_code == 0
    move_clock(downtime)
    start([])
    steps(log_in("chief"))
  })
}

test "after an upgrade, a colleague who was missed has lost the paper" {
  after_upgrade(chief => {
    expect at_stage(chief, "ants", "conflicted") == ["ann"]
    shown = chief.get("/manuscripts/ants")
    expect shown.int_at("empty_seats") == 1
    expect shown.text_at("invitations.0.conflict.workplace") == "université laval"
  })
}

test "after an upgrade, stored workplaces and subjects match whatever their apostrophes and quotes" {
  after_upgrade(saved: "recent", chief => {
    expect at_stage(chief, "ants", "conflicted") == ["ann"]
    expect chief.get("/manuscripts/ants").int_at("empty_seats") == 1
    expect chief.get("/referees/bo").text_at("subjects.0") == `"dark" matter`
    expect at_stage(chief, enter(chief, ["zed"], [`"dark" matter`], 1), "offered") == ["bo"]
  })
}

test "after an upgrade, an offer with no room has been taken back, unless it ran out first" {
  is_late = each(false, true)
  after_upgrade(downtime: if is_late { 15 * day } else { 0s }, chief => {
    expect at_stage(chief, "bees", if is_late { "expired" } else { "no_room" }) == ["bo"]
    wait(5s)
    expect at_stage(chief, "bees", "offered") == ["cy"]
  })
}

test "after an upgrade, an offer stays open if a conflict has made room for it" {
  after_upgrade(chief => {
    expect at_stage(chief, "cats", "offered") == ["ann"]
    expect chief.get("/manuscripts/cats").int_at("waves") == 1
  })
}

test "after an upgrade, a stored offer is taken back when a conflict lapses, or if it has already" {
  is_late = each(false, true)
  after_upgrade(saved: "recent", downtime: if is_late { 5 * day } else { 0s }, chief => {
    if not is_late {
      wait(until("2027-03-03T23:59"))
      expect at_stage(chief, "bees", "offered") == ["di", "ed", "flo"]
    }

    wait(minute + 5s)
    expect at_stage(chief, "bees", "not_needed") == ["di", "ed", "flo"]
  })
}

// The first release kept only a pair's latest paper, so a manuscript's own may be missing.
test "after an upgrade, putting an author back records a stored manuscript only if it's missing" {
  id = each("cats", "dogs")
  after_upgrade(saved: "recent", chief => {
    for _ in 0..2 { leave_yan_off_and_put_back(chief, id) }
    doubled = `"2027-03-01","2027-03-01"`
    expect chief.get("/coauthorships/zed/yan").json_at("dates")
      == if id == "cats" { "[{doubled}]" } else { "[{doubled},\"2027-02-28\"]" }
  })
}

test "after an upgrade, a wave that was overdue is opened" {
  after_upgrade(chief => {
    wait(5s)
    expect at_stage(chief, "dogs", "offered") == ["di", "ed", "flo", "gus"]
  })
}

test "after an upgrade, a manuscript is a first round, and its revision goes back to its referees" {
  after_upgrade(saved: "reported", chief => {
    expect chief.get("/manuscripts/bees").int_at("round") == 1
    reply = try_revising(chief, "bees")
    expect_second_round(chief, "bees", reply)
    expect_sent_back(chief, reply.text_at("id"))
  })
}

// ## Races and failures

test "of three acceptances at once, only as many succeed as the limit allows" {
  with_journal(chief => {
    ann = new_referee(chief, "ann", ["bees"], limit: 3)
    ids = List.filled_by(3, _ => enter(chief, ["zed"], ["bees"], 1))
    expect ann.put("/me/availability", `{"limit":2}`).status() == 200
    statuses =
      simulate(only: [], () => tasks.map_index(3, i => answer(ann, ids[i], "accept").status()))
    expect statuses.sorted() == [204, 204, 409]
  })
}

test "an offer that races a limit of 0 doesn't stay open" {
  with_journal(chief => {
    ann = new_referee(chief, "ann", ["bees"])
    (id, lowered) = simulate(
      only: [],
      () => tasks.all(
        () => enter(chief, ["zed"], ["bees"], 1),
        () => ann.put("/me/availability", `{"limit":0}`),
      ),
    )

    expect lowered.status() == 200 and at_stage(chief, id, "offered").is_empty()
  })
}

test "when two referees accept the last seat at once, one gets it" {
  with_journal(chief => {
    referees = [new_referee(chief, "ann", ["bees"]), new_referee(chief, "bo", ["bees"])]
    id = enter(chief, ["zed"], ["bees"], 1)
    statuses =
      simulate(only: [], () => tasks.map_index(2, i => answer(referees[i], id, "accept").status()))
    expect statuses.sorted() == [204, 409]
    expect chief.get("/manuscripts/{id}").int_at("panel.size") == 1
  })
}

test "an acceptance that races a new conflict doesn't stand" {
  with_journal(chief => {
    ann = new_referee(chief, "ann", ["bees"])
    id = enter(chief, ["zed"], ["bees"], 1)
    _ = simulate(only: [], () => tasks.map_index(2, i => {
      if i == 0 { _ = answer(ann, id, "accept") } else { put_person(chief, "ann", "Lima") }
    }))

    expect at_stage(chief, id, "conflicted") == ["ann"]
  })
}

test "when two editors make a referee's first link at once, one does" {
  with_journal(chief => {
    names = ["ed", "eve"]
    editors = names.map(name => new_editor(chief, name))
    enroll(chief, "ann", ["bees"])
    statuses = simulate(only: [], () => {
      tasks.map_index(2, i => link_account(editors[i], "ann", names[i]).status())
    })

    expect statuses.sorted() == [200, 403]
    expect editors.map(editor => editor.get("/me").status()) == statuses
  })
}

test "of three revisions at once, one succeeds" {
  with_journal(chief => {
    id = enter(chief, ["zed"], ["bees"], 1)
    statuses = simulate(only: [], () => tasks.map_index(3, _ => try_revising(chief, id).status()))
    expect statuses.sorted() == [201, 409, 409]
    expect scene.listed(chief).size == 2
  })
}

test "of three requests at once to ask a referee again, one succeeds" {
  after_first_wave((chief, id, referees) => {
    expect answer(referees["ann"], id, "decline").status() == 204
    statuses =
      simulate(only: [], () => tasks.map_index(3, _ => reinvite(chief, id, "ann").status()))
    expect statuses.sorted() == [200, 409, 409]
  })
}

test "asking again leaves no offer open if it races the last acceptance or a limit of 0" {
  fills_panel = each(false, true)
  after_first_wave((chief, id, referees) => {
    expect answer(referees["ann"], id, "decline").status() == 204
    expect answer(referees["bo"], id, "accept").status() == 204
    (asked, rival) = simulate(
      only: [],
      () => tasks.all(
        () => reinvite(chief, id, "ann"),
        () => if fills_panel {
          answer(referees["cy"], id, "accept")
        } else {
          referees["ann"].put("/me/availability", `{"limit":0}`)
        },
      ),
    )

    expect rival.status() == if fills_panel { 204 } else { 200 }
    if asked.status() == 200 {
      expect at_stage(chief, id, if fills_panel { "not_needed" } else { "no_room" }) == ["ann"]
    } else {
      expect asked.text_at("error") == "cannot_ask" and at_stage(chief, id, "declined") == ["ann"]
    }
  })
}

test "whatever fails, a referee who was asked again has the offer, and a repeat cancels no more" {
  after_first_wave((chief, id, referees) => {
    (ann, repeater) = (referees["ann"], chief.with_header("idempotency-key", "k"))
    expect answer(ann, id, "decline").status() == 204
    reply = simulate(() => reinvite(repeater, id, "ann"))
    if reply.end is :status(200) { expect candidate(chief, id, "ann", "standing") == "offered" }

    expect reinvite(repeater, id, "ann").status() == 200
    expect answer(ann, id, "decline").status() == 204
    expect reinvite(repeater, id, "ann").status() == 200
    expect at_stage(chief, id, "declined") == ["ann"]
  })
}

test "whatever fails, a round is closed together with its revision, which a repeat doesn't add to" {
  with_journal(chief => {
    enroll(chief, "ann", ["bees"])
    (first, repeater) =
      (enter(chief, ["zed"], ["bees"], 1), chief.with_header("idempotency-key", "k"))
    reply = simulate(() => try_revising(repeater, first))

    is_revised = scene.listed(chief).size == 2
    if reply.end is :status(201) { expect is_revised }
    expect at_stage(chief, first, if is_revised { "not_needed" } else { "offered" }) == ["ann"]

    second = revise(repeater, first)
    expect scene.listed(chief) == [first, second] and at_stage(chief, second, "offered") == ["ann"]
  })
}

test "whatever fails, a decline is saved together with the wave that it opens" {
  with_journal(chief => {
    ann = new_referee(chief, "ann", ["bees"]).with_header("idempotency-key", "k")
    for id in ["bo", "cy", "di"] { enroll(chief, id, ["bees"]) }
    id = enter(chief, ["zed"], ["bees"], 1)
    reply = simulate(() => answer(ann, id, "decline"))

    has_declined = at_stage(chief, id, "declined") == ["ann"]
    if reply.end is :status(204) { expect has_declined }
    expect at_stage(chief, id, "offered") == if has_declined { ["bo", "cy"] } else { ["ann", "bo"] }

    expect answer(ann, id, "decline").status() == 204
    expect at_stage(chief, id, "offered") == ["bo", "cy"]
  })
}

test "whatever fails, a report that was acknowledged is kept, and a repeat doesn't change it" {
  with_journal(chief => {
    ann = new_referee(chief, "ann", ["bees"])
    id = enter(chief, ["zed"], ["bees"], 1)
    expect answer(ann, id, "accept").status() == 204
    reply = simulate(() => report(ann, id, "First thoughts."))
    power_loss()
    start([])

    has_reported = at_stage(chief, id, "reported") == ["ann"]
    if reply.end is :status(204) { expect has_reported }
    expect report(ann, id, "Second thoughts.").status() == if has_reported { 409 } else { 204 }
    expect chief.get("/manuscripts/{id}").text_at("invitations.0.report.comments")
      == if has_reported { "First thoughts." } else { "Second thoughts." }
  })
}

// ## Secrets

// Outsiders try the editors' routes that two_worlds can't make up requests for.
fn pry(outsiders: [TestClient], id: Str) {
  for outsider in outsiders {
    for verb in ["advance", "close"] { _ = outsider.post("/manuscripts/{id}/{verb}", "") }
    _ = try_revising(outsider, id)
    _ = outsider.delete("/manuscripts/{id}/referees/ann")
    _ = reinvite(outsider, id, "ann")
    _ = outsider.delete("/coauthorships/ann/zed")
    _ = outsider.delete("/referees/ann/account")
    _ = outsider.put("/editors/ann", "")
    _ = outsider.delete("/editors/ann")
    _ = identify(outsider, "ann", "zed")
  }
}

test "nobody else can tell that a referee has reported, not even on the same panel" {
  set_time_limit(5m)
  two_worlds.run(with_server, worlds => {
    chief = log_in("chief")
    put_person(chief, "zed", "Lima")
    (ann, bo) = (new_referee(chief, "ann", ["bees"]), new_referee(chief, "bo", ["bees"]))
    author = new_referee(chief, "author", ["bees"])
    id = enter(chief, ["zed", "author"], ["bees"], 2)
    for referee in [ann, bo] { expect answer(referee, id, "accept").status() == 204 }
    expect not bo.get("/me/offers/{id}").body.contains("ann")
    outsiders = [bo, author, anonymous()]
    _ = worlds.secretly(owner: ann, outsiders, () => report(ann, id))
    pry(outsiders, id)
  })
}

test "nobody else on a revision can tell that a referee reported on the earlier round" {
  set_time_limit(5m)
  two_worlds.run(with_server, worlds => {
    chief = log_in("chief")
    ann = new_referee(chief, "ann", ["bees"])
    (first, outsiders) = manuscript_with_outsiders(chief)
    expect answer(ann, first, "accept").status() == 204
    expect report(outsiders[1], first).status() == 204
    _ = worlds.secretly(owner: ann, outsiders, () => report(ann, first, "Unsound."))

    second = revise(chief, first, ["zed", "author"], panel_size: 4)
    for referee in outsiders[..2] {
      expect referee.get("/me/offers/{second}").int_at("round") == 2
    }

    pry(outsiders, second)
  })
}

// Enters a manuscript with seats for all, and returns its id and those who must learn nothing of
// its other referees: one with an offer, one who has accepted, an author and a stranger.
fn manuscript_with_outsiders(chief: TestClient) -> (Text, List<TestClient>) {
  put_person(chief, "zed", "Lima")
  (bo, cy) = (new_referee(chief, "bo", ["bees"]), new_referee(chief, "cy", ["bees"]))
  author = new_referee(chief, "author", ["bees"])
  id = enter(chief, ["zed", "author"], ["bees"], 4)
  expect answer(cy, id, "accept").status() == 204
  (id, [bo, cy, author, anonymous()])
}

test "nobody else can tell that a referee was asked" {
  set_time_limit(5m)
  two_worlds.run(with_server, worlds => {
    chief = log_in("chief")
    (id, outsiders) = manuscript_with_outsiders(chief)
    ann = new_referee(chief, "ann", ["bees"])
    _ = worlds.secretly(owner: ann, outsiders, () => chief.post("/manuscripts/{id}/advance", ""))
    pry(outsiders, id)
  })
}

test "nobody else can tell that a referee was asked again" {
  set_time_limit(5m)
  two_worlds.run(with_server, worlds => {
    chief = log_in("chief")
    ann = new_referee(chief, "ann", ["bees"])
    (id, outsiders) = manuscript_with_outsiders(chief)
    expect answer(ann, id, "decline").status() == 204
    _ = worlds.secretly(owner: ann, outsiders, () => reinvite(chief, id, "ann"))
    pry(outsiders, id)
  })
}

type Ending = accepts | declines | is_removed | has_a_conflict

test "nobody else can tell what became of a referee's offer" {
  set_time_limit(5m)
  ending = each(Ending.all)
  two_worlds.run(with_server, worlds => {
    chief = log_in("chief")
    ann = new_referee(chief, "ann", ["bees"])
    (id, outsiders) = manuscript_with_outsiders(chief)
    _ = worlds.secretly(owner: ann, outsiders, () => match ending {
      :accepts => answer(ann, id, "accept")
      :declines => answer(ann, id, "decline")
      :is_removed => chief.delete("/manuscripts/{id}/referees/ann")
      :has_a_conflict => chief.post("/coauthorships", `{"people":["ann","zed"],"on":"2027-01-01"}`)
    })

    pry(outsiders, id)
  })
}

// An acceptance takes back Bo's offer, and a decline brings Di one, so they do learn that much.
test "those whom an answer affects can't tell whose it was" {
  set_time_limit(5m)
  verb = each("accept", "decline")
  two_worlds.run(with_server, worlds => {
    chief = log_in("chief")
    put_person(chief, "zed", "Lima")
    [ann, bo, cy, di] = ["ann", "bo", "cy", "di"].map(name => {
      enroll(chief, name, ["bees"], acceptances: 1)
      client = sign_up(name)
      expect link_account(chief, name, name).status() == 200
      client
    }) else panic("there are four")

    id = enter(chief, ["zed"], ["bees"], 1)
    expect at_stage(chief, id, "offered") == ["ann", "bo", "cy"]
    _ = worlds.secretly_either(
      owner: ann,
      outsiders: [bo, di],
      () => answer(ann, id, verb),
      () => answer(cy, id, verb),
    )

    expect bo.get("/me/offers").int_at("items.size") == if verb == "accept" { 0 } else { 1 }
    expect di.get("/me/offers").int_at("items.size") == if verb == "accept" { 0 } else { 1 }
    pry([bo, di], id)
  })
}

// ## Generated histories

test "the rules hold after every step of any history" (steps: history.Steps) {
  set_time_limit(5m)
  with_server(() => history.play(steps))
}

// Few generated histories would otherwise have a returning referee for long.
test "the rules hold after every step of any history that starts with a revision" (
  steps: [history.Step; 10],
) {
  set_time_limit(5m)
  opening: List<history.Step> = [:report(0), :revise(0, none)]
  with_server(() => history.play(opening + steps))
}

// Few would otherwise ask someone again after something else has changed.
test "the rules hold when those who dropped out are asked again, whatever happened in between" (
  steps: [history.Step; 4],
) {
  set_time_limit(5m)
  opening: List<history.Step> = [:decline(0), :remove(0), :decline(1)]
  ending: List<history.Step> = [:reinvite_dropout(2), :reinvite_dropout(1), :reinvite_dropout(0)]
  with_server(() => history.play(opening + steps + ending))
}

// Few would otherwise come back to a referee who has paused.
test "a pause lasts until the referee ends it, whatever happens in between" (
  steps: [history.Step; 4],
  limit: history.Few,
) {
  set_time_limit(5m)
  opening: List<history.Step> = [:set_availability(1, 2, true)]
  ending: List<history.Step> = [:set_availability(1, limit, none), :set_availability(1, 2, false)]
  with_server(() => history.play(opening + steps + ending))
}

test "the rules hold through months in which nobody answers" {
  set_time_limit(5m)
  with_server(() => history.play([history.Step.wait_a_week; 16]))
}

// Generated histories seldom remove the very coauthorship that kept someone off a paper.
test "the rules hold when a conflict with an author turns out to be a mistake" {
  who = each(1..7)
  with_server(() => history.play([:accept(0), :write_together(0, who), :remove_coauthorship(1)]))
}

// ## Every route

// Each "customer" is one referee. Editors serve them all.
fn set_up_customer(name: Str) -> Customer {
  passwords =
    json.object().put("old_password", "{name} password").put("new_password", "{name} password")
  expect sign_up(name).post("/password", passwords.finish()).status() == 200
  (referee, editor, chief) = (log_in(name), sign_up("{name}-editor"), log_in("chief"))
  expect chief.put("/editors/{name}-editor", "").status() == 204
  enroll(chief, name, ["{name} studies"], limit: 5)
  expect link_account(chief, name, name).status() == 200
  put_person(chief, "{name}-friend", "{name} college")
  expect identify(chief, "{name}-editor", "{name}-friend").status() == 204
  put_coauthors(chief, [name, "{name}-friend"], "2026-01-01")
  expect chief.delete("/coauthorships/{name}/{name}-friend?on=2026-01-01").status() == 204
  put_coauthors(chief, [name, "{name}-friend"], "2001-01-01")

  // This leaves the referee a manuscript at each stage.
  ids = List.filled_by(5, _ => enter(chief, ["{name}-friend"], ["{name} studies"], 1))
  for id in ids[..2] { expect answer(referee, id, "accept").status() == 204 }
  expect report(referee, ids[0], "A report by {name}").status() == 204
  expect answer(referee, ids[2], "decline").status() == 204
  expect chief.delete("/manuscripts/{ids[3]}/referees/{name}").status() == 200
  _ = revise(chief, ids[3], ["{name}-friend"], ["{name} studies"])
  expect answer(referee, ids[4], "decline").status() == 204
  expect reinvite(chief, ids[4], name).status() == 200
  Customer {
    people: [referee],
    staff: [chief],
    staff_only: ["/editors/*", "/people/*", "/coauthorships/*", "/referees/*", "/manuscripts/*"],
    leavers: [(editor, chief.new_request("DELETE", "/editors/{name}-editor", ""))],
  }
}

test "each route keeps referees apart, and out of the editors' records" {
  set_time_limit(5m)
  access_test.run(with_server, set_up_customer)
}

// This sends thousands of generated requests, and fails if one breaks a rule in rules.stet, causes
// a panic or gets a 500.
test "no sequence of requests breaks a rule" (seed: request_search.Seed) {
  set_time_limit(5m)
  request_search.run(with_server, seed, set_up_customer)
}
