// These tests run the real server on a simulated network, disk and clock.
import json
import tasks
import server/access_test { Customer }
import server/request_search
import server/scenarios { TestClient, anonymous, power_loss, start }
import server/two_worlds
import ./scenes/history
import ./scenes/support/openings { after_first_wave, with_journal, with_server }
import ./scenes/support/scene {
  answer, at_stage, candidate, enroll, enter, identify, link_account, log_in, new_editor,
  new_referee, put_coauthors, put_person, reinvite, report, revise, sign_up, try_revising,
}

with scenarios

// ## Races and failures

test "of three acceptances at once, only as many succeed as the limit allows" {
  with_journal(chief => {
    ann = new_referee(chief, "ann", ["bees"], limit: 3)
    ids = List.filled_by(3, _ => enter(chief, ["zed"], ["bees"], 1))
    expect ann.put("/me/availability", `{"limit":2}`).status() == 200
    statuses =
      simulate(only: [], () => tasks.map_index(3, i => answer(ann, ids[i], "accept").status()))
    expect statuses.sorted() == [204, 204, 409]
  })
}

test "an offer that races a limit of 0 doesn't stay open" {
  with_journal(chief => {
    ann = new_referee(chief, "ann", ["bees"])
    (id, lowered) = simulate(
      only: [],
      () => tasks.all(
        () => enter(chief, ["zed"], ["bees"], 1),
        () => ann.put("/me/availability", `{"limit":0}`),
      ),
    )

    expect lowered.status() == 200 and at_stage(chief, id, "offered").is_empty()
  })
}

test "when two referees accept the last seat at once, one gets it" {
  with_journal(chief => {
    referees = [new_referee(chief, "ann", ["bees"]), new_referee(chief, "bo", ["bees"])]
    id = enter(chief, ["zed"], ["bees"], 1)
    statuses =
      simulate(only: [], () => tasks.map_index(2, i => answer(referees[i], id, "accept").status()))
    expect statuses.sorted() == [204, 409]
    expect chief.get("/manuscripts/{id}").int_at("panel.size") == 1
  })
}

test "an acceptance that races a new conflict doesn't stand" {
  with_journal(chief => {
    ann = new_referee(chief, "ann", ["bees"])
    id = enter(chief, ["zed"], ["bees"], 1)
    _ = simulate(only: [], () => tasks.map_index(2, i => {
      if i == 0 { _ = answer(ann, id, "accept") } else { put_person(chief, "ann", "Lima") }
    }))

    expect at_stage(chief, id, "conflicted") == ["ann"]
  })
}

test "when two editors make a referee's first link at once, one does" {
  with_journal(chief => {
    names = ["ed", "eve"]
    editors = names.map(name => new_editor(chief, name))
    enroll(chief, "ann", ["bees"])
    statuses = simulate(only: [], () => {
      tasks.map_index(2, i => link_account(editors[i], "ann", names[i]).status())
    })

    expect statuses.sorted() == [200, 403]
    expect editors.map(editor => editor.get("/me").status()) == statuses
  })
}

test "of three revisions at once, one succeeds" {
  with_journal(chief => {
    id = enter(chief, ["zed"], ["bees"], 1)
    statuses = simulate(only: [], () => tasks.map_index(3, _ => try_revising(chief, id).status()))
    expect statuses.sorted() == [201, 409, 409]
    expect scene.listed(chief).size == 2
  })
}

test "of three requests at once to ask a referee again, one succeeds" {
  after_first_wave((chief, id, referees) => {
    expect answer(referees["ann"], id, "decline").status() == 204
    statuses =
      simulate(only: [], () => tasks.map_index(3, _ => reinvite(chief, id, "ann").status()))
    expect statuses.sorted() == [200, 409, 409]
  })
}

test "asking again leaves no offer open if it races the last acceptance or a limit of 0" {
  fills_panel = each(false, true)
  after_first_wave((chief, id, referees) => {
    expect answer(referees["ann"], id, "decline").status() == 204
    expect answer(referees["bo"], id, "accept").status() == 204
    (asked, rival) = simulate(
      only: [],
      () => tasks.all(
        () => reinvite(chief, id, "ann"),
        () => if fills_panel {
          answer(referees["cy"], id, "accept")
        } else {
          referees["ann"].put("/me/availability", `{"limit":0}`)
        },
      ),
    )

    expect rival.status() == if fills_panel { 204 } else { 200 }
    if asked.status() == 200 {
      expect at_stage(chief, id, if fills_panel { "not_needed" } else { "no_room" }) == ["ann"]
    } else {
      expect asked.text_at("error") == "cannot_ask" and at_stage(chief, id, "declined") == ["ann"]
    }
  })
}

test "whatever fails, a referee who was asked again has the offer, and a repeat cancels no more" {
  after_first_wave((chief, id, referees) => {
    (ann, repeater) = (referees["ann"], chief.with_header("idempotency-key", "k"))
    expect answer(ann, id, "decline").status() == 204
    reply = simulate(() => reinvite(repeater, id, "ann"))
    if reply.end is :status(200) { expect candidate(chief, id, "ann", "standing") == "offered" }

    expect reinvite(repeater, id, "ann").status() == 200
    expect answer(ann, id, "decline").status() == 204
    expect reinvite(repeater, id, "ann").status() == 200
    expect at_stage(chief, id, "declined") == ["ann"]
  })
}

test "whatever fails, a round is closed together with its revision, which a repeat doesn't add to" {
  with_journal(chief => {
    enroll(chief, "ann", ["bees"])
    (first, repeater) =
      (enter(chief, ["zed"], ["bees"], 1), chief.with_header("idempotency-key", "k"))
    reply = simulate(() => try_revising(repeater, first))

    is_revised = scene.listed(chief).size == 2
    if reply.end is :status(201) { expect is_revised }
    expect at_stage(chief, first, if is_revised { "not_needed" } else { "offered" }) == ["ann"]

    second = revise(repeater, first)
    expect scene.listed(chief) == [first, second] and at_stage(chief, second, "offered") == ["ann"]
  })
}

test "whatever fails, a decline is saved together with the wave that it opens" {
  with_journal(chief => {
    ann = new_referee(chief, "ann", ["bees"]).with_header("idempotency-key", "k")
    for id in ["bo", "cy", "di"] { enroll(chief, id, ["bees"]) }
    id = enter(chief, ["zed"], ["bees"], 1)
    reply = simulate(() => answer(ann, id, "decline"))

    has_declined = at_stage(chief, id, "declined") == ["ann"]
    if reply.end is :status(204) { expect has_declined }
    expect at_stage(chief, id, "offered") == if has_declined { ["bo", "cy"] } else { ["ann", "bo"] }

    expect answer(ann, id, "decline").status() == 204
    expect at_stage(chief, id, "offered") == ["bo", "cy"]
  })
}

test "whatever fails, a report that was acknowledged is kept, and a repeat doesn't change it" {
  with_journal(chief => {
    ann = new_referee(chief, "ann", ["bees"])
    id = enter(chief, ["zed"], ["bees"], 1)
    expect answer(ann, id, "accept").status() == 204
    reply = simulate(() => report(ann, id, "First thoughts."))
    power_loss()
    start([])

    has_reported = at_stage(chief, id, "reported") == ["ann"]
    if reply.end is :status(204) { expect has_reported }
    expect report(ann, id, "Second thoughts.").status() == if has_reported { 409 } else { 204 }
    expect chief.get("/manuscripts/{id}").text_at("invitations.0.report.comments")
      == if has_reported { "First thoughts." } else { "Second thoughts." }
  })
}

// ## Secrets

// Outsiders try the editors' routes that two_worlds can't make up requests for.
fn pry(outsiders: [TestClient], id: Str) {
  for outsider in outsiders {
    for verb in ["advance", "close"] { _ = outsider.post("/manuscripts/{id}/{verb}", "") }
    _ = try_revising(outsider, id)
    _ = outsider.delete("/manuscripts/{id}/referees/ann")
    _ = reinvite(outsider, id, "ann")
    _ = outsider.delete("/coauthorships/ann/zed")
    _ = outsider.delete("/referees/ann/account")
    _ = outsider.put("/editors/ann", "")
    _ = outsider.delete("/editors/ann")
    _ = identify(outsider, "ann", "zed")
  }
}

test "nobody else can tell that a referee has reported, not even on the same panel" {
  set_time_limit(5m)
  two_worlds.run(with_server, worlds => {
    chief = log_in("chief")
    put_person(chief, "zed", "Lima")
    (ann, bo) = (new_referee(chief, "ann", ["bees"]), new_referee(chief, "bo", ["bees"]))
    author = new_referee(chief, "author", ["bees"])
    id = enter(chief, ["zed", "author"], ["bees"], 2)
    for referee in [ann, bo] { expect answer(referee, id, "accept").status() == 204 }
    expect not bo.get("/me/offers/{id}").body.contains("ann")
    outsiders = [bo, author, anonymous()]
    _ = worlds.secretly(owner: ann, outsiders, () => report(ann, id))
    pry(outsiders, id)
  })
}

test "nobody else on a revision can tell that a referee reported on the earlier round" {
  set_time_limit(5m)
  two_worlds.run(with_server, worlds => {
    chief = log_in("chief")
    ann = new_referee(chief, "ann", ["bees"])
    (first, outsiders) = manuscript_with_outsiders(chief)
    expect answer(ann, first, "accept").status() == 204
    expect report(outsiders[1], first).status() == 204
    _ = worlds.secretly(owner: ann, outsiders, () => report(ann, first, "Unsound."))

    second = revise(chief, first, ["zed", "author"], panel_size: 4)
    for referee in outsiders[..2] {
      expect referee.get("/me/offers/{second}").int_at("round") == 2
    }

    pry(outsiders, second)
  })
}

// Enters a manuscript with seats for all, and returns its id and those who must learn nothing of
// its other referees: one with an offer, one who has accepted, an author and a stranger.
fn manuscript_with_outsiders(chief: TestClient) -> (Text, List<TestClient>) {
  put_person(chief, "zed", "Lima")
  (bo, cy) = (new_referee(chief, "bo", ["bees"]), new_referee(chief, "cy", ["bees"]))
  author = new_referee(chief, "author", ["bees"])
  id = enter(chief, ["zed", "author"], ["bees"], 4)
  expect answer(cy, id, "accept").status() == 204
  (id, [bo, cy, author, anonymous()])
}

test "nobody else can tell that a referee was asked" {
  set_time_limit(5m)
  two_worlds.run(with_server, worlds => {
    chief = log_in("chief")
    (id, outsiders) = manuscript_with_outsiders(chief)
    ann = new_referee(chief, "ann", ["bees"])
    _ = worlds.secretly(owner: ann, outsiders, () => chief.post("/manuscripts/{id}/advance", ""))
    pry(outsiders, id)
  })
}

test "nobody else can tell that a referee was asked again" {
  set_time_limit(5m)
  two_worlds.run(with_server, worlds => {
    chief = log_in("chief")
    ann = new_referee(chief, "ann", ["bees"])
    (id, outsiders) = manuscript_with_outsiders(chief)
    expect answer(ann, id, "decline").status() == 204
    _ = worlds.secretly(owner: ann, outsiders, () => reinvite(chief, id, "ann"))
    pry(outsiders, id)
  })
}

type Ending = accepts | declines | is_removed | has_a_conflict

test "nobody else can tell what became of a referee's offer" {
  set_time_limit(5m)
  ending = each(Ending.all)
  two_worlds.run(with_server, worlds => {
    chief = log_in("chief")
    ann = new_referee(chief, "ann", ["bees"])
    (id, outsiders) = manuscript_with_outsiders(chief)
    _ = worlds.secretly(owner: ann, outsiders, () => match ending {
      :accepts => answer(ann, id, "accept")
      :declines => answer(ann, id, "decline")
      :is_removed => chief.delete("/manuscripts/{id}/referees/ann")
      :has_a_conflict => chief.post("/coauthorships", `{"people":["ann","zed"],"on":"2027-01-01"}`)
    })

    pry(outsiders, id)
  })
}

// An acceptance takes back Bo's offer, and a decline brings Di one, so they do learn that much.
test "those whom an answer affects can't tell whose it was" {
  set_time_limit(5m)
  verb = each("accept", "decline")
  two_worlds.run(with_server, worlds => {
    chief = log_in("chief")
    put_person(chief, "zed", "Lima")
    [ann, bo, cy, di] = ["ann", "bo", "cy", "di"].map(name => {
      enroll(chief, name, ["bees"], acceptances: 1)
      client = sign_up(name)
      expect link_account(chief, name, name).status() == 200
      client
    }) else panic("there are four")

    id = enter(chief, ["zed"], ["bees"], 1)
    expect at_stage(chief, id, "offered") == ["ann", "bo", "cy"]
    _ = worlds.secretly_either(
      owner: ann,
      outsiders: [bo, di],
      () => answer(ann, id, verb),
      () => answer(cy, id, verb),
    )

    expect bo.get("/me/offers").int_at("items.size") == if verb == "accept" { 0 } else { 1 }
    expect di.get("/me/offers").int_at("items.size") == if verb == "accept" { 0 } else { 1 }
    pry([bo, di], id)
  })
}

// ## Generated histories

test "the rules hold after every step of any history" (steps: history.Steps) {
  set_time_limit(5m)
  with_server(() => history.play(steps))
}

// Few generated histories would otherwise have a returning referee for long.
test "the rules hold after every step of any history that starts with a revision" (
  steps: [history.Step; 10],
) {
  set_time_limit(5m)
  opening: List<history.Step> = [:report(0), :revise(0, none)]
  with_server(() => history.play(opening + steps))
}

// Few would otherwise ask someone again after something else has changed.
test "the rules hold when those who dropped out are asked again, whatever happened in between" (
  steps: [history.Step; 4],
) {
  set_time_limit(5m)
  opening: List<history.Step> = [:decline(0), :remove(0), :decline(1)]
  ending: List<history.Step> = [:reinvite_dropout(2), :reinvite_dropout(1), :reinvite_dropout(0)]
  with_server(() => history.play(opening + steps + ending))
}

// Few would otherwise come back to a referee who has paused.
test "a pause lasts until the referee ends it, whatever happens in between" (
  steps: [history.Step; 4],
  limit: history.Few,
) {
  set_time_limit(5m)
  opening: List<history.Step> = [:set_availability(1, 2, true)]
  ending: List<history.Step> = [:set_availability(1, limit, none), :set_availability(1, 2, false)]
  with_server(() => history.play(opening + steps + ending))
}

test "the rules hold through months in which nobody answers" {
  set_time_limit(5m)
  with_server(() => history.play([history.Step.wait_a_week; 16]))
}

// Generated histories seldom remove the very coauthorship that kept someone off a paper.
test "the rules hold when a conflict with an author turns out to be a mistake" {
  who = each(1..7)
  with_server(() => history.play([:accept(0), :write_together(0, who), :remove_coauthorship(1)]))
}

// ## Every route

// Each "customer" is one referee. Editors serve them all.
fn set_up_customer(name: Str) -> Customer {
  passwords =
    json.object().put("old_password", "{name} password").put("new_password", "{name} password")
  expect sign_up(name).post("/password", passwords.finish()).status() == 200
  (referee, editor, chief) = (log_in(name), sign_up("{name}-editor"), log_in("chief"))
  expect chief.put("/editors/{name}-editor", "").status() == 204
  enroll(chief, name, ["{name} studies"], limit: 5)
  expect link_account(chief, name, name).status() == 200
  put_person(chief, "{name}-friend", "{name} college")
  expect identify(chief, "{name}-editor", "{name}-friend").status() == 204
  put_coauthors(chief, [name, "{name}-friend"], "2026-01-01")
  expect chief.delete("/coauthorships/{name}/{name}-friend?on=2026-01-01").status() == 204
  put_coauthors(chief, [name, "{name}-friend"], "2001-01-01")

  // This leaves the referee a manuscript at each stage.
  ids = List.filled_by(5, _ => enter(chief, ["{name}-friend"], ["{name} studies"], 1))
  for id in ids[..2] { expect answer(referee, id, "accept").status() == 204 }
  expect report(referee, ids[0], "A report by {name}").status() == 204
  expect answer(referee, ids[2], "decline").status() == 204
  expect chief.delete("/manuscripts/{ids[3]}/referees/{name}").status() == 200
  _ = revise(chief, ids[3], ["{name}-friend"], ["{name} studies"])
  expect answer(referee, ids[4], "decline").status() == 204
  expect reinvite(chief, ids[4], name).status() == 200
  Customer {
    people: [referee],
    staff: [chief],
    staff_only: ["/editors/*", "/people/*", "/coauthorships/*", "/referees/*", "/manuscripts/*"],
    leavers: [(editor, chief.new_request("DELETE", "/editors/{name}-editor", ""))],
  }
}

test "each route keeps referees apart, and out of the editors' records" {
  set_time_limit(5m)
  access_test.run(with_server, set_up_customer)
}

// This sends thousands of generated requests, and fails if one breaks a rule in rules.stet, causes
// a panic or gets a 500.
test "no sequence of requests breaks a rule" (seed: request_search.Seed) {
  set_time_limit(5m)
  request_search.run(with_server, seed, set_up_customer)
}
