// An editor cancels a referee's answer, and sends them a new offer.
import server/scenarios { TestClient, day, hour, kill, minute, set_disk_fault, start, wait }
import ./support/openings { after_first_round, after_first_wave, fill_second_round }
import ./support/scene {
  answer, at_stage, candidate, enroll_with_account, enter, put_coauthors, reinvite, report, revise,
  set_availability,
}

with scenarios

// Expects a refusal whose message has these words, and which changes nothing.
fn expect_cannot_ask(chief: TestClient, id: Str, referee: Str, why: Str) {
  paths = ["/manuscripts/{id}", "/manuscripts/{id}/candidates", "/referees"]
  before = paths.map(path => copy chief.get(path).body)
  reply = reinvite(chief, id, referee)
  expect reply.status() == 409 and reply.text_at("error") == "cannot_ask"
  expect reply.text_at("message").contains(why)
  expect paths.map(path => copy chief.get(path).body) == before
}

test "asking a referee again cancels their decline, and they go on like any other" {
  after_first_wave((chief, id, referees) => {
    ann = referees["ann"]
    expect answer(ann, id, "decline").status() == 204
    expect candidate(chief, id, "ann", "acceptance_per_thousand") == "250"

    reply = reinvite(chief, id, "ann")
    expect reply.status() == 200 and reply.int_at("open_offers") == 3 and reply.int_at("waves") == 1
    expect candidate(chief, id, "ann", "standing") == "offered"
    expect candidate(chief, id, "ann", "acceptance_per_thousand") == "334"
    expect candidate(chief, id, "ann", "offers_in_past_year") == "1"
    expect ann.get("/me/offers").text_at("items.0.manuscript") == id
    kill()
    start([])
    expect ann.get("/me/offers").text_at("items.0.manuscript") == id

    expect answer(ann, id, "accept").status() == 204
    expect_cannot_ask(chief, id, "ann", "accepted")
    expect report(ann, id).status() == 204
    expect_cannot_ask(chief, id, "ann", "reported")
    expect chief.get("/manuscripts/{id}").json_at("panel") == `["ann"]`
    expect candidate(chief, id, "ann", "acceptance_per_thousand") == "500"
  })
}

test "asking again shows the latest wave's number, and doesn't open another" {
  after_first_wave((chief, id, referees) => {
    _ = enroll_with_account(chief, "di", ["bees"], limit: 3, earlier: none)
    expect answer(referees["ann"], id, "decline").status() == 204
    expect chief.get("/manuscripts/{id}").int_at("invitations.3.wave") == 2

    // A wave would ask Ed, who has to wait for the hourly look.
    _ = enroll_with_account(chief, "ed", ["bees"], limit: 3, earlier: none)
    expect_cannot_ask(chief, id, "ed", "only a wave")
    reply = reinvite(chief, id, "ann")
    expect reply.int_at("open_offers") == 4 and reply.int_at("waves") == 2
    expect chief.get("/manuscripts/{id}").int_at("invitations.0.wave") == 2
    wait(minute)
    expect at_stage(chief, id, "offered") == ["ann", "bo", "cy", "di"]
    wait(hour)
    expect at_stage(chief, id, "offered") == ["ann", "bo", "cy", "di", "ed"]
  })
}

test "a referee who was removed and is asked again has to accept again" {
  after_first_wave((chief, id, referees) => {
    ann = referees["ann"]
    expect answer(ann, id, "accept").status() == 204
    expect chief.delete("/manuscripts/{id}/referees/ann").status() == 200
    expect reinvite(chief, id, "ann").json_at("panel") == "[]"
    offer = ann.get("/me/offers/{id}")
    expect offer.text_at("stage") == "offered" and not offer.contains("paper.pdf")

    expect answer(ann, id, "accept").status() == 204
    expect chief.get("/manuscripts/{id}").json_at("panel") == `["ann"]`
  })
}

test "a referee whose offer expired has 14 days from being asked again" {
  after_first_wave((chief, id, referees) => {
    wait(15 * day)
    expect at_stage(chief, id, "expired") == ["ann", "bo", "cy"]
    expect reinvite(chief, id, "bo").status() == 200
    expect referees["bo"].get("/me/offers/{id}").is_time_near("answer_by", 14 * day)

    wait(13 * day)
    expect answer(referees["bo"], id, "accept").status() == 204
    expect at_stage(chief, id, "expired") == ["ann", "cy"]
  })
}

test "a second decline counts once, and only an editor can ask a third time" {
  after_first_wave((chief, id, referees) => {
    expect answer(referees["ann"], id, "decline").status() == 204
    expect reinvite(chief, id, "ann").status() == 200
    expect answer(referees["ann"], id, "decline").status() == 204
    expect candidate(chief, id, "ann", "acceptance_per_thousand") == "250"
    expect chief.post("/manuscripts/{id}/advance", "").status() == 200
    expect at_stage(chief, id, "declined") == ["ann"]
    expect reinvite(chief, id, "ann").status() == 200
  })
}

test "a full panel refuses to ask again, and takes back an offer that was made before" {
  is_asked_first = each(false, true)
  after_first_wave((chief, id, referees) => {
    expect answer(referees["ann"], id, "decline").status() == 204
    if is_asked_first { expect reinvite(chief, id, "ann").status() == 200 }
    for name in ["bo", "cy"] { expect answer(referees[name], id, "accept").status() == 204 }

    if not is_asked_first { expect_cannot_ask(chief, id, "ann", "lacks nothing") }
    expect at_stage(chief, id, if is_asked_first { "not_needed" } else { "declined" }) == ["ann"]
    expect candidate(chief, id, "ann", "acceptance_per_thousand")
      == if is_asked_first { "334" } else { "250" }
  })
}

test "a referee's other offers don't keep them from being asked again" {
  after_first_wave((chief, id, referees) => {
    ann = referees["ann"]
    expect answer(ann, id, "decline").status() == 204
    expect set_availability(ann, limit: 1).status() == 200
    other = enter(chief, ["zed"], ["bees"], 2)
    expect reinvite(chief, id, "ann").status() == 200
    expect ann.get("/me").int_at("open_offers") == 2

    expect answer(ann, id, "accept").status() == 204
    expect at_stage(chief, other, "no_room") == ["ann"]
  })
}

test "only an editor asks again, and not during a pause, an open offer or after closing" {
  after_first_wave((chief, id, referees) => {
    (ann, bo) = (referees["ann"], referees["bo"])
    expect answer(ann, id, "decline").status() == 204
    expect set_availability(ann, limit: 3, is_paused: true).status() == 200
    expect_cannot_ask(chief, id, "ann", "paused")

    answer_by = bo.get("/me/offers/{id}").text_at("answer_by")
    wait(day)
    expect_cannot_ask(chief, id, "bo", "open offer")
    expect bo.get("/me/offers/{id}").text_at("answer_by") == answer_by
    expect reinvite(chief, id, "zed").status() == 404
    expect reinvite(chief, "unknown", "ann").status() == 404
    expect reinvite(ann, id, "ann").status() == 403

    expect set_availability(ann, limit: 3, is_paused: false).status() == 200
    expect chief.post("/manuscripts/{id}/close", "").status() == 200
    refusal = reinvite(chief, id, "ann")
    expect refusal.status() == 409 and refusal.text_at("error") == "closed"
    expect reinvite(chief, id, "zed").status() == 404
    expect at_stage(chief, id, "declined") == ["ann"]
  })
}

test "a referee who declined isn't asked again while they have a conflict" {
  after_first_wave((chief, id, referees) => {
    expect answer(referees["ann"], id, "decline").status() == 204
    put_coauthors(chief, ["ann", "zed"], "2026-01-01")
    expect candidate(chief, id, "ann", "standing") == "declined"
    expect_cannot_ask(chief, id, "ann", "conflict")

    expect chief.delete("/coauthorships/ann/zed").status() == 204
    expect reinvite(chief, id, "ann").status() == 200
  })
}

test "a referee who declined isn't asked again while they're at their limit" {
  after_first_wave((chief, id, referees) => {
    (ann, other) = (referees["ann"], enter(chief, ["zed"], ["bees"], 2))
    expect answer(ann, id, "decline").status() == 204
    expect answer(ann, other, "accept").status() == 204
    expect set_availability(ann, limit: 1).status() == 200
    expect_cannot_ask(chief, id, "ann", "limit")

    expect report(ann, other).status() == 204
    expect reinvite(chief, id, "ann").status() == 200
  })
}

test "a referee who no longer knows any of the subjects isn't asked again" {
  after_first_wave((chief, id, referees) => {
    expect answer(referees["ann"], id, "decline").status() == 204
    expect chief.put("/referees/ann/subjects", `{"subjects":["cats"]}`).status() == 200
    expect_cannot_ask(chief, id, "ann", "lacks nothing")
  })
}

test "someone who dropped out of an earlier round isn't asked again" {
  after_first_round((chief, first, _) => {
    second = revise(chief, first)
    expect candidate(chief, second, "cy", "standing") == "declined"
    expect_cannot_ask(chief, second, "cy", "earlier round")
    expect reinvite(chief, first, "cy").text_at("error") == "closed"
  })
}

test "an answer that was canceled doesn't keep a referee from the next round" {
  after_first_wave((chief, id, referees) => {
    for name in ["ann", "bo"] { expect answer(referees[name], id, "decline").status() == 204 }
    expect reinvite(chief, id, "ann").status() == 200
    expect at_stage(chief, revise(chief, id), "offered") == ["ann", "cy"]
  })
}

test "a returning referee is asked again for a complete panel, and that offer runs out too" {
  after_first_round((chief, first, referees) => {
    second = fill_second_round(chief, first, referees)
    expect reinvite(chief, second, "bo").text_at("status") == "complete"
    wait(14 * day - minute)
    expect at_stage(chief, second, "offered") == ["bo"]
    wait(2 * minute)
    expect at_stage(chief, second, "expired") == ["bo"]
  })
}

test "a referee can be asked again from their deadline, even if that wasn't saved yet" {
  after_first_wave((chief, id, referees) => {
    wait(14 * day - minute)
    expect_cannot_ask(chief, id, "ann", "open offer")
    set_disk_fault(:full)
    wait(2 * minute)
    set_disk_fault(:ok)
    expect candidate(chief, id, "ann", "standing") == "offered"
    expect reinvite(chief, id, "ann").status() == 200
    expect referees["ann"].get("/me/offers/{id}").is_time_near("answer_by", 14 * day)

    wait(hour)
    expect at_stage(chief, id, "expired") == ["bo", "cy"]
  })
}
