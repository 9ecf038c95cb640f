// Revising a paper, and who is asked about its later rounds.
import server/scenarios { Reply, TestClient, day, kill, start, wait }
import ./support/openings { after_first_round, fill_second_round, with_journal }
import ./support/scene {
  answer, at_stage, candidate, enroll_with_account, enter, manuscript_form, put_person, report,
  reports_at, revise, set_availability, try_revising,
}

with scenarios

// Expects the reply to show a new second round, and the first to be closed with its reports.
pub fn expect_second_round(chief: TestClient, first: Str, reply: Reply) {
  expect reply.status() == 201 and reply.int_at("round") == 2
  expect reply.text_at("revises") == first and not reply.contains("revised_as")
  expect reply.text_at("status") == "searching" and reply.int_at("waves") == 1
  expect reply.json_at("panel") == "[]" and reply.int_at("empty_seats") == 2

  shown = chief.get("/manuscripts/{first}")
  expect shown.text_at("status") == "closed" and shown.int_at("round") == 1
  expect shown.text_at("revised_as") == reply.text_at("id") and not shown.contains("revises")
  expect shown.contains("ann on round 1") and shown.contains("bo on round 1")
  expect chief.get("/manuscripts").body.contains(reply.body)
}

// Expects the second round to be on offer to Ann and Bo alone, as returning referees.
pub fn expect_sent_back(chief: TestClient, second: Str) {
  expect at_stage(chief, second, "offered") == ["ann", "bo"]
  expect candidate(chief, second, "cy", "standing") == "declined"
  expect candidate(chief, second, "di", "standing") == "in_reserve"
  expect candidate(chief, second, "ann", "is_returning") == "true"
  expect candidate(chief, second, "ann", "acceptance_per_thousand") == "1000"
  expect candidate(chief, second, "ann", "offers_in_past_year") == "2"
  expect chief.get("/referees/ann").int_at("acceptance_per_thousand") == 500
}

// ## Revising

test "a revision closes the earlier round, and starts with an empty panel" {
  after_first_round((chief, first, _) => {
    reply = try_revising(chief, first)
    expect_second_round(chief, first, reply)
  })
}

test "a revision that's refused changes nothing" {
  after_first_round((chief, first, _) => {
    before = chief.get("/manuscripts").body
    expect try_revising(chief, first, panel_size: 0).status() == 400
    expect try_revising(chief, first, ["nobody"]).text_at("error") == "unknown_person"
    expect chief.get("/manuscripts").body == before
  })
}

test "a round has one revision, even if it's closed, until there are ten rounds" {
  after_first_round((chief, first, _) => {
    expect chief.post("/manuscripts/{first}/close", "").status() == 200
    var ids: List<Text> = [first]
    for at in 0..9 { ids.push(revise(chief, ids[at])) }

    before = chief.get("/manuscripts").body
    for at, id in ids {
      (shown, refusal) = (chief.get("/manuscripts/{id}"), try_revising(chief, id))
      expect shown.int_at("round") == at + 1 and refusal.status() == 409
      expect refusal.text_at("error") == if at < 9 { "already_revised" } else { "too_many_rounds" }
      if at > 0 { expect shown.text_at("revises") == ids[at - 1] }
      if at < 9 { expect shown.text_at("revised_as") == ids[at + 1] }
    }

    expect chief.get("/manuscripts").body == before
  })
}

test "a revision's authors become coauthors on its day, and correcting it keeps its round" {
  after_first_round((chief, first, _) => {
    put_person(chief, "yan", "Quito")
    second = revise(chief, first, ["zed", "yan"])
    wait(day)
    third = revise(chief, second, ["zed", "yan"])
    expect chief.get("/coauthorships/yan/zed").json_at("dates") == `["2027-03-02","2027-03-01"]`

    corrected = chief.put("/manuscripts/{third}", manuscript_form(["zed"], ["bees"], 1))
    expect corrected.int_at("round") == 3 and corrected.text_at("revises") == second
  })
}

test "a review that a revision takes back makes room for the new round" {
  with_journal(chief => {
    ann = enroll_with_account(chief, "ann", ["bees"], limit: 1)
    first = enter(chief, ["zed"], ["bees"], 1)
    expect answer(ann, first, "accept").status() == 204
    expect at_stage(chief, revise(chief, first), "offered") == ["ann"]
    expect at_stage(chief, first, "not_needed") == ["ann"]
  })
}

test "a referee sees their own reports on the earlier rounds, and nobody else's" {
  after_first_round((chief, first, referees) => {
    (ann, di) = (referees["ann"], referees["di"])
    second = fill_second_round(chief, first, referees)
    review = ann.get("/me/offers/{second}")
    expect review.int_at("round") == 2
      and reports_at(review, "earlier_reports") == [(1, "ann on round 1")]
    expect review.text_at("earlier_reports.0.recommendation") == "minor_revision"
    expect di.get("/me/offers/{second}").json_at("earlier_reports") == "[]"

    for name in ["ann", "di"] {
      expect report(referees[name], second, "{name} on round 2").status() == 204
    }

    _ = revise(chief, second)
    offers = ann.get("/me/offers")
    expect offers.int_at("items.0.round") == 3
    expect reports_at(offers, "items.0.earlier_reports")
      == [(1, "ann on round 1"), (2, "ann on round 2")]

    reported = ann.get("/me/offers?stage=reported")
    for i in 0..2 {
      expect reported.int_at("items.{i}.earlier_reports.size") == i
    }

    kill()
    start([])
    expect ann.get("/me/offers").body == offers.body
  })
}

// ## Who is asked

test "a revision goes back to those who reported, who count as certain for that round alone" {
  after_first_round((chief, first, _) => {
    second = revise(chief, first)
    expect_sent_back(chief, second)
    other = enter(chief, ["zed"], ["bees"], 1)
    for id in [first, other] {
      expect candidate(chief, id, "ann", "acceptance_per_thousand") == "500"
      expect candidate(chief, id, "ann", "is_returning") == "false"
    }
  })
}

test "a returning referee who declines is replaced, and one who is slow may join a full panel" {
  after_first_round((chief, first, referees) => {
    second = fill_second_round(chief, first, referees)
    expect chief.get("/manuscripts/{second}").json_at("panel") == `["ann","di","ed"]`
  })
}

test "a third round goes to those who reported on either of the others, and never declined" {
  after_first_round((chief, first, referees) => {
    second = fill_second_round(chief, first, referees)
    for name in ["ann", "di"] { expect report(referees[name], second).status() == 204 }
    third = revise(chief, second)
    expect at_stage(chief, second, "not_needed") == ["ed", "flo"]
    expect at_stage(chief, third, "offered") == ["ann", "di"]
    for (name, standing) in [("bo", "declined"), ("cy", "declined"), ("ed", "in_reserve")] {
      expect candidate(chief, third, name, "standing") == standing
      expect candidate(chief, third, name, "is_returning") == "false"
    }

    // Offers that a revision takes back weren't left unanswered.
    expect at_stage(chief, revise(chief, third), "offered") == ["ann", "di"]
  })
}

test "a returning referee is asked despite their other offers, but not at their limit" {
  has_accepted = each(false, true)
  after_first_round((chief, first, referees) => {
    ann = referees["ann"]
    expect set_availability(ann, limit: 1).status() == 200
    expect chief.put("/referees/ann/subjects", `{"subjects":["bees","cats"]}`).status() == 200
    other = enter(chief, ["zed"], ["cats"], 2)
    if has_accepted { expect answer(ann, other, "accept").status() == 204 }

    second = revise(chief, first)
    if has_accepted {
      expect candidate(chief, second, "ann", "standing") == "at_limit"
      expect at_stage(chief, second, "offered") == ["bo", "di", "ed", "flo"]
    } else {
      expect at_stage(chief, second, "offered") == ["ann", "bo"]
      expect answer(ann, second, "accept").status() == 204
      expect at_stage(chief, other, "no_room") == ["ann"]
    }
  })
}

test "a returning referee isn't asked about a round that their colleague has joined" {
  after_first_round((chief, first, _) => {
    put_person(chief, "yan", "ann lab")
    second = revise(chief, first, ["zed", "yan"])
    expect candidate(chief, second, "ann", "standing") == "conflict"
    expect at_stage(chief, second, "offered") == ["bo", "di", "ed", "flo"]
    expect chief.get("/manuscripts/{first}").json_at("panel") == `["ann","bo"]`
  })
}

test "a returning referee who was paused is asked when the offers next fall short" {
  after_first_round((chief, first, referees) => {
    expect set_availability(referees["ann"], limit: 3, is_paused: true).status() == 200
    second = revise(chief, first)
    expect set_availability(referees["ann"], limit: 3, is_paused: false).status() == 200
    expect chief.post("/manuscripts/{second}/advance", "").status() == 200
    expect at_stage(chief, second, "offered") == ["bo", "di", "ed", "flo"]

    expect answer(referees["di"], second, "decline").status() == 204
    expect at_stage(chief, second, "offered") == ["ann", "bo", "ed", "flo"]
  })
}

test "others are added for a subject that the returning referees don't know" {
  after_first_round((chief, first, _) => {
    for name in ["ed", "flo", "gus"] {
      expect chief.put("/referees/{name}/subjects", `{"subjects":["bees","cats"]}`).status() == 200
    }

    second = revise(chief, first, subjects: ["bees", "cats"])
    expect at_stage(chief, second, "offered") == ["ann", "bo", "ed", "flo", "gus"]
  })
}

test "every returning referee is offered a single seat, until they know none of its subjects" {
  after_first_round((chief, first, _) => {
    second = revise(chief, first, panel_size: 1)
    expect at_stage(chief, second, "offered") == ["ann", "bo"]

    expect chief.put("/referees/ann/subjects", `{"subjects":["cats"]}`).status() == 200
    wait(5s)
    expect at_stage(chief, second, "not_needed") == ["ann"]
    expect at_stage(chief, revise(chief, second, panel_size: 1), "offered") == ["bo"]
  })
}

test "someone who dropped out of one round isn't asked about a later one, though they once reported" {
  standing = each("declined", "expired", "removed")
  after_first_round((chief, first, referees) => {
    second = revise(chief, first, panel_size: 10)
    match standing {
      "declined" => expect answer(referees["ann"], second, "decline").status() == 204
      "expired" => wait(14 * day)
      else => expect chief.delete("/manuscripts/{second}/referees/ann").status() == 200
    }

    third = revise(chief, second, panel_size: 10)
    for id in [third, revise(chief, third, panel_size: 10)] {
      expect candidate(chief, id, "ann", "standing") == standing
      expect candidate(chief, id, "cy", "standing") == "declined"
      expect answer(referees["ann"], id, "accept").status() == 404
    }

    expect candidate(chief, enter(chief, ["zed"], ["bees"], 10), "ann", "standing") == "offered"
  })
}

test "an earlier round's author has a conflict, but their colleague doesn't" {
  after_first_round((chief, first, _) => {
    _ = enroll_with_account(chief, "zed", ["bees"], limit: 3, earlier: none)
    put_person(chief, "yan", "Quito")
    second = revise(chief, first, ["yan"])
    put_person(chief, "di", "zed lab")
    third = revise(chief, second, ["yan"], panel_size: 10)
    for id in [second, third] {
      expect candidate(chief, id, "zed", "standing") == "conflict"
      expect candidate(chief, id, "zed", "conflict.kind") == "author"
    }

    expect candidate(chief, third, "di", "standing") == "offered"
  })
}
