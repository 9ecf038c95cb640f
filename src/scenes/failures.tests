// What survives crashes, a bad disk and lost replies.
import server/scenarios { power_loss, start }
import ./support/openings { after_first_wave, with_journal }
import ./support/scene {
  answer, at_stage, candidate, enroll, enroll_with_account, enter, reinvite, report, revise,
  try_revising,
}

with scenarios

test "whatever fails, a referee who was asked again has the offer, and a repeat cancels no more" {
  after_first_wave((chief, id, referees) => {
    (ann, repeater) = (referees["ann"], chief.with_header("idempotency-key", "k"))
    expect answer(ann, id, "decline").status() == 204
    reply = simulate(() => reinvite(repeater, id, "ann"))
    if reply.end is :status(200) { expect candidate(chief, id, "ann", "standing") == "offered" }

    expect reinvite(repeater, id, "ann").status() == 200
    expect answer(ann, id, "decline").status() == 204
    expect reinvite(repeater, id, "ann").status() == 200
    expect at_stage(chief, id, "declined") == ["ann"]
  })
}

test "whatever fails, a round is closed together with its revision, which a repeat doesn't add to" {
  with_journal(chief => {
    enroll(chief, "ann", ["bees"])
    (first, repeater) =
      (enter(chief, ["zed"], ["bees"], 1), chief.with_header("idempotency-key", "k"))
    reply = simulate(() => try_revising(repeater, first))

    is_revised = scene.listed(chief).size == 2
    if reply.end is :status(201) { expect is_revised }
    expect at_stage(chief, first, if is_revised { "not_needed" } else { "offered" }) == ["ann"]

    second = revise(repeater, first)
    expect scene.listed(chief) == [first, second] and at_stage(chief, second, "offered") == ["ann"]
  })
}

test "whatever fails, a decline is saved together with the wave that it opens" {
  with_journal(chief => {
    ann = enroll_with_account(chief, "ann", ["bees"]).with_header("idempotency-key", "k")
    for id in ["bo", "cy", "di"] { enroll(chief, id, ["bees"]) }
    id = enter(chief, ["zed"], ["bees"], 1)
    reply = simulate(() => answer(ann, id, "decline"))

    has_declined = at_stage(chief, id, "declined") == ["ann"]
    if reply.end is :status(204) { expect has_declined }
    expect at_stage(chief, id, "offered") == if has_declined { ["bo", "cy"] } else { ["ann", "bo"] }

    expect answer(ann, id, "decline").status() == 204
    expect at_stage(chief, id, "offered") == ["bo", "cy"]
  })
}

test "whatever fails, a report that was acknowledged is kept, and a repeat doesn't change it" {
  with_journal(chief => {
    ann = enroll_with_account(chief, "ann", ["bees"])
    id = enter(chief, ["zed"], ["bees"], 1)
    expect answer(ann, id, "accept").status() == 204
    reply = simulate(() => report(ann, id, "First thoughts."))
    power_loss()
    start([])

    has_reported = at_stage(chief, id, "reported") == ["ann"]
    if reply.end is :status(204) { expect has_reported }
    expect report(ann, id, "Second thoughts.").status() == if has_reported { 409 } else { 204 }
    expect chief.get("/manuscripts/{id}").text_at("invitations.0.report.comments")
      == if has_reported { "First thoughts." } else { "Second thoughts." }
  })
}
