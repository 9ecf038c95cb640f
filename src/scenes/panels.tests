// When a panel is complete.
import server/scenarios { wait }
import ./support/openings { with_journal }
import ./support/scene {
  answer, at_stage, candidate, enroll, enroll_with_account, enter, manuscript_form, put_person,
  report,
}

with scenarios

test "a full panel keeps looking for a reader of its last subject, and for nobody else" {
  with_journal(chief => {
    ann = enroll_with_account(chief, "ann", ["ants"])
    cy = enroll_with_account(chief, "cy", ["bees"])
    enroll(chief, "bo", ["ants"])
    id = enter(chief, ["zed"], ["ants", "bees"], 1)
    expect answer(ann, id, "accept").status() == 204
    shown = chief.get("/manuscripts/{id}")
    expect shown.text_at("status") == "searching" and shown.int_at("empty_seats") == 0
    expect shown.json_at("subjects_without_reader") == `["bees"]`
    expect at_stage(chief, id, "not_needed") == ["bo"]

    expect answer(cy, id, "accept").status() == 204
    expect chief.get("/manuscripts/{id}").text_at("status") == "complete"

    // When Ann gives the review back, Bo is needed after all.
    expect answer(ann, id, "decline").status() == 204
    expect chief.get("/manuscripts/{id}").json_at("panel") == `["cy"]`
    expect at_stage(chief, id, "offered") == ["bo"]
  })
}

test "a panel isn't complete once its reader turns out not to know the subject" {
  with_journal(chief => {
    ann = enroll_with_account(chief, "ann", ["ants", "bees"])
    enroll(chief, "bo", ["bees"])
    id = enter(chief, ["zed"], ["ants", "bees"], 1)
    expect answer(ann, id, "accept").status() == 204
    expect chief.put("/referees/ann/subjects", `{"subjects":["ants"]}`).status() == 200
    expect chief.get("/manuscripts/{id}").json_at("subjects_without_reader") == `["bees"]`
    wait(5s)
    expect at_stage(chief, id, "offered") == ["bo"]
  })
}

test "a reader keeps their seat when the subject is corrected to one that they don't know" {
  with_journal(chief => {
    ann = enroll_with_account(chief, "ann", ["bees"], limit: 3, earlier: none)
    bo = enroll_with_account(chief, "bo", ["ants"], limit: 3, earlier: none)
    id = enter(chief, ["zed"], ["bees"], 2)
    expect answer(ann, id, "accept").status() == 204

    corrected = chief.put("/manuscripts/{id}", manuscript_form(["zed"], ["ants"], 2))
    expect corrected.json_at("panel") == `["ann"]` and corrected.int_at("empty_seats") == 1
    expect corrected.json_at("subjects_without_reader") == `["ants"]`
    expect chief.get("/manuscripts/{id}/candidates").int_at("items.size") == 1
    expect candidate(chief, id, "bo", "standing") == "offered"

    expect answer(bo, id, "accept").status() == 204
    shown = chief.get("/manuscripts/{id}")
    expect shown.text_at("status") == "complete" and shown.json_at("panel") == `["ann","bo"]`
  })
}

test "a closed manuscript's panel follows today's records" {
  with_journal(chief => {
    ann = enroll_with_account(chief, "ann", ["bees"], limit: 3, earlier: none)
    id = enter(chief, ["zed"], ["bees"], 1)
    expect answer(ann, id, "accept").status() == 204 and report(ann, id).status() == 204
    expect chief.post("/manuscripts/{id}/close", "").status() == 200

    put_person(chief, "ann", "Lima")
    shown = chief.get("/manuscripts/{id}")
    expect shown.text_at("status") == "closed" and shown.json_at("panel") == "[]"
    expect shown.int_at("empty_seats") == 1
    expect shown.json_at("subjects_without_reader") == `["bees"]`
    expect shown.text_at("invitations.0.stage") == "reported"
    expect shown.text_at("invitations.0.report.comments") == "Sound."
    expect shown.text_at("invitations.0.conflict.kind") == "colleague"

    put_person(chief, "ann", "Oslo")
    expect chief.get("/manuscripts/{id}").json_at("panel") == `["ann"]`
  })
}
