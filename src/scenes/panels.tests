// When a panel is complete.
import server/scenarios { wait }
import ./support/openings { with_journal }
import ./support/scene { answer, at_stage, enroll, enroll_with_account, enter }

with scenarios

test "a full panel keeps looking for a reader of its last subject, and for nobody else" {
  with_journal(chief => {
    ann = enroll_with_account(chief, "ann", ["ants"])
    cy = enroll_with_account(chief, "cy", ["bees"])
    enroll(chief, "bo", ["ants"])
    id = enter(chief, ["zed"], ["ants", "bees"], 1)
    expect answer(ann, id, "accept").status() == 204
    shown = chief.get("/manuscripts/{id}")
    expect shown.text_at("status") == "searching" and shown.int_at("empty_seats") == 0
    expect shown.json_at("subjects_without_reader") == `["bees"]`
    expect at_stage(chief, id, "not_needed") == ["bo"]

    expect answer(cy, id, "accept").status() == 204
    expect chief.get("/manuscripts/{id}").text_at("status") == "complete"

    // When Ann gives the review back, Bo is needed after all.
    expect answer(ann, id, "decline").status() == 204
    expect chief.get("/manuscripts/{id}").json_at("panel") == `["cy"]`
    expect at_stage(chief, id, "offered") == ["bo"]
  })
}

test "a panel isn't complete once its reader turns out not to know the subject" {
  with_journal(chief => {
    ann = enroll_with_account(chief, "ann", ["ants", "bees"])
    enroll(chief, "bo", ["bees"])
    id = enter(chief, ["zed"], ["ants", "bees"], 1)
    expect answer(ann, id, "accept").status() == 204
    expect chief.put("/referees/ann/subjects", `{"subjects":["ants"]}`).status() == 200
    expect chief.get("/manuscripts/{id}").json_at("subjects_without_reader") == `["bees"]`
    wait(5s)
    expect at_stage(chief, id, "offered") == ["bo"]
  })
}
