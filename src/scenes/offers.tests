// How an offer goes, up to its report, its deadline or its removal.
import server/scenarios { day, kill, minute, set_disk_fault, start, wait }
import ./support/openings { with_journal }
import ./support/scene { answer, at_stage, enroll, enroll_with_account, enter, report }

with scenarios

test "a referee fetches an offer, accepts it and reports" {
  with_journal(chief => {
    ann = enroll_with_account(chief, "ann", ["bees"])
    id = enter(chief, ["zed"], ["bees"], 1)
    offers = ann.get("/me/offers")
    expect offers.text_at("items.0.manuscript") == id and not offers.contains("paper.pdf")
    expect report(ann, id).text_at("error") == "not_due"

    expect answer(ann, id, "accept").status() == 204
    expect ann.get("/me/offers").int_at("items.size") == 0
    expect ann.get("/me/offers?stage=accepted").contains("paper.pdf")
    expect chief.get("/manuscripts/{id}").text_at("status") == "complete"

    expect report(ann, id, "Count the bees again.").status() == 204
    expect report(ann, id).status() == 409 and answer(ann, id, "decline").status() == 409
    expect ann.get("/me/offers/{id}").text_at("report.recommendation") == "minor_revision"
    shown = chief.get("/manuscripts/{id}")
    expect shown.text_at("invitations.0.report.comments") == "Count the bees again."
    expect shown.text_at("status") == "complete"
  })
}

test "offers that get no answer run out after 14 days, even across a restart" {
  with_journal(chief => {
    ann = enroll_with_account(chief, "ann", ["bees"])
    for id in ["bo", "cy", "di"] { enroll(chief, id, ["bees"]) }
    id = enter(chief, ["zed"], ["bees"], 1)
    expect ann.get("/me/offers/{id}").is_time_near("answer_by", 14 * day)
    wait(14 * day - minute)
    expect at_stage(chief, id, "offered") == ["ann", "bo"]

    kill()
    start([])
    wait(2 * minute)
    expect at_stage(chief, id, "expired") == ["ann", "bo"]
    expect at_stage(chief, id, "offered") == ["cy", "di"]
    expect answer(ann, id, "accept").text_at("error") == "not_open"
    expect ann.get("/me").int_at("acceptance_per_thousand") == 429
  })
}

test "an offer ends at its deadline, even if that can't be saved yet" {
  with_journal(chief => {
    ann = enroll_with_account(chief, "ann", ["bees"])
    enroll(chief, "bo", ["bees"])
    id = enter(chief, ["zed"], ["bees"], 1)
    wait(14 * day - minute)
    set_disk_fault(:full)
    wait(2 * minute)
    expect ann.get("/me/offers").int_at("items.size") == 0
    set_disk_fault(:ok)
    expect answer(ann, id, "accept").status() == 409
  })
}

test "a referee whom an editor removes is replaced, and isn't asked again" {
  with_journal(chief => {
    ann = enroll_with_account(chief, "ann", ["bees"])
    enroll(chief, "bo", ["bees"])
    id = enter(chief, ["zed"], ["bees"], 1)
    expect answer(ann, id, "accept").status() == 204
    expect chief.delete("/manuscripts/{id}/referees/ann").text_at("status") == "searching"
    expect at_stage(chief, id, "offered") == ["bo"]
    expect report(ann, id).status() == 409 and ann.get("/me/offers/{id}").status() == 404
  })
}
