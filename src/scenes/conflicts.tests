// Conflicts of interest, whether they come before an offer or after it.
import server/scenarios { day, move_clock, wait }
import ./support/openings { with_journal }
import ./support/scene {
  answer, at_stage, enroll, enroll_with_account, enter, manuscript_form, put_coauthors, put_person,
  report,
}

with scenarios

type NewConflict =
  | referee_moves
  | author_moves
  | coauthorship_found
  | joint_manuscript
  | made_author

test "authors, their colleagues and their recent coauthors aren't asked" {
  with_journal(chief => {
    for id in ["author", "colleague", "recent", "long-ago"] { enroll(chief, id, ["bees"]) }
    put_person(chief, "colleague", " LIMA")
    put_coauthors(chief, ["zed", "recent"], "2023-03-01")
    put_coauthors(chief, ["zed", "long-ago"], "2023-02-28")
    expect at_stage(chief, enter(chief, ["author", "zed"], ["bees"], 3), "offered") == ["long-ago"]
  })
}

test "a conflict that comes up later takes the manuscript away at once, and someone else is asked" {
  (cause, has_accepted) = (each(NewConflict.all), each(false, true))
  with_journal(chief => {
    ann = enroll_with_account(chief, "ann", ["bees"])
    for id in ["bo", "cy"] { enroll(chief, id, ["bees"]) }
    id = enter(chief, ["zed"], ["bees"], 1)
    if has_accepted { expect answer(ann, id, "accept").status() == 204 }

    match cause {
      :referee_moves => put_person(chief, "ann", "Lima")
      :author_moves => put_person(chief, "zed", "ann lab")
      :coauthorship_found => put_coauthors(chief, ["zed", "ann"], "2025-01-01")
      :joint_manuscript => _ = enter(chief, ["ann", "zed"], ["ants"], 1)
      :made_author =>
        expect chief.put("/manuscripts/{id}", manuscript_form(["ann"], ["bees"], 1)).status() == 200
    }

    expect ann.get("/me/offers/{id}").status() == 404 and answer(ann, id, "accept").status() == 409
    expect at_stage(chief, id, "conflicted") == ["ann"]
    wait(5s)
    expect at_stage(chief, id, "offered") == ["bo", "cy"]
  })
}

test "a report is kept, but its writer is off the panel for as long as they have a conflict" {
  with_journal(chief => {
    ann = enroll_with_account(chief, "ann", ["bees"])
    enroll(chief, "bo", ["bees"])
    id = enter(chief, ["zed"], ["bees"], 1)
    expect answer(ann, id, "accept").status() == 204 and report(ann, id).status() == 204

    put_coauthors(chief, ["zed", "ann"], "2025-01-01")
    shown = chief.get("/manuscripts/{id}")
    expect shown.text_at("status") == "searching" and shown.contains("Sound.")
    expect shown.text_at("invitations.0.conflict.kind") == "coauthor"
    wait(5s)
    expect at_stage(chief, id, "offered") == ["bo"]

    expect chief.delete("/coauthorships/zed/ann").status() == 204
    wait(5s)
    expect chief.get("/manuscripts/{id}").text_at("status") == "complete"
    expect at_stage(chief, id, "offered").is_empty()
  })
}

// The proof about conflicts leaves this case out.
test "a coauthorship that's recent again because the clock was set back still ends the offer" {
  with_journal(chief => {
    ann = enroll_with_account(chief, "ann", ["bees"])
    put_coauthors(chief, ["zed", "ann"], "2023-03-01")
    wait(day)
    id = enter(chief, ["zed"], ["bees"], 1)
    expect at_stage(chief, id, "offered") == ["ann"]

    move_clock(-day)
    expect answer(ann, id, "accept").text_at("error") == "not_open"
    expect chief.post("/manuscripts/{id}/advance", "").status() == 200
    expect at_stage(chief, id, "conflicted") == ["ann"]
  })
}
