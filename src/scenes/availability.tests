// A referee's limit and pause.
import server/scenarios { hour, minute, wait }
import ./support/openings { with_journal }
import ./support/scene {
  answer, at_stage, candidate, enroll_with_account, enter, report, set_availability,
}

with scenarios

test "an acceptance that fills a lowered limit takes back the other offer, until a report is in" {
  with_journal(chief => {
    ann = enroll_with_account(chief, "ann", ["bees"], limit: 2)
    (first, second) = (enter(chief, ["zed"], ["bees"], 1), enter(chief, ["zed"], ["bees"], 1))
    expect set_availability(ann, limit: 1).status() == 200
    expect answer(ann, first, "accept").status() == 204
    expect answer(ann, second, "accept").text_at("error") == "not_open"
    expect set_availability(ann, limit: 0).text_at("error") == "over_limit"
    expect report(ann, first).status() == 204
    wait(hour + minute)
    expect answer(ann, second, "accept").status() == 204
  })
}

test "an offer with no room goes to someone else, isn't a refusal, and may be made again" {
  with_journal(chief => {
    ann = enroll_with_account(chief, "ann", ["ants"], limit: 3, earlier: none)
    [a, b, c] =
      List.filled_by(3, _ => enter(chief, ["zed"], ["ants"], 1)) else panic("there are three")
    expect answer(ann, a, "accept").status() == 204
    expect set_availability(ann, limit: 2).int_at("open_offers") == 2
    _ = enroll_with_account(chief, "bo", ["ants"], limit: 3, earlier: none)
    expect answer(ann, b, "accept").status() == 204

    expect at_stage(chief, c, "no_room") == ["ann"]
    expect chief.get("/manuscripts/{c}/candidates").text_at("items.0.standing") == "at_limit"
    expect ann.get("/me").int_at("acceptance_per_thousand") == 600
    wait(5s)
    expect at_stage(chief, c, "offered") == ["bo"]
    expect answer(ann, c, "accept").status() == 409 and ann.get("/me/offers/{c}").status() == 404

    expect set_availability(ann, limit: 3).status() == 200
    expect chief.post("/manuscripts/{c}/advance", "").status() == 200
    expect at_stage(chief, c, "offered") == ["ann", "bo"]
  })
}

test "changing a limit leaves a pause as it is" {
  with_journal(chief => {
    ann = enroll_with_account(chief, "ann", ["bees"], limit: 3, earlier: none)
    expect set_availability(ann, limit: 3, is_paused: true).status() == 200
    reply = set_availability(ann, limit: 1)
    expect reply.int_at("limit") == 1 and reply.json_at("is_paused") == "true"
    expect ann.put("/me/availability", `{"limit":1,"is_paused":null}`).status() == 400
    id = enter(chief, ["zed"], ["bees"], 1)
    expect candidate(chief, id, "ann", "standing") == "paused"

    expect set_availability(ann, limit: 1, is_paused: false).status() == 200
    expect set_availability(ann, limit: 2).json_at("is_paused") == "false"
    expect chief.post("/manuscripts/{id}/advance", "").status() == 200
    expect at_stage(chief, id, "offered") == ["ann"]
  })
}

test "pausing leaves an offer open, and a limit of 0 takes it back" {
  with_journal(chief => {
    ann = enroll_with_account(chief, "ann", ["ants"], limit: 3, earlier: none)
    id = enter(chief, ["zed"], ["ants"], 1)
    expect set_availability(ann, limit: 3, is_paused: true).int_at("open_offers") == 1
    reply = set_availability(ann, limit: 0)
    expect reply.int_at("open_offers") == 0 and reply.int_at("acceptance_per_thousand") == 334
    expect at_stage(chief, id, "no_room") == ["ann"]
  })
}
