// What editors are told about why people were passed over.
import server/scenarios
import ./support/openings { with_journal }
import ./support/scene {
  answer, enroll, enroll_with_account, enter, put_coauthors, put_person, set_availability,
}

with scenarios

test "editors see where each expert stands" {
  with_journal(chief => {
    enroll(chief, "busy", ["bees"], limit: 1)
    _ = enter(chief, ["zed"], ["bees"], 1)
    for id in ["coauthor", "colleague", "g1", "g2", "g3", "writer"] { enroll(chief, id, ["bees"]) }
    put_coauthors(chief, ["zed", "coauthor"], "2026-01-01")
    put_person(chief, "colleague", "Lima")
    enroll(chief, "full", ["bees"], limit: 0)
    enroll(chief, "unrelated", ["cats"])
    away = enroll_with_account(chief, "away", ["bees"])
    expect set_availability(away, limit: 1, is_paused: true).status() == 200
    ann = enroll_with_account(chief, "ann", ["ants"])
    enroll(chief, "ant-man", ["ants"])
    id = enter(chief, ["zed", "writer"], ["ants", "bees"], 1)
    expect answer(ann, id, "accept").status() == 204

    shown = chief.get("/manuscripts/{id}/candidates")
    standings = List.filled_by(shown.int_at("items.size"), i => {
      "{shown.text_at("items.{i}.referee")} {shown.text_at("items.{i}.standing")}"
    })

    expect standings == [
      "ann accepted",
      "ant-man not_needed",
      "away paused",
      "busy has_other_offers",
      "coauthor conflict",
      "colleague conflict",
      "full at_limit",
      "g1 offered",
      "g2 offered",
      "g3 in_reserve",
      "writer conflict",
    ]
    expect shown.json_at("items.4.conflict")
      == `{"kind":"coauthor","author":"zed","last_on":"2026-01-01"}`
    expect shown.json_at("items.5.conflict")
      == `{"kind":"colleague","author":"zed","workplace":"lima"}`
    expect shown.json_at("items.10.conflict") == `{"kind":"author"}`
    expect chief.get("/manuscripts/{id}/candidates?subject=Ants").int_at("items.size") == 2
    expect chief.get("/manuscripts/{id}/candidates?subject=bees&limit=1").text_at("items.0.referee")
      == "away"
  })
}
