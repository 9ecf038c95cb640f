// Entering, correcting and closing a manuscript.
import server/scenarios { hour, wait }
import ./support/openings { with_journal, with_server }
import ./support/scene {
  answer, at_stage, enroll, enroll_with_account, enter, log_in, manuscript_form, put_person, report,
}

with scenarios

test "a manuscript needs known authors, a subject and a seat" {
  with_server(() => {
    chief = log_in("chief")
    put_person(chief, "zed", "Lima")
    expect chief.post("/manuscripts", manuscript_form(["zde"], ["bees"], 1)).text_at("field")
      == "authors[0]"
    expect chief.post("/manuscripts", manuscript_form([], ["bees"], 1)).status() == 400
    expect chief.post("/manuscripts", manuscript_form(["zed"], [], 1)).status() == 400
    expect chief.post("/manuscripts", manuscript_form(["zed"], ["bees"], 0)).status() == 400

    id = enter(chief, ["zed", "zed"], ["Bees", "bees "], 1)
    shown = chief.get("/manuscripts/{id}")
    expect shown.json_at("authors") == `["zed"]` and shown.json_at("subjects") == `["bees"]`
    newer = enter(chief, ["zed"], ["ants"], 1)
    expect chief.get("/manuscripts").text_at("items.0.id") == newer
  })
}

test "closing a manuscript frees its referees and keeps its reports" {
  with_journal(chief => {
    ann = enroll_with_account(chief, "ann", ["bees"])
    bo = enroll_with_account(chief, "bo", ["bees"])
    enroll(chief, "cy", ["bees"])
    id = enter(chief, ["zed"], ["bees"], 3)
    for referee in [ann, bo] { expect answer(referee, id, "accept").status() == 204 }
    expect report(ann, id).status() == 204
    expect chief.delete("/manuscripts/{id}/referees/ann").status() == 409

    expect chief.post("/manuscripts/{id}/close", "").text_at("status") == "closed"
    wait(2 * hour)
    expect at_stage(chief, id, "not_needed") == ["bo", "cy"]
    expect at_stage(chief, id, "reported") == ["ann"]
    expect bo.get("/me").int_at("open_reviews") == 0
    expect chief.post("/manuscripts/{id}/advance", "").text_at("error") == "closed"
  })
}

test "a correction clears an abstract or a link that it leaves out" {
  with_journal(chief => {
    ann = enroll_with_account(chief, "ann", ["bees"], limit: 3, earlier: none)
    fields = `"title":"Bees","authors":["zed"],"subjects":["bees"],"panel_size":1`
    extras = `"abstract":"We counted.","link":"https://example.org/a.pdf"`
    id = chief.post("/manuscripts", "\{{fields},{extras}}").text_at("id")
    expect answer(ann, id, "accept").status() == 204
    review = ann.get("/me/offers/{id}")
    expect review.text_at("abstract") == "We counted."
    expect review.text_at("link") == "https://example.org/a.pdf"

    expect chief.put("/manuscripts/{id}", "\{{fields}}").status() == 200
    for shown in [ann.get("/me/offers/{id}"), chief.get("/manuscripts/{id}")] {
      expect shown.text_at("abstract") == "" and not shown.body.contains(`"link"`)
    }

    expect at_stage(chief, id, "accepted") == ["ann"]
  })
}
