// The editors' records of people and referees.
import server/scenarios { anonymous }
import ./support/openings { with_server }
import ./support/scene { enroll_with_account, log_in, put_person, set_availability, sign_up }

with scenarios

test "an editor records a person, with one spelling for each workplace" {
  with_server(() => {
    chief = log_in("chief")
    body = `{"name":"Ann","workplaces":["Oslo  University"," oslo university"]}`
    expect chief.put("/people/ann", body).json_at("workplaces") == `["oslo university"]`
    expect chief.put("/people/ann", `{"name":"Ann"}`).status() == 400
    expect chief.put("/people/Ann", body).status() == 404
    expect sign_up("ann").put("/people/ann", body).status() == 403
    expect anonymous().put("/people/ann", body).status() == 401
  })
}

test "people are listed a page at a time" {
  with_server(() => {
    chief = log_in("chief")
    for id in ["cy", "ann", "bo"] { put_person(chief, id, "Oslo") }
    first = chief.get("/people?limit=2")
    expect first.text_at("items.1.id") == "bo"
    second = chief.get("/people?from={first.text_at("next")}")
    expect second.json_at("items") == "[{chief.get("/people/cy").body}]"
    expect second.json_at("next") == "null"
  })
}

test "a known person is enrolled once, and then states their own limit" {
  with_server(() => {
    chief = log_in("chief")
    body = `{"person":"ann","subjects":[],"limit":9}`
    expect chief.post("/referees", body).text_at("error") == "unknown_person"
    ann = enroll_with_account(chief, "ann", ["Bees"])
    expect chief.post("/referees", body).text_at("error") == "already_enrolled"
    expect ann.get("/me").json_at("subjects") == `["bees"]`

    expect set_availability(ann, limit: -1).status() == 400
    expect set_availability(ann, limit: 5).status() == 200
    expect chief.put("/referees/ann/subjects", `{"subjects":["Ants"]}`).int_at("limit") == 5
    expect chief.get("/referees").json_at("items.0.subjects") == `["ants"]`
  })
}
