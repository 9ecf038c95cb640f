// The tests that try every route, and find a new one by themselves. The server's other tests are in
// scenes/, with a file for each topic.
import json
import server/access_test { Customer }
import server/request_search
import server/scenarios
import ./scenes/support/openings { with_server }
import ./scenes/support/scene {
  answer, enroll, enter, identify, link_account, log_in, put_coauthors, put_person, reinvite,
  report, revise, sign_up,
}

with scenarios

// Each "customer" is one referee. Editors serve them all.
fn set_up_customer(name: Str) -> Customer {
  passwords =
    json.object().put("old_password", "{name} password").put("new_password", "{name} password")
  expect sign_up(name).post("/password", passwords.finish()).status() == 200
  (referee, editor, chief) = (log_in(name), sign_up("{name}-editor"), log_in("chief"))
  expect chief.put("/editors/{name}-editor", "").status() == 204
  enroll(chief, name, ["{name} studies"], limit: 5)
  expect link_account(chief, name, name).status() == 200
  put_person(chief, "{name}-friend", "{name} college")
  expect identify(chief, "{name}-editor", "{name}-friend").status() == 204
  put_coauthors(chief, [name, "{name}-friend"], "2026-01-01")
  expect chief.delete("/coauthorships/{name}/{name}-friend?on=2026-01-01").status() == 204
  put_coauthors(chief, [name, "{name}-friend"], "2001-01-01")

  // This leaves the referee a manuscript at each stage.
  ids = List.filled_by(5, _ => enter(chief, ["{name}-friend"], ["{name} studies"], 1))
  for id in ids[..2] { expect answer(referee, id, "accept").status() == 204 }
  expect report(referee, ids[0], "A report by {name}").status() == 204
  expect answer(referee, ids[2], "decline").status() == 204
  expect chief.delete("/manuscripts/{ids[3]}/referees/{name}").status() == 200
  _ = revise(chief, ids[3], ["{name}-friend"], ["{name} studies"])
  expect answer(referee, ids[4], "decline").status() == 204
  expect reinvite(chief, ids[4], name).status() == 200
  Customer {
    people: [referee],
    staff: [chief],
    staff_only: ["/editors/*", "/people/*", "/coauthorships/*", "/referees/*", "/manuscripts/*"],
    leavers: [(editor, chief.new_request("DELETE", "/editors/{name}-editor", ""))],
  }
}

test "each route keeps referees apart, and out of the editors' records" {
  set_time_limit(5m)
  access_test.run(with_server, set_up_customer)
}

// This sends thousands of generated requests, and fails if one breaks a rule in rules.stet, causes
// a panic or gets a 500.
test "no sequence of requests breaks a rule" (seed: request_search.Seed) {
  set_time_limit(5m)
  request_search.run(with_server, seed, set_up_customer)
}
