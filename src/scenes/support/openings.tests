// The situations that scenes about several topics start from. Each runs the real server on a
// simulated network, disk and clock.
import server/scenarios { TestClient }
import /src/main
import ./scene { answer, at_stage, enter, log_in, newcomer, put_person, report, revise }

pub fn with_server(steps: fn()) {
  scenarios.run(main.main, settings: scene.chief_settings, steps)
}

// Runs the steps with the chief signed in, and an author called zed who works in Lima.
pub fn with_journal(steps: fn(TestClient)) {
  with_server(() => {
    chief = log_in("chief")
    put_person(chief, "zed", "Lima")
    steps(chief)
  })
}

// Runs the steps once a paper with two seats has been offered to Ann, Bo and Cy, the only referees.
// The steps are given the chief, the paper's id and the referees.
pub fn after_first_wave(steps: fn(TestClient, Str, Map<Text, TestClient>)) {
  with_journal(chief => {
    var referees = Map<Text, TestClient>()
    for name in ["ann", "bo", "cy"] { referees[name] = newcomer(chief, name, ["bees"]) }
    steps(chief, enter(chief, ["zed"], ["bees"], 2), referees)
  })
}

// Runs the steps after a first round that Cy declined, and that Ann and Bo reported on. Di, Ed, Flo
// and Gus were enrolled afterward. The steps are given the chief, that round's id and the referees.
pub fn after_first_round(steps: fn(TestClient, Str, Map<Text, TestClient>)) {
  with_journal(chief => {
    var referees = Map<Text, TestClient>()
    for name in ["ann", "bo", "cy"] { referees[name] = newcomer(chief, name, ["bees"]) }
    id = enter(chief, ["zed"], ["bees"], 2)
    expect answer(referees["cy"], id, "decline").status() == 204
    for name in ["ann", "bo"] {
      expect answer(referees[name], id, "accept").status() == 204
      expect report(referees[name], id, "{name} on round 1").status() == 204
    }

    for name in ["di", "ed", "flo", "gus"] { referees[name] = newcomer(chief, name, ["bees"]) }
    steps(chief, id, referees)
  })
}

// Bo declines the second round, and Di, Ed and then Ann accept it. Returns its id.
pub fn fill_second_round(chief: TestClient, first: Str, referees: Map<Text, TestClient>) -> Text {
  id = revise(chief, first)
  expect answer(referees["bo"], id, "decline").status() == 204
  expect at_stage(chief, id, "offered") == ["ann", "di", "ed", "flo"]
  for i in 2..5 {
    expect chief.get("/manuscripts/{id}").int_at("invitations.{i}.wave") == 2
  }

  for name in ["di", "ed"] { expect answer(referees[name], id, "accept").status() == 204 }
  expect chief.get("/manuscripts/{id}").text_at("status") == "complete"
  expect at_stage(chief, id, "not_needed") == ["flo"] and at_stage(chief, id, "offered") == ["ann"]

  expect answer(referees["ann"], id, "accept").status() == 204
  id
}
