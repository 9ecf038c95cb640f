// The situations that scenes about several topics start from. Each runs the real server on a
// simulated network, disk and clock.
import server/scenarios { TestClient }
import /src/main
import ./scene { answer, at_stage, enroll_with_account, enter, log_in, put_person, report, revise }

pub fn with_server(steps: fn()) {
  scenarios.run(main.main, settings: scene.chief_settings, steps)
}

// Runs the steps with the chief signed in, and an author called zed who works in Lima.
pub fn with_journal(steps: fn(TestClient)) {
  with_server(() => {
    chief = log_in("chief")
    put_person(chief, "zed", "Lima")
    steps(chief)
  })
}

// Adds referees who know bees, and have a limit of 3 and no earlier answers.
fn enroll_experts(chief: TestClient, names: [Str], edit referees: Map<Text, TestClient>) {
  for name in names {
    referees[name] = enroll_with_account(chief, name, ["bees"], limit: 3, earlier: none)
  }
}

// Runs the steps once a manuscript with two seats has been offered to Ann, Bo and Cy, the only
// referees. The steps are given the chief, the manuscript's id and the referees.
pub fn after_first_wave(steps: fn(TestClient, Str, Map<Text, TestClient>)) {
  with_journal(chief => {
    var referees = Map<Text, TestClient>()
    enroll_experts(chief, ["ann", "bo", "cy"], edit referees)
    steps(chief, enter(chief, ["zed"], ["bees"], 2), referees)
  })
}

// Runs the steps after a first round that Cy declined, and that Ann and Bo reported on. Di, Ed, Flo
// and Gus were enrolled afterward. The steps are given the chief, that round's id and the referees.
pub fn after_first_round(steps: fn(TestClient, Str, Map<Text, TestClient>)) {
  with_journal(chief => {
    var referees = Map<Text, TestClient>()
    enroll_experts(chief, ["ann", "bo", "cy"], edit referees)
    id = enter(chief, ["zed"], ["bees"], 2)
    expect answer(referees["cy"], id, "decline").status() == 204
    for name in ["ann", "bo"] {
      expect answer(referees[name], id, "accept").status() == 204
      expect report(referees[name], id, "{name} on round 1").status() == 204
    }

    enroll_experts(chief, ["di", "ed", "flo", "gus"], edit referees)
    steps(chief, id, referees)
  })
}

// Bo declines the second round, and Di, Ed and then Ann accept it. Returns its id.
pub fn fill_second_round(chief: TestClient, first: Str, referees: Map<Text, TestClient>) -> Text {
  id = revise(chief, first)
  expect answer(referees["bo"], id, "decline").status() == 204
  expect at_stage(chief, id, "offered") == ["ann", "di", "ed", "flo"]
  for i in 2..5 {
    expect chief.get("/manuscripts/{id}").int_at("invitations.{i}.wave") == 2
  }

  for name in ["di", "ed"] { expect answer(referees[name], id, "accept").status() == 204 }
  expect chief.get("/manuscripts/{id}").text_at("status") == "complete"
  expect at_stage(chief, id, "not_needed") == ["flo"] and at_stage(chief, id, "offered") == ["ann"]

  expect answer(referees["ann"], id, "accept").status() == 204
  id
}
