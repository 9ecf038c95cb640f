// What outsiders can't learn about a referee. Each scene is run with and without the secret, and
// their replies have to be the same.
import server/scenarios { TestClient, anonymous }
import server/two_worlds
import ./support/openings { with_server }
import ./support/scene {
  Answers, answer, at_stage, enroll_with_account, enter, identify, log_in, put_person, reinvite,
  report, revise, try_revising,
}

with scenarios

type Ending = accepts | declines | is_removed | has_a_conflict

// Enters a manuscript with seats for all, and returns its id and those who must learn nothing of
// its other referees: one with an offer, one who has accepted, an author and a stranger.
fn manuscript_with_outsiders(chief: TestClient) -> (Text, List<TestClient>) {
  put_person(chief, "zed", "Lima")
  bo = enroll_with_account(chief, "bo", ["bees"])
  cy = enroll_with_account(chief, "cy", ["bees"])
  author = enroll_with_account(chief, "author", ["bees"])
  id = enter(chief, ["zed", "author"], ["bees"], 4)
  expect answer(cy, id, "accept").status() == 204
  (id, [bo, cy, author, anonymous()])
}

// Outsiders try the editors' routes that two_worlds can't make up requests for.
fn pry(outsiders: [TestClient], id: Str) {
  for outsider in outsiders {
    for verb in ["advance", "close"] { _ = outsider.post("/manuscripts/{id}/{verb}", "") }
    _ = try_revising(outsider, id)
    _ = outsider.delete("/manuscripts/{id}/referees/ann")
    _ = reinvite(outsider, id, "ann")
    _ = outsider.delete("/coauthorships/ann/zed")
    _ = outsider.delete("/referees/ann/account")
    _ = outsider.put("/editors/ann", "")
    _ = outsider.delete("/editors/ann")
    _ = identify(outsider, "ann", "zed")
  }
}

test "nobody else can tell that a referee has reported, not even on the same panel" {
  set_time_limit(5m)
  two_worlds.run(with_server, worlds => {
    chief = log_in("chief")
    put_person(chief, "zed", "Lima")
    ann = enroll_with_account(chief, "ann", ["bees"])
    bo = enroll_with_account(chief, "bo", ["bees"])
    author = enroll_with_account(chief, "author", ["bees"])
    id = enter(chief, ["zed", "author"], ["bees"], 2)
    for referee in [ann, bo] { expect answer(referee, id, "accept").status() == 204 }
    expect not bo.get("/me/offers/{id}").body.contains("ann")
    outsiders = [bo, author, anonymous()]
    _ = worlds.secretly(owner: ann, outsiders, () => report(ann, id))
    pry(outsiders, id)
  })
}

test "nobody else on a revision can tell that a referee reported on the earlier round" {
  set_time_limit(5m)
  two_worlds.run(with_server, worlds => {
    chief = log_in("chief")
    ann = enroll_with_account(chief, "ann", ["bees"])
    (first, outsiders) = manuscript_with_outsiders(chief)
    expect answer(ann, first, "accept").status() == 204
    expect report(outsiders[1], first).status() == 204
    _ = worlds.secretly(owner: ann, outsiders, () => report(ann, first, "Unsound."))

    second = revise(chief, first, ["zed", "author"], panel_size: 4)
    for referee in outsiders[..2] {
      expect referee.get("/me/offers/{second}").int_at("round") == 2
    }

    pry(outsiders, second)
  })
}

test "nobody else can tell that a referee was asked" {
  set_time_limit(5m)
  two_worlds.run(with_server, worlds => {
    chief = log_in("chief")
    (id, outsiders) = manuscript_with_outsiders(chief)
    ann = enroll_with_account(chief, "ann", ["bees"])
    _ = worlds.secretly(owner: ann, outsiders, () => chief.post("/manuscripts/{id}/advance", ""))
    pry(outsiders, id)
  })
}

test "nobody else can tell that a referee was asked again" {
  set_time_limit(5m)
  two_worlds.run(with_server, worlds => {
    chief = log_in("chief")
    ann = enroll_with_account(chief, "ann", ["bees"])
    (id, outsiders) = manuscript_with_outsiders(chief)
    expect answer(ann, id, "decline").status() == 204
    _ = worlds.secretly(owner: ann, outsiders, () => reinvite(chief, id, "ann"))
    pry(outsiders, id)
  })
}

test "nobody else can tell what became of a referee's offer" {
  set_time_limit(5m)
  ending = each(Ending.all)
  two_worlds.run(with_server, worlds => {
    chief = log_in("chief")
    ann = enroll_with_account(chief, "ann", ["bees"])
    (id, outsiders) = manuscript_with_outsiders(chief)
    _ = worlds.secretly(owner: ann, outsiders, () => match ending {
      :accepts => answer(ann, id, "accept")
      :declines => answer(ann, id, "decline")
      :is_removed => chief.delete("/manuscripts/{id}/referees/ann")
      :has_a_conflict => chief.post("/coauthorships", `{"people":["ann","zed"],"on":"2027-01-01"}`)
    })

    pry(outsiders, id)
  })
}

// An acceptance takes back Bo's offer, and a decline brings Di one, so they do learn that much.
test "those whom an answer affects can't tell whose it was" {
  set_time_limit(5m)
  verb = each("accept", "decline")
  two_worlds.run(with_server, worlds => {
    chief = log_in("chief")
    put_person(chief, "zed", "Lima")
    [ann, bo, cy, di] = ["ann", "bo", "cy", "di"].map(name => {
      enroll_with_account(chief, name, ["bees"], earlier: Answers { accepted: 1, refused: 1 })
    }) else panic("there are four")

    id = enter(chief, ["zed"], ["bees"], 1)
    expect at_stage(chief, id, "offered") == ["ann", "bo", "cy"]
    _ = worlds.secretly_either(
      owner: ann,
      outsiders: [bo, di],
      () => answer(ann, id, verb),
      () => answer(cy, id, verb),
    )

    expect bo.get("/me/offers").int_at("items.size") == if verb == "accept" { 0 } else { 1 }
    expect di.get("/me/offers").int_at("items.size") == if verb == "accept" { 0 } else { 1 }
    pry([bo, di], id)
  })
}
