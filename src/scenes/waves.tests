// Whom a wave asks, and when one is opened.
import server/scenarios { TestClient, day, hour, minute, wait }
import ./support/openings { with_journal }
import ./support/scene {
  Answers, answer, at_stage, enroll, enroll_with_account, enter, log_in, manuscript_form,
  put_person, set_availability,
}

with scenarios

// ## Whom it asks

// What editors are told of each expert on the manuscript, in the order of their ids.
fn offers_in_past_year(editor: TestClient, id: Str) -> List<Int> {
  shown = editor.get("/manuscripts/{id}/candidates")
  List.filled_by(shown.int_at("items.size"), i => shown.int_at("items.{i}.offers_in_past_year"))
}

test "the first wave is just enough for the seats and for each subject" {
  with_journal(chief => {
    for id in ["a1", "a2", "a3"] { enroll(chief, id, ["ants"]) }
    for id in ["b1", "b2", "b3"] { enroll(chief, id, ["Bees"]) }
    enroll(chief, "c1", ["cats"])
    id = enter(chief, ["zed"], ["ants", "bees"], 1)
    expect at_stage(chief, id, "offered") == ["a1", "a2", "b1", "b2"]

    shown = chief.get("/manuscripts/{id}")
    expect shown.text_at("status") == "searching" and shown.int_at("waves") == 1
    expect shown.json_at("subjects_without_reader") == `["ants","bees"]`
    expect shown.int_at("empty_seats") == 1
  })
}

test "offers go round, and nobody has more than they could accept" {
  with_journal(chief => {
    for id in ["a", "b", "c"] { enroll(chief, id, ["bees"], limit: 2) }
    expect at_stage(chief, enter(chief, ["zed"], ["bees"], 1), "offered") == ["a", "b"]
    expect at_stage(chief, enter(chief, ["zed"], ["bees"], 1), "offered") == ["a", "c"]
    expect at_stage(chief, enter(chief, ["zed"], ["bees"], 1), "offered") == ["b", "c"]
    expect at_stage(chief, enter(chief, ["zed"], ["bees"], 1), "offered").is_empty()
  })
}

test "a wave prefers those who meet more needs, then those asked less, then the likelier" {
  with_journal(chief => {
    // Each is sure enough that any two of them make a wave. Their ids would rank them the other
    // way.
    (likely, keen) = (Answers { accepted: 5, refused: 1 }, Answers { accepted: 20, refused: 1 })
    enroll(chief, "a-unlikely", ["bees"])
    enroll(chief, "b-asked", ["bees", "cats"], earlier: keen)
    enroll(chief, "c-likely", ["bees"], earlier: likely)
    enroll(chief, "d-likely", ["bees"], earlier: likely)
    expect at_stage(chief, enter(chief, ["zed"], ["cats"], 1), "offered") == ["b-asked"]
    expect at_stage(chief, enter(chief, ["zed"], ["bees"], 1), "offered")
      == ["c-likely", "d-likely"]

    for id in ["ant1", "ant2"] { enroll(chief, id, ["ants"], earlier: keen) }
    for id in ["dog1", "dog2"] { enroll(chief, id, ["dogs"], earlier: keen) }
    for id in ["wide1", "wide2"] { enroll(chief, id, ["ants", "dogs", "eels"]) }
    expect at_stage(chief, enter(chief, ["zed"], ["eels"], 1), "offered") == ["wide1", "wide2"]
    expect at_stage(chief, enter(chief, ["zed"], ["ants", "dogs"], 1), "offered")
      == ["wide1", "wide2"]
  })
}

test "an offer counts against its referee for a year, however it ended" {
  is_over = each(false, true)
  with_journal(chief => {
    // One id begins with another, and their counts mustn't mix.
    ann = enroll_with_account(chief, "ann", ["ants", "bees"], limit: 5)
    enroll(chief, "anna", ["bees"])
    enroll(chief, "bo", ["bees"])
    (reviewed, closed) = (enter(chief, ["zed"], ["ants"], 1), enter(chief, ["zed"], ["ants"], 1))
    expect answer(ann, reviewed, "accept").status() == 204
    expect chief.post("/manuscripts/{closed}/close", "").status() == 200
    expect offers_in_past_year(chief, closed) == [2]

    wait(365 * day + if is_over { minute } else { -minute })
    editor = log_in("chief")
    expect offers_in_past_year(editor, closed) == if is_over { [0] } else { [2] }

    id = enter(editor, ["zed"], ["bees"], 1)
    expect at_stage(editor, id, "offered") == if is_over { ["ann", "anna"] } else { ["anna", "bo"] }
    expect offers_in_past_year(editor, id) == if is_over { [1, 1, 0] } else { [2, 1, 1] }
  })
}

// ## When it opens

// Each way that a referee's chance can fall. In all but the first two, they had accepted.
type Fall =
  | declines
  | stays_silent
  | gives_back
  | is_removed
  | is_closed
  | gets_colleague
  | is_made_author

test "a decline opens the next wave, and lowers the referee's chance" {
  with_journal(chief => {
    ann = enroll_with_account(chief, "ann", ["bees"])
    di = enroll_with_account(chief, "di", ["bees"])
    for id in ["bo", "cy"] { enroll(chief, id, ["bees"]) }
    id = enter(chief, ["zed"], ["bees"], 1)
    expect answer(di, id, "accept").status() == 404 and di.get("/me/offers/{id}").status() == 404

    expect answer(ann, id, "decline").status() == 204
    expect at_stage(chief, id, "offered") == ["bo", "cy"]
    expect chief.get("/manuscripts/{id}").int_at("waves") == 2
    expect ann.get("/me").int_at("acceptance_per_thousand") == 429
    expect answer(ann, id, "accept").status() == 409 and ann.get("/me/offers/{id}").status() == 404
  })
}

test "a chance that falls because of another manuscript opens the next wave" {
  with_journal(chief => {
    ann = enroll_with_account(chief, "ann", ["bees", "cats"], limit: 3, earlier: none)
    for id in ["bo", "cy"] {
      _ = enroll_with_account(chief, id, ["bees"], limit: 3, earlier: none)
    }

    (a, b) = (enter(chief, ["zed"], ["bees"], 1), enter(chief, ["zed"], ["cats"], 1))
    _ = enroll_with_account(chief, "di", ["bees"], limit: 3, earlier: none)
    expect chief.get("/manuscripts/{a}/candidates").text_at("items.3.standing") == "in_reserve"

    expect answer(ann, b, "decline").status() == 204
    expect ann.get("/me").int_at("acceptance_per_thousand") == 250
    wait(5s)
    expect at_stage(chief, a, "offered") == ["ann", "bo", "cy", "di"]
    expect chief.get("/manuscripts/{a}").int_at("invitations.3.wave") == 2
  })
}

test "a wave is opened whatever made a chance fall" {
  cause = each(Fall.all)
  has_accepted = cause is not :declines | :stays_silent
  with_journal(chief => {
    put_person(chief, "yan", "Quito")
    ann = enroll_with_account(chief, "ann", ["bees", "cats"], limit: 3, earlier: none)
    other = enter(chief, ["yan"], ["cats"], 1)
    if has_accepted { expect answer(ann, other, "accept").status() == 204 }
    wait(14 * day - minute)

    // Ann and Bo are just enough.
    accepted = if has_accepted { 2 } else { 5 }
    enroll(chief, "bo", ["bees"], earlier: Answers { accepted, refused: 1 })
    id = enter(chief, ["zed"], ["bees"], 1)
    enroll(chief, "cy", ["bees"])
    expect chief.post("/manuscripts/{id}/advance", "").int_at("open_offers") == 2

    path = "/manuscripts/{other}"
    match cause {
      :declines | :gives_back => expect answer(ann, other, "decline").status() == 204
      :stays_silent => wait(minute)
      :is_removed => expect chief.delete("{path}/referees/ann").status() == 200
      :is_closed => expect chief.post("{path}/close", "").status() == 200
      :gets_colleague => put_person(chief, "yan", "ann lab")
      :is_made_author =>
        expect chief.put(path, manuscript_form(["ann"], ["cats"], 1)).status() == 200
    }

    wait(5s)
    expect at_stage(chief, id, "offered") == ["ann", "bo", "cy"]
  })
}

test "a manuscript with too few referees tries again within the hour, or when an editor asks" {
  with_journal(chief => {
    ann = enroll_with_account(chief, "ann", ["bees"])
    expect set_availability(ann, limit: 2, is_paused: true).status() == 200
    id = enter(chief, ["zed"], ["bees"], 1)
    expect at_stage(chief, id, "offered").is_empty()

    expect set_availability(ann, limit: 2, is_paused: false).status() == 200
    wait(hour + minute)
    expect at_stage(chief, id, "offered") == ["ann"]

    for other in ["bo", "cy"] { enroll(chief, other, ["bees"]) }
    for _ in 0..2 {
      expect chief.post("/manuscripts/{id}/advance", "").int_at("open_offers") == 2
    }
  })
}
