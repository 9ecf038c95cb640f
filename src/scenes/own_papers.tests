// An editor's own papers are hidden from them.
import tasks
import server/scenarios { TestClient, kill, start }
import ./support/openings { after_first_round, with_journal }
import ./support/scene {
  at_stage, enroll, enter, identify, manuscript_form, new_editor, put_person, revise, try_revising,
}

with scenarios

// Appoints an editor called eve, and records a person called eve, who is Zed's colleague.
fn appoint_eve(chief: TestClient) -> TestClient {
  put_person(chief, "eve", "Lima")
  new_editor(chief, "eve")
}

test "an editor can't see or change their own manuscript, open or closed" {
  is_closed = each(false, true)
  with_journal(chief => {
    eve = appoint_eve(chief)
    expect identify(chief, "eve", "eve").status() == 204
    enroll(chief, "ann", ["bees"])
    (own, other) = (enter(chief, ["eve", "zed"], ["bees"], 1), enter(chief, ["zed"], ["bees"], 1))
    if is_closed {
      expect chief.post("/manuscripts/{own}/close", "").status() == 200
    }

    paths = ["/manuscripts/{own}", "/manuscripts/{other}", "/coauthorships/eve/zed"]
    before = paths.map(path => copy chief.get(path).body)

    expect scene.listed(eve) == [other]
    expect eve.get("/manuscripts?limit=1").json_at("next") == "null"
    scene.expect_hidden(eve, own, "ann")
    form = manuscript_form(["zed", "eve"], ["bees"], 1)
    for reply in [eve.post("/manuscripts", form), eve.put("/manuscripts/{other}", form)] {
      expect reply.status() == 403 and reply.text_at("error") == "own_manuscript"
    }

    expect scene.listed(chief) == [own, other]
    expect paths.map(path => copy chief.get(path).body) == before
    expect eve.post("/manuscripts/{other}/close", "").status() == 200
  })
}

test "an editor's own manuscript stays hidden through a dismissal, until the chief clears them" {
  with_journal(chief => {
    eve = appoint_eve(chief)
    id = enter(chief, ["eve"], ["bees"], 1)
    for name in ["eve", "chief"] { expect identify(chief, name, "eve").status() == 204 }
    expect chief.delete("/editors/eve").status() == 204
    expect chief.put("/editors/eve", "").status() == 204
    kill()
    start([])

    for (name, editor) in [("eve", eve), ("chief", chief)] {
      scene.expect_hidden(editor, id, "zed")
      expect identify(chief, name, none).status() == 204
      expect scene.listed(editor) == [id]
    }
  })
}

test "repeating an earlier request doesn't show an editor what's now their own manuscript" {
  is_added_later = each(false, true)
  with_journal(chief => {
    eve = appoint_eve(chief)
    (entering, advancing) =
      (eve.with_header("idempotency-key", "enter"), eve.with_header("idempotency-key", "advance"))
    if is_added_later { expect identify(chief, "eve", "eve").status() == 204 }
    id = enter(entering, ["zed"], ["bees"], 1)
    expect advancing.post("/manuscripts/{id}/advance", "").status() == 200

    if is_added_later {
      expect chief.put("/manuscripts/{id}", manuscript_form(["eve"], ["bees"], 1)).status() == 200
    } else {
      expect identify(chief, "eve", "zed").status() == 204
    }

    expect advancing.post("/manuscripts/{id}/advance", "").status() == 404
    expect entering.post("/manuscripts", manuscript_form(["zed"], ["bees"], 1)).text_at("error")
      == "already_done"
  })
}

test "an editor who races being made an author removes nobody from their own manuscript" {
  with_journal(chief => {
    eve = appoint_eve(chief)
    expect identify(chief, "eve", "eve").status() == 204
    enroll(chief, "ann", ["bees"])
    id = enter(chief, ["zed"], ["bees"], 1)
    (corrected, removal) = simulate(
      only: [],
      () => tasks.all(
        () => chief.put("/manuscripts/{id}", manuscript_form(["eve"], ["bees"], 1)),
        () => eve.delete("/manuscripts/{id}/referees/ann"),
      ),
    )

    came_first = corrected.int_at("open_offers") == 0
    expect removal.status() == if came_first { 200 } else { 404 }
    expect at_stage(chief, id, if came_first { "removed" } else { "offered" }) == ["ann"]
  })
}

test "an editor can't revise a paper to list themselves, and sees no round of one that does" {
  after_first_round((chief, first, _) => {
    eve = appoint_eve(chief)
    expect identify(chief, "eve", "eve").status() == 204
    refusal = try_revising(eve, first, ["zed", "eve"])
    expect refusal.status() == 403 and refusal.text_at("error") == "own_manuscript"
    expect eve.get("/manuscripts/{first}").text_at("status") == "complete"

    second = revise(chief, first, ["zed", "eve"])
    expect scene.listed(eve).is_empty()
    for id in [first, second] { scene.expect_hidden(eve, id, "ann") }

    third = revise(chief, second)
    for id in [third, revise(chief, third)] { scene.expect_hidden(eve, id, "ann") }
    expect scene.listed(eve).is_empty()
  })
}

test "repeating a request doesn't show an editor the rounds before one that lists them" {
  is_by_correction = each(false, true)
  with_journal(chief => {
    eve = appoint_eve(chief)
    expect identify(chief, "eve", "eve").status() == 204
    (entering, revising) =
      (eve.with_header("idempotency-key", "enter"), eve.with_header("idempotency-key", "revise"))
    first = enter(entering, ["zed"], ["bees"], 1)
    third = revise(chief, revise(revising, first), if is_by_correction { ["zed"] } else { ["eve"] })
    if is_by_correction {
      expect chief.put("/manuscripts/{third}", manuscript_form(["eve"], ["bees"], 1)).status()
        == 200
    }

    expect try_revising(revising, first).status() == 404
    expect entering.post("/manuscripts", manuscript_form(["zed"], ["bees"], 1)).text_at("error")
      == "already_done"
  })
}
