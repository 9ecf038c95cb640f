// Which account acts for a referee, and who may change that.
import server/scenarios { TestClient }
import ./support/openings { with_journal, with_server }
import ./support/scene {
  answer, enroll, enroll_with_account, enter, identify, link_account, log_in, new_editor, report,
  set_availability, sign_up,
}

with scenarios

// Runs the steps once Ann has reported on a manuscript with two seats, and Bo has an offer of it.
// The editor ed is its author. The steps are given the chief, ed, its id, Ann and Bo.
fn with_author_as_editor(steps: fn(TestClient, TestClient, Str, TestClient, TestClient)) {
  with_journal(chief => {
    ed = new_editor(chief, "ed")
    expect identify(chief, "ed", "zed").status() == 204
    ann = enroll_with_account(chief, "ann", ["bees"], limit: 3, earlier: none)
    bo = enroll_with_account(chief, "bo", ["bees"], limit: 3, earlier: none)
    id = enter(chief, ["zed"], ["bees"], 2)
    expect answer(ann, id, "accept").status() == 204 and report(ann, id).status() == 204
    steps(chief, ed, id, ann, bo)
  })
}

test "an account acts for one referee, until an editor links another" {
  with_server(() => {
    chief = log_in("chief")
    (ann, newer) = (enroll_with_account(chief, "ann", []), sign_up("ann2"))
    enroll(chief, "bo", [])
    expect newer.get("/me").text_at("error") == "not_a_referee"
    expect link_account(chief, "bo", "ann").text_at("error") == "account_in_use"
    expect link_account(chief, "bo", "nobody").text_at("error") == "unknown_account"

    expect link_account(chief, "ann", "ann2").status() == 200
    expect newer.get("/me").text_at("person") == "ann"
    expect ann.get("/me").status() == 403
  })
}

test "an account that's unlinked loses its access, and the referee keeps their work" {
  with_journal(chief => {
    ann = enroll_with_account(chief, "ann", ["bees"], limit: 3)
    [due, reported, _] =
      List.filled_by(3, _ => enter(chief, ["zed"], ["bees"], 1)) else panic("there are three")
    for id in [due, reported] { expect answer(ann, id, "accept").status() == 204 }
    expect report(ann, reported).status() == 204
    repeater = ann.with_header("idempotency-key", "k")
    expect set_availability(repeater, limit: 3).status() == 200
    expect ann.delete("/referees/ann/account").status() == 403
    expect chief.delete("/referees/zed/account").status() == 404

    for _ in 0..2 {
      reply = chief.delete("/referees/ann/account")
      expect reply.status() == 200 and reply.json_at("has_account") == "false"
      expect reply.int_at("open_reviews") == 1 and reply.int_at("open_offers") == 1
    }

    for reply in [ann.get("/me/offers"), ann.get("/me/offers/{due}"), report(ann, due)] {
      expect reply.status() == 403 and reply.text_at("error") == "not_a_referee"
    }

    expect set_availability(repeater, limit: 3).text_at("error") == "already_done"
    expect link_account(chief, "ann", "ann").status() == 200
    expect ann.get("/me/offers/{reported}").text_at("report.comments") == "Sound."
    expect report(ann, due).status() == 204
  })
}

test "an editor can't borrow the referees of their own paper" {
  with_author_as_editor((_, ed, id, ann, bo) => {
    _ = sign_up("second")
    for referee in ["ann", "bo"] {
      for name in ["ed", "second"] { expect link_account(ed, referee, name).status() == 403 }
      expect ed.delete("/referees/{referee}/account").status() == 403
    }

    expect ann.get("/me/offers/{id}").text_at("report.comments") == "Sound."
    expect answer(bo, id, "accept").status() == 204
    refused = ed.get("/me/offers")
    expect refused.status() == 403 and refused.text_at("error") == "not_a_referee"

    // These change nothing, or are refused whoever asks.
    expect link_account(ed, "ann", "ann").status() == 200
    expect link_account(ed, "nobody", "ed").status() == 404
    expect ed.delete("/referees/nobody/account").status() == 404
    expect link_account(ed, "ann", "nobody").text_at("error") == "unknown_account"
    expect link_account(ed, "ann", "bo").text_at("error") == "account_in_use"
  })
}

test "only the chief links a referee who has reported, but any editor makes a first link" {
  with_author_as_editor((chief, ed, id, _, _) => {
    (newer, di) = (sign_up("ann2"), sign_up("di"))
    for editor in [chief, ed] {
      expect editor.delete("/referees/ann/account").status() == 200
    }

    expect link_account(ed, "ann", "ann2").status() == 403
    expect link_account(chief, "ann", "ann2").status() == 200
    expect newer.get("/me/offers/{id}").text_at("report.comments") == "Sound."

    enroll(ed, "di", ["bees"])
    expect link_account(ed, "di", "di").status() == 200
    expect link_account(ed, "di", "ann").status() == 403
    expect ed.delete("/referees/di/account").status() == 403
    expect di.get("/me").text_at("person") == "di"
  })
}

test "any editor links a referee whose link was removed, if they've never reported" {
  with_journal(chief => {
    ann = enroll_with_account(chief, "ann", ["bees"], limit: 3, earlier: none)
    id = enter(chief, ["zed"], ["bees"], 1)
    expect answer(ann, id, "accept").status() == 204
    expect set_availability(ann, limit: 3, is_paused: true).status() == 200
    expect chief.delete("/referees/ann/account").status() == 200

    newer = sign_up("ann2")
    linked = link_account(new_editor(chief, "ed"), "ann", "ann2")
    expect linked.status() == 200
    expect linked.json_at("is_paused") == "true" and linked.int_at("open_reviews") == 1
    expect report(ann, id).status() == 403 and report(newer, id).status() == 204
  })
}
