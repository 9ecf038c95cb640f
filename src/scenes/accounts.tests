// Signing in, and what the chief says about accounts.
import server/scenarios { anonymous, kill, start }
import ./support/openings { with_server }
import ./support/scene { enroll_with_account, identify, log_in, new_editor, put_person, sign_up }

with scenarios

test "only the chief appoints and dismisses editors" {
  with_server(() => {
    (chief, eve, bo) = (log_in("chief"), sign_up("eve"), sign_up("bo"))
    expect chief.put("/editors/eve", "").status() == 204
    put_person(eve, "ann", "Oslo")
    expect eve.put("/editors/bo", "").status() == 403
    expect bo.put("/editors/bo", "").status() == 403
    expect chief.delete("/editors/chief").status() == 403
    expect chief.delete("/editors/eve").status() == 204
    expect eve.put("/people/ann", `{"name":"Ann","workplaces":[]}`).status() == 403
  })
}

test "only the chief says who an account is" {
  with_server(() => {
    chief = log_in("chief")
    eve = new_editor(chief, "eve")
    put_person(chief, "eve", "Oslo")
    for name in ["eve", "chief"] {
      expect identify(eve, name, "eve").status() == 403
      expect identify(chief, name, "eve").status() == 204
      expect identify(eve, name, none).status() == 403
    }

    expect identify(chief, "nobody", "eve").status() == 404
    unknown = identify(chief, "eve", "nobody")
    expect unknown.status() == 400 and unknown.text_at("error") == "unknown_person"
    expect chief.put("/editors/eve/person", `{}`).status() == 400
    for _ in 0..2 { expect identify(chief, "eve", none).status() == 204 }
  })
}

test "a new password replaces the old one" {
  with_server(() => {
    body = `{"old_password":"ann password","new_password":"a better password"}`
    expect sign_up("ann").post("/password", body).status() == 200
    expect anonymous().post("/login", "name=ann&password=ann+password", :form).status() == 401
    expect anonymous().post("/login", "name=ann&password=a+better+password", :form).status() == 200
  })
}

test "logging out ends that session alone, even after a restart" {
  with_server(() => {
    first = enroll_with_account(log_in("chief"), "ann", ["bees"], limit: 3, earlier: none)
    second = log_in("ann")
    expect first.post("/logout", "").status() == 204
    expect first.get("/me").status() == 401 and second.get("/me").status() == 200

    kill()
    start([])
    expect first.get("/me").status() == 401 and second.get("/me").status() == 200
  })
}
