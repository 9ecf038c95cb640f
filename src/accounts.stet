// Accounts. Anyone can make one, but it opens nothing until an editor gives it a part to play.
import error
import json { Json }
import server/account { Password }
import server/http { Anyone, NoLimit, Request, Response, SignedIn }
import server/members
import server/verbs { Verbs }
import ./access { Editor }
import ./names { PersonId }
import ./people
import ./state { database }

pub fn add_routes(edit router: http.Router<Text>) {
  router.write("POST /logout", log_out)
  router.write("PUT /editors/:name", appoint_editor)
  router.write("DELETE /editors/:name", dismiss_editor)
  router.write("PUT /editors/:name/person", set_person)

  // These hash a password, so they get a longer time limit.
  router.with(members.slow, group => {
    group.write("POST /join", join)
    group.write("POST /login", log_in)
    group.write("POST /password", change_password)
  })
}

// server/members limits these two itself.
fn join(_: Anyone<NoLimit>, request: Request) -> Response {
  members.sign_up_by_name(request, database)
}

fn log_in(_: Anyone<NoLimit>, request: Request) -> Response {
  members.log_in_by_name(request, database)
}

fn log_out(caller: SignedIn<Text>, request: Request) -> Response {
  members.log_out(request, caller, database)
}

data PasswordForm is Json { old_password: Password, new_password: Password }

fn change_password(caller: SignedIn<Text>, request: Request, form: PasswordForm) -> Response {
  members.new_password(
    request,
    caller,
    form.old_password,
    form.new_password,
    database,
    (_, member) => { member.to_response() },
  )
}

fn appoint_editor(editor: Editor, request: Request, name: Str) -> Response {
  set_role(editor, request, name, access.editor_role)
}

fn dismiss_editor(editor: Editor, request: Request, name: Str) -> Response {
  set_role(editor, request, name, 0)
}

fn set_role(editor: Editor, request: Request, name: Str, role: Int) -> Response {
  access.require_chief(editor)
  database.write(request, editor, (_, tx) => {
    member = error.found(tx.members.by_name(name))
    members.set_role(edit tx, member.id, role, members.as_staff(editor), database)
    http.empty(204)
  })
}

// Null clears `person`. Leaving it out doesn't, since that slip would show an editor their own
// papers.
data IdentityForm is Json { person: PersonId?? }

fn set_person(editor: Editor, request: Request, name: Str, form: IdentityForm) -> Response {
  access.require_chief(editor)
  person = error.check_field("person", form.person, "is needed")
  database.write(request, editor, (state, tx) => {
    member = error.found(tx.members.by_name(name))
    if person is some(id) {
      if not state.people.has(id) { fail people.unknown_person("person") }

      // The replies to their earlier writes may show that person's manuscripts.
      if state.identities.get(member.id) != id { tx.withhold_stored_responses(member.id) }
      state.identities.put(member.id, id)
    } else {
      state.identities.remove(member.id)
    }

    http.empty(204)
  })
}
