// The requests and checks that scenes about several topics share.
import json
import time
import server/scenarios { Reply, TestClient, anonymous, as_user }

pub const chief_settings: [Str] = ["CHIEF_NAME=chief", "CHIEF_PASSWORD=chief password"]

// How long it is until this time, which is in UTC and written as 2027-03-04T00:01.
pub fn until(when: Str) -> Duration {
  (time.parse("{when}:00Z") else panic("that's a time")) - Clock.now()
}

// ## Accounts

pub fn sign_up(name: Str) -> TestClient {
  as_user(name).with_login(anonymous().post("/join", "name={name}&password={name}+password", :form))
}

pub fn log_in(name: Str) -> TestClient {
  as_user(name)
    .with_login(anonymous().post("/login", "name={name}&password={name}+password", :form))
}

pub fn new_editor(chief: TestClient, name: Str) -> TestClient {
  editor = sign_up(name)
  expect chief.put("/editors/{name}", "").status() == 204
  editor
}

// Says which person the account with this name is.
pub fn identify(chief: TestClient, name: Str, person: Str?) -> Reply {
  chief.put(
    "/editors/{name}/person",
    "\{\"person\":{person.map(id => json.quote(id)) else "null"}}",
  )
}

// ## People and referees

pub fn put_person(editor: TestClient, id: Str, workplace: Str) {
  workplaces: List<Text> = [workplace]
  body = json.object().put("name", "Dr {id}").put("workplaces", workplaces).finish()
  expect editor.put("/people/{id}", body).status() == 200
}

pub fn put_coauthors(editor: TestClient, people: List<Text>, on: Str) {
  body = json.object().put("people", people).put("on", on).finish()
  expect editor.post("/coauthorships", body).status() == 204
}

// How a referee answered before they were enrolled.
pub data Answers { accepted: Int, refused: Int }

const even_chance = Answers { accepted: 2, refused: 1 }

// Enrolls a referee who works alone, at "{id} lab". Their chance is 500 in a thousand by default,
// and 334 with `earlier: none`.
pub fn enroll(
  editor: TestClient,
  id: Str,
  subjects: List<Text>,
  limit: Int = 2,
  earlier: Answers? = even_chance,
) {
  put_person(editor, id, "{id} lab")
  var form = json.object().put("person", id).put("subjects", subjects).put("limit", limit)
  if earlier is some(it) {
    form = form.put("earlier_acceptances", it.accepted).put("earlier_refusals", it.refused)
  }

  expect editor.post("/referees", form.finish()).status() == 201
}

// Also gives them an account, and returns them signed in.
pub fn enroll_with_account(
  editor: TestClient,
  id: Str,
  subjects: List<Text>,
  limit: Int = 2,
  earlier: Answers? = even_chance,
) -> TestClient {
  referee = sign_up(id)
  enroll(editor, id, subjects, limit, earlier)
  expect link_account(editor, id, id).status() == 200
  referee
}

pub fn set_availability(referee: TestClient, limit: Int, is_paused: Bool? = none) -> Reply {
  var form = json.object().put("limit", limit)
  if is_paused is some(said) { form = form.put("is_paused", said) }
  referee.put("/me/availability", form.finish())
}

pub fn link_account(editor: TestClient, id: Str, name: Str) -> Reply {
  editor.put("/referees/{id}/account", json.object().put("name", name).finish())
}

// `verb` is "accept" or "decline".
pub fn answer(referee: TestClient, id: Str, verb: Str) -> Reply {
  referee.post("/me/offers/{id}/{verb}", "")
}

pub fn report(referee: TestClient, id: Str, comments: Str = "Sound.") -> Reply {
  body = json.object().put("recommendation", "minor_revision").put("comments", comments).finish()
  referee.post("/me/offers/{id}/report", body)
}

// ## Manuscripts

pub fn manuscript_form(authors: List<Text>, subjects: List<Text>, panel_size: Int) -> Text {
  json.object()
    .put("title", "A paper by {authors.join(" and ")}")
    .put("link", "https://example.org/paper.pdf")
    .put("authors", authors)
    .put("subjects", subjects)
    .put("panel_size", panel_size)
    .finish()
}

// Enters a manuscript, and returns its id.
pub fn enter(
  editor: TestClient,
  authors: List<Text>,
  subjects: List<Text>,
  panel_size: Int,
) -> Text {
  reply = editor.post("/manuscripts", manuscript_form(authors, subjects, panel_size))
  expect reply.status() == 201
  reply.text_at("id")
}

// Corrects the manuscript to list these authors.
pub fn list_authors(chief: TestClient, id: Str, authors: List<Text>) {
  expect chief.put("/manuscripts/{id}", manuscript_form(authors, ["bees"], 1)).status() == 200
}

pub fn try_revising(
  editor: TestClient,
  id: Str,
  authors: List<Text> = ["zed"],
  subjects: List<Text> = ["bees"],
  panel_size: Int = 2,
) -> Reply {
  editor.post("/manuscripts/{id}/revise", manuscript_form(authors, subjects, panel_size))
}

// Revises a manuscript, and returns the id of the new round.
pub fn revise(
  editor: TestClient,
  id: Str,
  authors: List<Text> = ["zed"],
  subjects: List<Text> = ["bees"],
  panel_size: Int = 2,
) -> Text {
  reply = try_revising(editor, id, authors, subjects, panel_size)
  expect reply.status() == 201
  reply.text_at("id")
}

pub fn reinvite(editor: TestClient, id: Str, referee: Str) -> Reply {
  editor.post("/manuscripts/{id}/referees/{referee}/reinvite", "")
}

// ## What's shown

// The referees whose invitation to review the manuscript is at this stage.
pub fn at_stage(editor: TestClient, id: Str, stage: Str) -> List<Text> {
  reply = editor.get("/manuscripts/{id}")
  var found = List<Text>()
  for i in 0..reply.int_at("invitations.size") {
    if reply.text_at("invitations.{i}.stage") == stage {
      found.push(reply.text_at("invitations.{i}.referee"))
    }
  }

  found
}

// A field of what editors are told about this candidate for the manuscript, without any quotes.
pub fn candidate(editor: TestClient, id: Str, referee: Str, field: Str) -> Text {
  reply = editor.get("/manuscripts/{id}/candidates")
  for i in 0..reply.int_at("items.size") {
    if reply.text_at("items.{i}.referee") == referee {
      return reply.json_at("items.{i}.{field}").replace(`"`, "")
    }
  }

  panic("they aren't a candidate")
}

// The round and the comments of each report in a list of earlier ones.
pub fn reports_at(reply: Reply, path: Str) -> List<(Int, Text)> {
  List.filled_by(reply.int_at("{path}.size"), i => {
    (reply.int_at("{path}.{i}.round"), reply.text_at("{path}.{i}.comments"))
  })
}

// Expects each of the editors' routes for this manuscript to answer as for an unknown id.
pub fn expect_hidden(editor: TestClient, id: Str, referee: Str) {
  unknown = try_each_route(editor, "unknown", referee)
  expect unknown.all(((status, _)) => status == 404)
  expect try_each_route(editor, id, referee) == unknown
}

fn try_each_route(editor: TestClient, id: Str, referee: Str) -> List<(Int, Text)> {
  replies = [
    editor.get("/manuscripts/{id}"),
    editor.get("/manuscripts/{id}/candidates"),
    editor.put("/manuscripts/{id}", manuscript_form([referee], ["bees"], 1)),
    editor.post("/manuscripts/{id}/revise", manuscript_form([referee], ["bees"], 1)),
    editor.post("/manuscripts/{id}/advance", ""),
    editor.delete("/manuscripts/{id}/referees/{referee}"),
    reinvite(editor, id, referee),
    editor.post("/manuscripts/{id}/close", ""),
  ]
  replies.map(reply => (Int(reply.status()), copy reply.body))
}

// The ids in the editor's list of manuscripts, oldest first.
pub fn listed(editor: TestClient) -> List<Text> {
  shown = editor.get("/manuscripts")
  List.filled_by(shown.int_at("items.size"), i => shown.text_at("items.{i}.id")).reversed()
}
