// Tries the built server on real sockets and files, with the largest manuscript that it takes and
// thousands of referees who all know every subject and hardly ever accept. It runs in an empty
// folder, with the program's path in PROGRAM and its address in URL.
import exec
import json
import settings
import tasks
import web

const referee_count = 5000
const author_count = 100

// Starts the server, and waits until it says that it's ready.
fn start() -> exec.Child {
  program = settings.program("PROGRAM") else panic("PROGRAM isn't set")
  options = exec.Start {
    output: :pipe,
    overrides: exec.any_environment(),
    settings: [
      exec.EnvVar { name: "CHIEF_NAME", value: "chief" },
      exec.EnvVar { name: "CHIEF_PASSWORD", value: "a long password" },
    ],
  }

  :started(server) = exec.start(program, options) else panic("the server didn't start")
  if Exec.stream(server, :output)?.next() is none { panic("the server didn't start") }
  server
}

// Fails unless the reply is a 2xx.
fn send(api: web.Client, method: Str, path: Url, body: Str = "\{}") -> web.Response {
  api.request(path, web.Request { method, body: :bytes("application/json", body) })
}

fn timed(api: web.Client, label: Str, method: Str, path: Url, body: Str = "\{}") -> web.Response {
  began = Clock.monotonic()
  reply = if method == "GET" { api.get(path) } else { send(api, method, path, body) }
  Console.print("{label}: {Clock.monotonic() - began}")
  reply
}

fn signed_in(url: Url, path: Url, name: Str) -> web.Client {
  var api = web.Client { site: web.site(url) }
  login = json.object().put("name", name).put("password", "a long password").finish()
  api.auth = web.bearer_from_secret(send(api, "POST", path, login).json().at("token").text(), url)
  api
}

fn numbered(count: Int, word: Str) -> List<Text> { List.filled_by(count, i => "{word}{i}") }

// Names that are as long as they may be.
fn long_names(count: Int, word: Str) -> List<Text> {
  numbered(count, word).map(name => name.pad_start(200, 'x'))
}

fn person(id: Str) -> Text {
  json.object().put("name", id).put("workplaces", long_names(10, "{id}-lab")).finish()
}

fn fill(chief: web.Client) {
  for id in numbered(author_count, "author") { _ = send(chief, "PUT", "/people/{id}", person(id)) }

  _ = tasks.map_index(20, lane => {
    for i in lane..referee_count by 20 {
      id = "referee{i}"
      _ = send(chief, "PUT", "/people/{id}", person(id))
      enrollment = json.object()
        .put("person", id)
        .put("subjects", long_names(50, "subject"))
        .put("limit", 1000)
        .put("earlier_refusals", 100_000)
      _ = send(chief, "POST", "/referees", enrollment.finish())
    }
  })
}

fn largest_manuscript(subjects: List<Text>, by: Str = "author") -> Text {
  json.object()
    .put("title", "t".repeat(1000))
    .put("abstract", "a".repeat(10_000))
    .put("subjects", subjects)
    .put("authors", numbered(author_count, by))
    .put("panel_size", 10)
    .finish()
}

// Takes the paper from its first round to its tenth, and has the referee report on each new one.
fn revise_to_the_limit(chief: web.Client, referee: web.Client, first: Str, form: Str, report: Str) {
  var id: Text = first
  for round in 2..=10 {
    revised =
      timed(chief, "revise to round {round}", "POST", "/manuscripts/{id}/revise", form).json()
    if revised.at("open_offers").int() != 181 { panic("a returning referee stands for 20 offers") }
    id = revised.at("id").text()
    _ = send(referee, "POST", "/me/offers/{id}/accept")
    _ = send(referee, "POST", "/me/offers/{id}/report", report)
  }

  _ = timed(chief, "a tenth round's candidates", "GET", "/manuscripts/{id}/candidates?limit=200")
  _ = timed(referee, "list reports", "GET", "/me/offers?stage=reported&limit=200")
  shown = timed(referee, "show a tenth report", "GET", "/me/offers/{id}").json()
  if shown.at("earlier_reports").items().count() != 9 { panic("an earlier report is missing") }
}

// A hundred of the largest manuscripts by the same authors, each with 200 open offers, mustn't keep
// an editor from making any kind of edit to the records of those authors and referees.
fn edit_busy_people(chief: web.Client) {
  for id in numbered(200, "referee") {
    _ = send(chief, "PUT", "/referees/{id}/subjects", `{"subjects":["bees"]}`)
  }

  var ids = List<Text>()
  for _ in 0..100 {
    entered = send(chief, "POST", "/manuscripts", largest_manuscript(["bees"])).json()
    ids.push(entered.at("id").text())
  }

  _ = timed(chief, "move a busy author", "PUT", "/people/author0", person("referee2"))
  _ = timed(chief, "move a busy referee", "PUT", "/people/referee3", person("author1"))
  _ = timed(chief, "retrain", "PUT", "/referees/referee4/subjects", `{"subjects":["bees","ants"]}`)
  for on in ["2002-02-02", "2999-01-01"] {
    people: List<Text> = ["author2", "referee5"]
    coauthorship = json.object().put("people", people).put("on", on).finish()
    _ = timed(chief, "add busy coauthors", "POST", "/coauthorships", coauthorship)
  }

  _ = timed(chief, "remove one", "DELETE", "/coauthorships/author2/referee5?on=2002-02-02")
  _ = timed(chief, "correct again", "PUT", "/manuscripts/{ids[0]}", largest_manuscript(["bees"]))
  for id in ids {
    invitations = chief.get("/manuscripts/{id}").json().at("invitations").items()
    ended = invitations.filter(it => it.at("stage").text() == "conflicted")
    if ended.map(it => it.at("referee").text()) != ["referee2", "referee3", "referee5"] {
      panic("just the new colleagues and the new coauthor lose the manuscript")
    }
  }
}

// Each correction leaves off every pair of authors, and the second puts the first ones back.
fn swap_every_author(chief: web.Client, id: Str, subjects: List<Text>) {
  for other in numbered(author_count, "other") {
    _ = send(chief, "PUT", "/people/{other}", person(other))
  }

  before = chief.get("/coauthorships/author0/author99").text()
  for by in ["other", "author"] {
    _ = timed(
      chief,
      "swap every author",
      "PUT",
      "/manuscripts/{id}",
      largest_manuscript(subjects, by),
    )
  }

  if chief.get("/coauthorships/author0/author99").text() != before {
    panic("a manuscript counts twice")
  }
}

// The referee has an offer of each of those manuscripts, so each of these steps touches them all.
fn slow_down_busy_referee(chief: web.Client, referee: web.Client) {
  if referee.get("/me").json().at("open_offers").int() < 100 { panic("the referee isn't busy") }
  id = referee.get("/me/offers").json().at("items").item(0).at("manuscript").text()
  _ = timed(referee, "decline one of many", "POST", "/me/offers/{id}/decline")
  _ = timed(chief, "ask a busy one again", "POST", "/manuscripts/{id}/referees/referee0/reinvite")
  reply = timed(referee, "leave no room", "PUT", "/me/availability", `{"limit":0}`)
  if reply.json().at("open_offers").int() != 0 { panic("an offer has no room") }
  _ = timed(chief, "unlink", "DELETE", "/referees/referee0/account")
}

fn hide_every_manuscript(chief: web.Client) {
  _ = timed(chief, "identify", "PUT", "/editors/chief/person", `{"person":"author99"}`)
  listed = timed(chief, "list none", "GET", "/manuscripts?limit=200").json().at("items").items()
  if listed.count() > 0 { panic("an editor sees their own manuscript") }
}

fn main() {
  url = settings.url("URL") else panic("URL isn't set")
  var server = start()
  (chief, referee) = (signed_in(url, "/login", "chief"), signed_in(url, "/join", "ann"))
  fill(chief)
  _ = send(chief, "PUT", "/referees/referee0/account", `{"name":"ann"}`)

  subjects = copy long_names(50, "subject")[40..]
  var ids = List<Text>()
  for _ in 0..3 {
    entered = timed(chief, "enter", "POST", "/manuscripts", largest_manuscript(subjects)).json()
    if entered.at("open_offers").int() != 200 { panic("ten seats at 5% take 200 offers") }
    ids.push(entered.at("id").text())
  }

  id = ids[0]
  _ = timed(referee, "decline", "POST", "/me/offers/{id}/decline")
  _ = timed(chief, "ask again", "POST", "/manuscripts/{id}/referees/referee0/reinvite")
  _ = timed(referee, "accept", "POST", "/me/offers/{id}/accept")
  comments = "c".repeat(100_000)
  report = json.object().put("recommendation", "reject").put("comments", comments).finish()
  _ = timed(referee, "report", "POST", "/me/offers/{id}/report", report)
  _ = timed(chief, "correct", "PUT", "/manuscripts/{id}", largest_manuscript(subjects))
  swap_every_author(chief, id, subjects)
  _ = timed(chief, "move an author", "PUT", "/people/author0", person("referee1"))
  coauthorship =
    json.object().put("people", numbered(100, "referee")).put("on", "2001-01-01").finish()
  _ = timed(chief, "add coauthors", "POST", "/coauthorships", coauthorship)
  _ = timed(chief, "candidates", "GET", "/manuscripts/{id}/candidates?limit=200")
  _ = timed(chief, "referees", "GET", "/referees?limit=200")
  _ = timed(chief, "manuscripts", "GET", "/manuscripts?limit=200")

  _ = exec.stop(server, :kill, 0s)
  server = start()
  shown = timed(chief, "show", "GET", "/manuscripts/{id}")
  if not shown.text().contains(comments) { panic("the report is lost") }
  _ = timed(chief, "close", "POST", "/manuscripts/{id}/close")
  revise_to_the_limit(chief, referee, id, largest_manuscript(subjects), report)
  _ = timed(
    chief,
    "revise an open one",
    "POST",
    "/manuscripts/{ids[1]}/revise",
    largest_manuscript(subjects),
  )
  edit_busy_people(chief)
  slow_down_busy_referee(chief, referee)
  hide_every_manuscript(chief)
  if exec.stop(server, :term, 10s) is not :exited(0) { panic("the server didn't stop cleanly") }
}
