// These tests break each rule on purpose. The routes never do, so nothing else would notice if a
// rule were weakened.
import time
import server/saved_state
import ./coauthorships
import ./state { Invitation, Manuscript, Person, Referee, Report, Search, Stage }

const today = Moment.from_seconds(1_800_000_000)  // 2027-01-15

// The name of the rule that stops `user` from making this edit, or "" if none does.
fn broken_by(user: Str, make_edit: fn(edit State)) -> Text {
  before = journal()
  role = if user == "chief" { 2 } else if user.starts_with("editor") { 1 } else { 0 }
  var after = copy before, tx = saved_state.fake_tx(user, today, role)
  make_edit(edit after)
  saved_state.run_rules(before, after, edit tx)
  tx.broken_rule?.text() else ""
}

fn journal() -> State {
  var state = State {}
  for person in ["author", "ann", "bo", "cy", "coauthor", "successor"] {
    move(edit state, person, "{person}'s lab")
  }

  move(edit state, "colleague", "authors-lab")
  coauthorships.record(edit state, ["author", "coauthor"], time.date(today))
  for id in ["ann", "bo", "cy", "colleague", "coauthor", "author"] {
    state.referees.put(id, Referee { subjects: ["bees"], limit: 1, account: "{id}'s account" })
  }

  for id in ["first", "second"] { put_manuscript(edit state, id, ["author"]) }
  put_manuscript(edit state, "old", ["author"])
  put_invitation(edit state, "first", "ann", :accepted)
  put_invitation(edit state, "second", "ann", :offered)
  put_invitation(edit state, "second", "bo", :offered)
  for id in ["first", "second"] { put_invitation(edit state, id, "cy", :offered) }
  put_invitation(edit state, "old", "bo", :declined)
  put_invitation(edit state, "old", "ann", :reported)
  put_report(edit state, "old", "Sound.")
  state.identities.put("editor and author", "author")

  // Each of these two papers' referees is named for how their first round ended.
  for id in ["stalled", "round 1"] { put_manuscript(edit state, id, ["author"]) }
  close(edit state, "round 1")
  for stage in [Stage.declined, Stage.expired, Stage.removed, Stage.not_needed, Stage.reported] {
    move(edit state, stage.name, "oslo")
    state.referees.put(stage.name, Referee { subjects: ["bees"], limit: 1 })
    for id in ["stalled", "round 1"] { put_invitation(edit state, id, stage.name, stage) }
  }

  put_revision(edit state, "round 2", ["round 1"], "successor")
  state
}

fn put_manuscript(edit state: State, id: Str, authors: List<Text>) {
  state.searches.put(id, Search {})
  state.manuscripts.put(id, Manuscript {
    title: "On bees",
    abstract: "",
    link: none,
    subjects: ["bees"],
    authors,
    panel_size: 1,
    entered_at: today,
  })
}

fn put_revision(edit state: State, id: Str, earlier_rounds: List<Text>, author: Str = "author") {
  put_manuscript(edit state, id, [author])
  state.manuscripts.put(id, Manuscript { ..state.manuscript(id), earlier_rounds })
}

fn close(edit state: State, id: Str) {
  expect state.manuscripts.update(id, it => it.is_closed = true)
}

fn put_invitation(edit state: State, manuscript: Str, referee: Str, stage: Stage) {
  state.invitations.put((manuscript, referee), Invitation { stage, wave: 1, offered_at: today })
}

fn put_report(edit state: State, manuscript: Str, comments: Str) {
  state.reports.put((manuscript, "ann"), Report {
    recommendation: :accept,
    comments,
    sent_at: today,
  })
}

fn move(edit state: State, person: Str, workplace: Str) {
  state.people.put(person, Person { name: "Someone", workplaces: names.workplaces([workplace]) })
}

fn edit_referee(edit state: State, id: Str, change: fn(edit Referee)) {
  expect state.referees.update(id, change)
}

fn link(edit state: State, id: Str, account: Text?) {
  edit_referee(edit state, id, it => it.account = account)
}

test "only an editor keeps the records" {
  rule = "only an editor keeps the records"
  expect broken_by("editor", state => move(edit state, "ann", "oslo")) == ""
  expect broken_by("ann's account", state => move(edit state, "ann", "oslo")) == rule
  expect broken_by("ann's account", state => put_manuscript(edit state, "third", ["bo"])) == rule
  expect broken_by(
    "ann's account",
    state => state.removable_papers.put(("ann", "author", time.date(today), "first"), 0),
  ) == rule
  expect broken_by(
    "ann's account",
    state => coauthorships.record(edit state, ["author", "coauthor"], time.date(today)),
  ) == rule
  expect broken_by(
    "ann's account",
    state => edit_referee(edit state, "ann", it => it.subjects.push("ants")),
  ) == rule
  expect broken_by(
    "ann's account",
    state => edit_referee(edit state, "ann", it => it.earlier_acceptances = 9),
  ) == rule
}

test "only the chief says who an account is" {
  user = each("chief", "editor")
  expect broken_by(user, state => state.identities.put("editor", "ann"))
    == if user == "chief" { "" } else { "only the chief says who an account is" }
}

test "only the chief takes a referee's account away, or hands on their reports" {
  user = each("chief", "editor")
  broken = if user == "chief" {
    ""
  } else {
    "only the chief takes a referee's account away, or hands on their reports"
  }

  expect broken_by(user, state => link(edit state, "bo", none)) == broken
  expect broken_by(user, state => link(edit state, "bo", "new account")) == broken
  expect broken_by(user, state => link(edit state, "reported", "new account")) == broken
  expect broken_by(user, state => link(edit state, "declined", "new account")) == ""
}

test "no editor changes their own manuscript" {
  user = each("editor", "editor and author")
  broken = if user == "editor" { "" } else { "no editor changes their own manuscript" }
  expect broken_by(user, state => put_manuscript(edit state, "third", ["bo", "author"])) == broken
  expect broken_by(user, state => put_manuscript(edit state, "first", ["bo"])) == broken
  expect broken_by(user, state => state.set_stage("first", "ann", :removed)) == broken
  expect broken_by(user, state => state.set_stage("old", "bo", :offered)) == broken
  expect broken_by(user, state => close(edit state, "round 2")) == broken
}

test "coauthorship goes both ways" {
  on = time.date(today)
  expect broken_by("editor", state => coauthorships.record(edit state, ["ann", "bo"], on)) == ""
  expect broken_by("editor", state => state.coauthors.put(("ann", "bo"), on))
    == "coauthorship goes both ways"
}

test "a paper's rounds form one line, and only the latest is open" {
  rule = "a paper's rounds form one line, and only the latest is open"
  (is_closed, skips_first) = (each(false, true), each(false, true))
  expect broken_by("editor", state => {
    if is_closed { close(edit state, "round 2") }
    put_revision(
      edit state,
      "round 3",
      if skips_first { ["round 2"] } else { ["round 1", "round 2"] },
    )
  }) == if is_closed and not skips_first { "" } else { rule }

  expect broken_by("editor", state => put_revision(edit state, "branch", ["round 1"])) == rule
  expect broken_by("editor", state => put_revision(edit state, "orphan", ["unknown"])) == rule
  expect broken_by("editor", state => put_manuscript(edit state, "round 1", ["author"])) == rule
  expect broken_by("editor", state => put_revision(edit state, "round 2", [])) == rule
  expect broken_by("editor", state => state.manuscripts.remove("round 1")) == rule
}

test "nobody who dropped out of a round is offered a later one" {
  rule = "nobody who dropped out of a round is offered a later one"
  referee = each("declined", "expired", "removed", "not_needed")
  expect broken_by("editor", state => put_invitation(edit state, "round 2", referee, :offered))
    == if referee == "not_needed" { "" } else { rule }
}

test "only a referee changes their limit, or pauses" {
  user = each("ann's account", "bo's account", "editor")
  broken = if user == "ann's account" {
    ""
  } else {
    "only a referee changes their limit, or pauses"
  }

  expect broken_by(user, state => edit_referee(edit state, "ann", it => it.limit = 5)) == broken
  expect broken_by(user, state => edit_referee(edit state, "ann", it => it.is_paused = true))
    == broken
}

const conflict_rule = "nobody holds a paper that they have a conflict with"

test "nobody with a conflict is offered a paper" {
  referee = each("bo", "author", "colleague", "coauthor")
  expect broken_by("editor", state => put_invitation(edit state, "first", referee, :offered))
    == if referee == "bo" { "" } else { conflict_rule }
}

test "an earlier round's author isn't offered a paper, though their colleagues and coauthors may be" {
  referee = each("author", "colleague", "coauthor")
  expect broken_by("editor", state => put_invitation(edit state, "round 2", referee, :offered))
    == if referee == "author" { conflict_rule } else { "" }
}

test "no change to the records leaves someone holding a paper that they have a conflict with" {
  expect broken_by("editor", state => move(edit state, "ann", "author's lab")) == conflict_rule
  expect broken_by("editor", state => move(edit state, "author", "bo's lab")) == conflict_rule
  expect broken_by("editor", state => put_manuscript(edit state, "first", ["ann"])) == conflict_rule
  expect broken_by(
    "editor",
    state => coauthorships.record(edit state, ["author", "ann"], time.date(today)),
  ) == conflict_rule
}

test "nobody has more reviews than their limit" {
  rule = "nobody has more reviews than their limit"
  expect broken_by("ann's account", state => state.set_stage("second", "ann", :accepted)) == rule
  expect broken_by("ann's account", state => edit_referee(edit state, "ann", it => it.limit = 0))
    == rule
}

test "nobody at their limit has an open offer" {
  rule = "nobody at their limit has an open offer"
  expect broken_by("bo's account", state => edit_referee(edit state, "bo", it => it.limit = 0))
    == rule
  expect broken_by("cy's account", state => state.set_stage("first", "cy", :accepted)) == rule
  expect broken_by("editor", state => {
    state.set_stage("second", "ann", :no_room)
    put_manuscript(edit state, "third", ["author"])
    put_invitation(edit state, "third", "ann", :offered)
  }) == rule

  expect broken_by("cy's account", state => {
    state.set_stage("first", "cy", :accepted)
    state.set_stage("second", "cy", :no_room)
  }) == ""
}

test "only the invited referee answers" {
  (user, answer) =
    (each("ann's account", "bo's account", "editor"), each(Stage.accepted, Stage.declined))
  expect broken_by(user, state => state.set_stage("second", "bo", answer))
    == if user == "bo's account" { "" } else { "only the invited referee answers" }
}

test "only an editor removes a referee" {
  user = each("editor", "bo's account")
  expect broken_by(user, state => state.set_stage("first", "ann", :removed))
    == if user == "editor" { "" } else { "only an editor removes a referee" }
}

test "only an editor cancels an answer, and for one referee at a time" {
  rule = "only an editor cancels an answer, and for one referee at a time"
  (user, referee) = (each("editor", "bo's account", ""), each("declined", "expired", "removed"))
  expect broken_by(user, state => state.set_stage("stalled", referee, :offered))
    == if user == "editor" { "" } else { rule }

  expect broken_by("editor", state => {
    state.set_stage("stalled", referee, :offered)
    state.set_stage("old", "bo", :offered)
  }) == rule

  expect broken_by("editor", state => {
    state.set_stage("stalled", referee, :offered)
    state.searches.put("stalled", Search { waves: 1 })
  }) == rule
}

test "an invitation goes through its stages in order" {
  rule = "an invitation goes through its stages in order"
  expect broken_by("editor", state => state.set_stage("old", "bo", :not_needed)) == rule
  expect broken_by("bo's account", state => state.set_stage("old", "bo", :accepted)) == rule
  expect broken_by("editor", state => state.set_stage("old", "ann", :offered)) == rule
  expect broken_by("editor", state => state.set_stage("first", "ann", :no_room)) == rule
  expect broken_by("editor", state => state.invitations.remove(("old", "bo"))) == rule
  expect broken_by("bo's account", state => put_invitation(edit state, "first", "bo", :accepted))
    == rule
}

test "a review ends with its report, which is final" {
  rule = "a review ends with its report"
  expect broken_by("ann's account", state => state.set_stage("first", "ann", :reported)) == rule
  expect broken_by("ann's account", state => put_report(edit state, "first", "Sound.")) == rule
  expect broken_by("ann's account", state => put_report(edit state, "old", "Unsound."))
    == "a report is never changed or removed"
  expect broken_by("editor", state => state.reports.remove(("old", "ann")))
    == "a report is never changed or removed"
}
