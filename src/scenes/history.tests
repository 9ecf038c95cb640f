// Plays a history against the running server and against model.tests. After each step, it checks
// each new wave, and that editors and referees are shown what the model holds.
import json
import server/scenarios { Reply, TestClient, day, wait }
import ./support/model { Invitation, Manuscript, Model, Person }
import ./support/openings { with_server }
import ./support/scene { Answers, enter, report, revise, set_availability }

with scenarios

const people: [Str] = ["p0", "p1", "p2", "p3", "p4", "p5", "p6"]

// There are few of everything, so that steps often touch the same things.
type Who = Int where 0 <= it < 7
type Few = Int where 0 <= it < 3
type Topics = ants | bees | both

data Draft { author: Who, coauthor: Who?, topics: Topics, extra_seats: Few }

// A u8 picks from the offers, reviews, manuscripts or coauthorships that there are.
type Step =
  | accept(u8)
  | decline(u8)
  | report(u8)
  | remove(u8)
  | reinvite_dropout(u8)
  | reinvite_anyone(u8, Who)
  | enter(Draft)
  | correct(u8, Draft)
  | revise(u8, Draft?)  // With no draft, the new round is like the last.
  | close(u8)
  | move(Who, lab: Few)
  | write_together(Who, Who)
  | remove_coauthorship(u8)
  | retrain(Who, Topics)
  | set_availability(Who, limit: Few, is_paused: Bool?)
  | unlink_and_relink(Who)
  | identify_editor(Who?)
  | wait_a_week

data Journal {
  chief: TestClient,
  editor: TestClient,
  clients: Map<Text, TestClient> = Map(),
  model: Model = Model {},
}

fn play(steps: [Step]) {
  chief = scene.log_in("chief")
  var journal = Journal { chief, editor: scene.new_editor(chief, "eve") }
  for i, id in people {
    journal.enroll(id, Topics.all[i % 3].subjects(), acceptances: 2 + 3 * i)
  }

  // Most steps need a review or a report to act on, so every history starts with some.
  opening: List<Step> = [
    :enter(Draft { author: 0, coauthor: none, topics: :both, extra_seats: 2 }),
    :enter(Draft { author: 5, coauthor: 6, topics: :bees, extra_seats: 0 }),
    :accept(0),
    :report(0),
    :accept(0),
  ]

  for step in opening + steps {
    before = journal.model
    journal.take_step(step)
    journal.model.withdraw()
    wait(5s)  // for the waves that are opened in the background
    journal.check_manuscripts()
    journal.check_unprompted_waves(before)
    journal.check_prompted_waves()
    journal.check_referees()
    journal.check_editor()
  }
}

fn Topics.subjects(self) -> List<Text> {
  if self is :both { ["ants", "bees"] } else { [@name] }
}

fn Draft.authors(self) -> List<Text> {
  var authors: List<Text> = [people[@author]]
  if @coauthor is some(who) { authors.push_unique(people[who]) }
  authors
}

fn Journal.enroll(edit self, id: Str, knows: List<Text>, acceptances: Int) {
  earlier = Answers { accepted: acceptances, refused: 1 }
  @clients[id] = scene.enroll_with_account(@chief, id, knows, limit: 2, earlier)
  @model.people[id] = Person {
    lab: "{id} lab",
    knows,
    limit: 2,
    earlier_acceptances: acceptances,
    earlier_refusals: 1,
  }
}

// ## Steps

fn Journal.take_step(edit self, step: Step) {
  match step {
    :accept(pick) => if @pick("offered", pick) is some((at, who)) {
      expect scene.answer(@clients[who], @model.manuscripts[at].id, "accept").status() == 204
      @model.manuscripts[at].invitations[who].stage = "accepted"
    }
    :decline(pick) => if @pick_offer_or_review(pick) is some((at, who)) {
      expect scene.answer(@clients[who], @model.manuscripts[at].id, "decline").status() == 204
      @model.manuscripts[at].invitations[who].stage = "declined"
    }
    :report(pick) => if @pick("accepted", pick) is some((at, who)) {
      comments = "What {who} thinks of manuscript {at}"
      expect scene.report(@clients[who], @model.manuscripts[at].id, comments).status() == 204
      @model.manuscripts[at].invitations[who].stage = "reported"
      @model.manuscripts[at].invitations[who].comments = comments
    }
    :remove(pick) => if @pick_offer_or_review(pick) is some((at, who)) {
      expect @chief.delete("/manuscripts/{@model.manuscripts[at].id}/referees/{who}").status()
        == 200
      @model.manuscripts[at].invitations[who].stage = "removed"
    }
    :reinvite_dropout(pick) => if @pick_dropout(pick) is some((at, who)) { @reinvite(at, who) }
    :reinvite_anyone(pick, who) => @reinvite(pick % @model.manuscripts.size, people[who])
    :enter(draft) => {
      (authors, subjects, seats) = (draft.authors(), draft.topics.subjects(), 1 + draft.extra_seats)
      id = scene.enter(@chief, authors, subjects, seats)
      entered_on = @chief.get("/manuscripts/{id}").text_at("entered_at").first_bytes(10)
      @model.manuscripts.push(Manuscript { id, first_id: id, authors, subjects, seats, entered_on })
      @model.write_together(authors, entered_on, id)
    }
    :correct(pick, draft) => @correct(pick % @model.manuscripts.size, draft)
    :revise(pick, draft) => @revise(pick % @model.manuscripts.size, draft)
    :close(pick) => {
      edit manuscript = @model.manuscripts[pick % @model.manuscripts.size]
      expect @chief.post("/manuscripts/{manuscript.id}/close", "").status()
        == if manuscript.is_closed { 409 } else { 200 }
      manuscript.is_closed = true
    }
    :move(who, lab) => {
      // These are the labs that the first three people start in.
      scene.put_person(@chief, people[who], "p{lab} lab")
      @model.people[people[who]].lab = "p{lab} lab"
    }
    :write_together(one, other) => if one != other {
      scene.put_coauthors(@chief, [people[one], people[other]], "2027-01-01")
      @model.write_together([people[one], people[other]], "2027-01-01")
    }
    :remove_coauthorship(pick) => @remove_coauthorship(pick)
    :retrain(who, topics) => {
      body = json.object().put("subjects", topics.subjects()).finish()
      expect @chief.put("/referees/{people[who]}/subjects", body).status() == 200
      @model.people[people[who]].knows = topics.subjects()
    }
    :set_availability(who, limit, is_paused) => @set_availability(people[who], limit, is_paused)
    :unlink_and_relink(who) => @unlink_and_relink(people[who])
    :identify_editor(who) => {
      @model.editor_is = who.map(it => copy people[it])
      expect scene.identify(@chief, "eve", @model.editor_is).status() == 204
    }
    :wait_a_week => @wait_a_week()
  }
}

// A manuscript's position, and a referee whose invitation to it is at this stage.
fn Journal.pick(self, stage: Str, pick: Int) -> (Int, Text)? {
  var choices = List<(Int, Text)>()
  for at, manuscript in @model.manuscripts {
    for who in manuscript.at_stage(stage) { choices.push((at, who)) }
  }

  if choices.is_empty() { none } else { choices[pick % choices.size] }
}

fn Journal.pick_offer_or_review(self, pick: Int) -> (Int, Text)? {
  @pick(if pick % 2 == 0 { "offered" } else { "accepted" }, pick / 2)
}

// This includes those who dropped out of an earlier round.
fn Journal.pick_dropout(self, pick: Int) -> (Int, Text)? {
  var choices = List<(Int, Text)>()
  for at, manuscript in @model.manuscripts {
    for who in people {
      if @model.standing(manuscript, who) is "declined" | "expired" | "removed" {
        choices.push((at, who))
      }
    }
  }

  if choices.is_empty() { none } else { choices[pick % choices.size] }
}

fn Journal.reinvite(edit self, at: Int, who: Str) {
  manuscript = @model.manuscripts[at]
  wave = @chief.get("/manuscripts/{manuscript.id}").int_at("waves")
  reply = scene.reinvite(@chief, manuscript.id, who)
  if @model.may_be_asked_again(manuscript, who) {
    expect reply.status() == 200 and reply.int_at("waves") == wave
    @model.manuscripts[at].invitations[who] = Invitation { stage: "offered", wave }
  } else {
    expect reply.status() == 409
    expect reply.text_at("error") == if manuscript.is_closed { "closed" } else { "cannot_ask" }
  }
}

fn Journal.correct(edit self, at: Int, draft: Draft) {
  (authors, subjects, seats) = (draft.authors(), draft.topics.subjects(), 1 + draft.extra_seats)
  manuscript = @model.manuscripts[at]
  reply =
    @chief.put("/manuscripts/{manuscript.id}", scene.manuscript_form(authors, subjects, seats))
  expect reply.status() == if manuscript.is_closed { 409 } else { 200 }
  if manuscript.is_closed { return }

  @model.manuscripts[at] = Manuscript { ..manuscript, authors, subjects, seats }
  if authors.sorted() != manuscript.authors.sorted() {
    @model.write_together(authors, manuscript.entered_on, manuscript.id)
  }
}

// Revises the latest round of the paper that has a round at this position.
fn Journal.revise(edit self, at: Int, draft: Draft?) {
  former = @model.rounds(@model.manuscripts[at]).last() else panic("a manuscript has a round")
  (authors, subjects, seats) = if draft is some(it) {
    (it.authors(), it.topics.subjects(), 1 + it.extra_seats)
  } else {
    (former.authors, former.subjects, former.seats)
  }

  form = scene.manuscript_form(authors, subjects, seats)
  reply = @chief.post("/manuscripts/{former.id}/revise", form)
  expect reply.status() == if former.round == 10 { 409 } else { 201 }
  expect @chief.post("/manuscripts/{@model.manuscripts[at].id}/revise", form).status() == 409
  if former.round == 10 { return }

  for edit manuscript in @model.manuscripts {
    if manuscript.id == former.id { manuscript.is_closed = true }
  }

  id = reply.text_at("id")
  entered_on = @chief.get("/manuscripts/{id}").text_at("entered_at").first_bytes(10)
  (first_id, round) = (former.first_id, former.round + 1)
  @model.manuscripts.push(Manuscript { id, first_id, round, authors, subjects, seats, entered_on })
  @model.write_together(authors, entered_on, id)
}

fn Journal.remove_coauthorship(edit self, pick: Int) {
  recorded = @model.coauthorships.list()
  if recorded.is_empty() { return }

  mistake = recorded[pick % recorded.size]
  reply = @chief.delete("/coauthorships/{mistake.pair.0}/{mistake.pair.1}?on={mistake.on}")
  is_removed = @model.remove_coauthorship(mistake)
  expect reply.status() == if is_removed { 204 } else { 409 }
}

fn Journal.set_availability(edit self, who: Str, limit: Int, is_paused: Bool?) {
  fits = @model.count(who, "accepted") <= limit
  reply = scene.set_availability(@clients[who], limit, is_paused)
  expect reply.status() == if fits { 200 } else { 409 }
  if fits {
    @model.people[who].limit = limit
    if is_paused is some(said) { @model.people[who].is_paused = said }
  }
}

fn Journal.unlink_and_relink(self, who: Str) {
  expect @editor.delete("/referees/{who}/account").status() == 403
  expect scene.link_account(@editor, who, "eve").status() == 403
  expect @chief.delete("/referees/{who}/account").status() == 200
  expect @clients[who].get("/me/offers").status() == 403
  expect scene.link_account(@editor, who, who).status()
    == if @model.count(who, "reported") == 0 { 200 } else { 403 }
  expect scene.link_account(@chief, who, who).status() == 200
}

fn Journal.wait_a_week(edit self) {
  wait(7 * day)
  for edit manuscript in @model.manuscripts {
    for who in manuscript.invitations.keys() { manuscript.invitations[who].weeks_old += 1 }
  }

  // A session lasts 30 days, and a history can be longer.
  @chief = scene.log_in("chief")
  @editor = scene.log_in("eve")
  for id in people { @clients[id] = scene.log_in(id) }
}

// ## Checks

// The model learns of new offers here. Everything else that editors see, it has to predict.
fn Journal.check_manuscripts(edit self) {
  for at in 0..@model.manuscripts.size {
    shown = @chief.get("/manuscripts/{@model.manuscripts[at].id}")
    @take_new_offers(at, shown)

    manuscript = @model.manuscripts[at]
    expect shown.int_at("invitations.size") == manuscript.invitations.size
    for i, who in manuscript.invitations.keys().sorted() {
      expect shown.text_at("invitations.{i}.referee") == who
      expect shown.text_at("invitations.{i}.stage") == manuscript.stage_of(who)
      expect shown.int_at("invitations.{i}.wave") == manuscript.invitations[who].wave
      if manuscript.invitations[who].comments is some(comments) {
        expect shown.text_at("invitations.{i}.report.comments") == comments
      }

      expect not (manuscript.is_held_by(who) and @model.has_conflict(manuscript, who))
    }

    expect shown.int_at("round") == manuscript.round
    expect shown.text_at("status") == @model.status(manuscript)
    expect shown.json_at("panel") == json.encode(@model.panel(manuscript))
    expect shown.int_at("empty_seats") == @model.empty_seats(manuscript)
    expect shown.json_at("subjects_without_reader") == json.encode(@model.unread(manuscript))
    expect shown.int_at("open_offers") == manuscript.at_stage("offered").size
  }
}

// Each new offer goes to someone who could be asked, and whom their wave can't spare. For a
// returning referee, it's enough that the earlier waves fell short.
fn Journal.take_new_offers(edit self, at: Int, shown: Reply) {
  var invited = List<Text>()
  for i in 0..shown.int_at("invitations.size") {
    who = shown.text_at("invitations.{i}.referee")
    if shown.text_at("invitations.{i}.stage") != "offered" { continue }
    if @model.manuscripts[at].stage_of(who) == "offered" { continue }

    expect @model.may_be_asked(@model.manuscripts[at], who)
    wave = shown.int_at("invitations.{i}.wave")
    @model.manuscripts[at].invitations[who] = Invitation { stage: "offered", wave }
    invited.push(who)
  }

  manuscript = @model.manuscripts[at]
  for who in invited {
    last_wave = manuscript.invitations[who].wave
      - if @model.is_returning(manuscript, who) { 1 } else { 0 }
    others = manuscript.at_stage("offered").filter(other => {
      other != who and manuscript.invitations[other].wave <= last_wave
    })

    expect @model.is_wanted(manuscript, who, others)
  }
}

// A step that changes a manuscript's needs, ends one of its offers or lowers the chance of one
// opens a wave by itself. That wave may miss someone whom the same step freed from another
// manuscript.
fn Journal.check_unprompted_waves(self, before: Model) {
  var freed = Set<Text>()
  for at, was in before.manuscripts {
    for who in people {
      if was.is_held_by(who) and not @model.manuscripts[at].is_held_by(who) { freed.add(who) }
    }
  }

  for at, manuscript in @model.manuscripts {
    is_unchanged = before.manuscripts.get(at) is some(was)
      and before.needs(was) == @model.needs(manuscript)
      and was.at_stage("offered") == manuscript.at_stage("offered")
      and manuscript.at_stage("offered")
        .all(who => @model.chance(manuscript, who) >= before.chance(was, who))
    if not is_unchanged {
      expect @model.overlooked(manuscript).all(who => freed.has(who))
    }
  }
}

// After a look, the open offers are enough to expect a panel, or nobody is left who could help.
fn Journal.check_prompted_waves(edit self) {
  for manuscript in @model.manuscripts {
    expect @chief.post("/manuscripts/{manuscript.id}/advance", "").status()
      == if manuscript.is_closed { 409 } else { 200 }
  }

  @check_manuscripts()
  for manuscript in @model.manuscripts {
    expect @model.overlooked(manuscript).is_empty()
    @check_candidates(manuscript)
  }
}

fn Journal.check_candidates(self, manuscript: Manuscript) {
  shown = @chief.get("/manuscripts/{manuscript.id}/candidates")
  experts = people.filter(who => @model.knows_any(who, manuscript.subjects))
  expect shown.int_at("items.size") == experts.size
  for i, who in experts {
    expect shown.text_at("items.{i}.referee") == who
    expect shown.text_at("items.{i}.standing") == @model.standing(manuscript, who)
    expect shown.int_at("items.{i}.acceptance_per_thousand") == @model.chance(manuscript, who)
    expect shown.json_at("items.{i}.is_returning") == "{@model.is_returning(manuscript, who)}"
    expect shown.int_at("items.{i}.offers_in_past_year")
      == @model.manuscripts.count(it => it.invitations.has(who))
  }
}

// Each referee is within their limit, is paused if that's what they last said, and is shown their
// own open offers and no others.
fn Journal.check_referees(self) {
  for who, person in @model.people {
    expect @model.count(who, "accepted") <= person.limit
    expect @model.count(who, "accepted") < person.limit or @model.count(who, "offered") == 0
    expect @clients[who].get("/me").json_at("is_paused") == "{person.is_paused}"

    shown = @clients[who].get("/me/offers")
    listed = List.filled_by(shown.int_at("items.size"), i => shown.text_at("items.{i}.manuscript"))
    offered = @model.manuscripts.filter(it => it.stage_of(who) == "offered")
    expect listed == offered.map(it => it.id)
    for i, manuscript in offered {
      own = @model.earlier_rounds(manuscript)
        .filter_map(it => (it.round, try (try it.invitations.get(who)).comments))
      expect shown.int_at("items.{i}.round") == manuscript.round
      expect scene.reports_at(shown, "items.{i}.earlier_reports") == own
    }
  }
}

// The editor sees every manuscript but the rounds of their own papers.
fn Journal.check_editor(self) {
  var others = List<Text>()
  for manuscript in @model.manuscripts {
    if @model.editor_is is some(who) and @model.rounds(manuscript).any(it => it.authors.has(who)) {
      scene.expect_hidden(@editor, manuscript.id, manuscript.at_stage("offered").first() else who)
    } else {
      others.push(manuscript.id)
    }
  }

  expect scene.listed(@editor) == others
}

// ## Histories

test "the rules hold after every step of any history" (steps: [Step; 24]) {
  set_time_limit(5m)
  with_server(() => play(steps))
}

// Few generated histories would otherwise have a returning referee for long.
test "the rules hold after every step of any history that starts with a revision" (
  steps: [Step; 10],
) {
  set_time_limit(5m)
  opening: List<Step> = [:report(0), :revise(0, none)]
  with_server(() => play(opening + steps))
}

// Few would otherwise ask someone again after something else has changed.
test "the rules hold when those who dropped out are asked again, whatever happened in between" (
  steps: [Step; 4],
) {
  set_time_limit(5m)
  opening: List<Step> = [:decline(0), :remove(0), :decline(1)]
  ending: List<Step> = [:reinvite_dropout(2), :reinvite_dropout(1), :reinvite_dropout(0)]
  with_server(() => play(opening + steps + ending))
}

// Few would otherwise come back to a referee who has paused.
test "a pause lasts until the referee ends it, whatever happens in between" (
  steps: [Step; 4],
  limit: Few,
) {
  set_time_limit(5m)
  opening: List<Step> = [:set_availability(1, 2, true)]
  ending: List<Step> = [:set_availability(1, limit, none), :set_availability(1, 2, false)]
  with_server(() => play(opening + steps + ending))
}

test "the rules hold through months in which nobody answers" {
  set_time_limit(5m)
  with_server(() => play([Step.wait_a_week; 16]))
}

// Generated histories seldom remove the very coauthorship that kept someone off a manuscript.
test "the rules hold when a conflict with an author turns out to be a mistake" {
  who = each(1..7)
  with_server(() => play([:accept(0), :write_together(0, who), :remove_coauthorship(1)]))
}
