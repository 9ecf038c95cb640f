// Plays a history against the running server. After each step, it checks what editors are shown
// against its own record of what was entered, by the words of the spec.
import json
import server/scenarios { Reply, TestClient, day, wait }
import ./scene

const people: [Str] = ["p0", "p1", "p2", "p3", "p4"]
const subjects: [Str] = ["ants", "bees"]

// There are few of everything, so that steps often touch the same things.
pub type Who = Int where 0 <= it < 5
pub type Few = Int where 0 <= it < 3
pub type Topics = ants | bees | both

// The first four pick from the offers or reviews that are open.
pub type Step =
  | accept(u8)
  | decline(u8)
  | report(u8)
  | remove(u8)
  | enter(author: Who, topics: Topics, extra_seats: Few)
  | move(Who, lab: Few)
  | write_together(Who, Who)
  | retrain(Who, Topics)
  | set_limit(Who, Few)
  | wait_a_week

pub type Steps = [Step; 16]

data Person { client: TestClient, lab: Text, knows: List<Text>, limit: Int }
data Paper { id: Text, author: Text, subjects: List<Text>, seats: Int }

data Journal {
  chief: TestClient,
  people: Map<Text, Person> = Map(),
  papers: List<Paper> = [],
  coauthors: Set<(Text, Text)> = Set(),
}

pub fn play(steps: Steps) {
  var journal = Journal { chief: scene.log_in("chief") }
  for i, id in people {
    knows = Topics.all[i % 3].subjects()
    client = scene.new_referee(journal.chief, id, knows, limit: 2)
    journal.people[id] = Person { client, lab: "{id} lab", knows, limit: 2 }
  }

  journal.take_step(:enter(0, :both, 1))
  for step in steps {
    journal.take_step(step)
    wait(5s)  // for the waves that are opened in the background
    journal.check_rules()
  }
}

fn Topics.subjects(self) -> List<Text> {
  if self is :both { ["ants", "bees"] } else { [@name] }
}

// ## Steps

fn Journal.take_step(edit self, step: Step) {
  match step {
    :accept(pick) => if @pick("offered", pick) is some((id, who)) {
      has_room = @reviews_of(who) < @people[who].limit
      expect scene.answer(@people[who].client, id, "accept").status()
        == if has_room { 204 } else { 409 }
    }
    :decline(pick) => if @pick(if pick % 2 == 0 { "offered" } else { "accepted" }, pick / 2)
        is some((id, who)) {
      expect scene.answer(@people[who].client, id, "decline").status() == 204
    }
    :report(pick) => if @pick("accepted", pick) is some((id, who)) {
      expect scene.report(@people[who].client, id).status() == 204
    }
    :remove(pick) => if @pick("accepted", pick) is some((id, who)) {
      expect @chief.delete("/manuscripts/{id}/referees/{who}").status() == 200
    }
    :enter(who, topics, extra_seats) => {
      (author, seats) = (people[who], 1 + extra_seats)
      id = scene.enter(@chief, [author], topics.subjects(), seats)
      @papers.push(Paper { id, author, subjects: topics.subjects(), seats })
    }
    :move(who, lab) => {
      scene.put_person(@chief, people[who], "lab {lab}")
      @people[people[who]].lab = "lab {lab}"
    }
    :write_together(one, other) => if one != other {
      scene.put_coauthors(@chief, [people[one], people[other]], "2027-01-01")
      @coauthors.add((people[one], people[other]))
      @coauthors.add((people[other], people[one]))
    }
    :retrain(who, topics) => {
      body = json.object().put("subjects", topics.subjects()).finish()
      expect @chief.put("/referees/{people[who]}/subjects", body).status() == 200
      @people[people[who]].knows = topics.subjects()
    }
    :set_limit(who, limit) => {
      fits = @reviews_of(people[who]) <= limit
      reply = @people[people[who]].client.put("/me/availability", "\{\"limit\":{limit}}")
      expect reply.status() == if fits { 200 } else { 409 }
      if fits { @people[people[who]].limit = limit }
    }
    :wait_a_week => {
      wait(7 * day)

      // A session lasts 30 days, and a history can be longer.
      @chief = scene.log_in("chief")
      for id in people { @people[id].client = scene.log_in(id) }
    }
  }
}

// Each manuscript and referee whose invitation is at this stage.
fn Journal.at_stage(self, stage: Str) -> List<(Text, Text)> {
  @papers.flat_map(paper => scene.at_stage(@chief, paper.id, stage).map(who => (paper.id, who)))
}

fn Journal.pick(self, stage: Str, pick: Int) -> (Text, Text)? {
  choices = @at_stage(stage)
  if choices.is_empty() { none } else { choices[pick % choices.size] }
}

fn Journal.reviews_of(self, id: Str) -> Int { @at_stage("accepted").count(((_, who)) => who == id) }

// ## Rules

fn Journal.has_conflict(self, paper: Paper, who: Str) -> Bool {
  @people[who].lab == @people[paper.author].lab or @coauthors.has((who, paper.author))
}

fn Journal.check_rules(self) {
  reviews = @at_stage("accepted")
  for id, person in @people {
    expect reviews.count(((_, who)) => who == id) <= person.limit
  }

  for paper in @papers { @check_paper(paper) }
}

fn Journal.check_paper(self, paper: Paper) {
  shown = @chief.get("/manuscripts/{paper.id}")
  (offered, accepted) = (scene.listed_at(shown, "offered"), scene.listed_at(shown, "accepted"))
  expect not (offered + accepted).any(who => @has_conflict(paper, who))

  panel = accepted + scene.listed_at(shown, "reported").filter(who => not @has_conflict(paper, who))
  unread = paper.subjects.filter(subject => not panel.any(who => @people[who].knows.has(subject)))
  is_complete = panel.size >= paper.seats and unread.is_empty()
  expect shown.text_at("status") == if is_complete { "complete" } else { "searching" }
  expect shown.json_at("subjects_without_reader") == json.encode(unread)

  // Nobody holds an offer that it would be no use for them to accept.
  useful = if panel.size < paper.seats { paper.subjects } else { unread }
  expect offered.all(who => @people[who].knows.any(subject => useful.has(subject)))

  // After a look, anyone who is still in reserve isn't needed to expect a panel.
  expect @chief.post("/manuscripts/{paper.id}/advance", "").status() == 200
  candidates = @chief.get("/manuscripts/{paper.id}/candidates")
  expect @is_enough(candidates, subjects, paper.seats - panel.size)
  for subject in unread { expect @is_enough(candidates, [subject], 1) }
}

// Whether the open offers to those who know one of `topics` can expect this many acceptances, or
// else none of them is left to ask.
fn Journal.is_enough(self, candidates: Reply, topics: [Str], wanted: Int) -> Bool {
  var expected = 0, has_reserve = false
  for i in 0..candidates.int_at("items.size") {
    if not @people[candidates.text_at("items.{i}.referee")].knows.any(it => topics.has(it)) {
      continue
    }

    standing = candidates.text_at("items.{i}.standing")
    if standing == "offered" {
      expected += candidates.int_at("items.{i}.acceptance_per_thousand")
    }

    if standing == "in_reserve" { has_reserve = true }
  }

  expected >= 1000 * wanted or not has_reserve
}
