// Plays any mix of coauthorships, manuscripts and removals against the running server, and against
// a plain list of every paper that wasn't removed.
import json
import server/scenarios { TestClient }
import ./support/scene { enter }
import ./support/tally { Tally }

const people: [Str] = ["ann", "bo", "cy"]
const today = "2027-03-01"
const days: [Str] = ["2001-01-01", "2026-05-01", today, "2062-05-01"]

pub type Who = Int where 0 <= it < 3
pub type Day = Int where 0 <= it < 4

// A paper is by all three people, or by all but one. A u8 picks from what there is.
pub type Step =
  | add(without: Who?, Day)
  | enter(without: Who?)
  | correct(u8, without: Who?)
  | close(u8)
  | remove(u8)

pub type Steps = [Step; 16]

type Pair = (Text, Text)
data Manuscript { id: Text, pairs: List<Pair> }

data Records {
  chief: TestClient,
  papers: List<(Pair, Text)> = [],
  open: List<Manuscript> = [],
  tallies: Map<(Pair, Text), Tally> = Map(),
}

pub fn play(steps: [Step]) {
  var records = Records { chief: scene.log_in("chief") }
  for id in people { scene.put_person(records.chief, id, "{id} lab") }
  for step in steps {
    records.take_step(step)
    records.check()
  }
}

fn authors(without: Who?) -> List<Text> {
  var found = List<Text>()
  for who, id in people {
    if without != who { found.push(id) }
  }

  found
}

fn pairs(without: Who?) -> List<Pair> {
  ids = authors(without)
  ids.flat_map(one => ids.filter(other => one < other).map(other => (one, other)))
}

fn Records.take_step(edit self, step: Step) {
  match step {
    :add(without, day) => {
      scene.put_coauthors(@chief, authors(without), days[day])
      for pair in pairs(without) { @record(pair, days[day], none) }
    }
    :enter(without) => {
      id = scene.enter(@chief, authors(without), ["bees"], 1)
      @open.push(Manuscript { id, pairs: pairs(without) })
      for pair in pairs(without) { @record(pair, today, id) }
    }
    :correct(pick, without) => if not @open.is_empty() { @correct(pick % @open.size, without) }
    :close(pick) => if not @open.is_empty() {
      closed = @open.remove(pick % @open.size)
      expect @chief.post("/manuscripts/{closed.id}/close", "").status() == 200
    }
    :remove(pick) => if not @papers.is_empty() { @remove(pick % @papers.size) }
  }
}

fn Records.record(edit self, pair: Pair, on: Str, manuscript: Str?) {
  if @tallies.get_or_insert((pair, on), Tally {}).record(manuscript) { @papers.push((pair, on)) }
}

fn Records.correct(edit self, at: Int, without: Who?) {
  (id, form) = (copy @open[at].id, scene.manuscript_form(authors(without), ["bees"], 1))
  expect @chief.put("/manuscripts/{id}", form).status() == 200
  for pair in pairs(without) {
    if not @open[at].pairs.has(pair) { @record(pair, today, id) }
  }

  @open[at].pairs = pairs(without)
}

// Two authors of an open manuscript have to be left a paper on its day.
fn Records.remove(edit self, at: Int) {
  (pair, on) = @papers[at]
  joint = @open.filter(it => on == today and it.pairs.has(pair)).map(it => it.id)
  is_needed = not joint.is_empty() and @papers.count(paper => paper == (pair, on)) == 1
  (one, other) = if at % 2 == 0 { pair } else { (pair.1, pair.0) }
  expect @chief.delete("/coauthorships/{one}/{other}?on={on}").status()
    == if is_needed { 409 } else { 204 }
  if is_needed { return }

  @tallies[(pair, on)].remove(joint)
  _ = @papers.remove(at)
}

// The days of the papers that these two wrote together, latest first.
fn Records.days_of(self, one: Str, other: Str) -> List<Text> {
  shared = @papers.filter(((pair, _)) => pair == (one, other) or pair == (other, one))
  shared.map(((_, on)) => on).sorted().reversed()
}

// Conflicts are judged by `last_on`, which has to be the day of the pair's latest paper.
fn Records.check(self) {
  for person in people {
    expected = people.filter_map(other => {
      last_on = try @days_of(person, other).first()
      json.object().put("person", other).put("last_on", last_on).finish()
    })

    expect @chief.get("/people/{person}/coauthors").json_at("items") == "[{expected.join(",")}]"
  }

  for (one, other) in pairs(none) {
    (shown, dates) = (@chief.get("/coauthorships/{other}/{one}"), @days_of(one, other))
    expect shown.status() == if dates.is_empty() { 404 } else { 200 }
    if not dates.is_empty() { expect shown.json_at("dates") == json.encode(dates) }
  }
}
