// How two people's coauthorships are recorded, counted and removed.
import json
import server/scenarios { TestClient }
import ./support/coauthor_model { Coauthorships, Pair, pairs }
import ./support/openings { with_journal, with_server }
import ./support/scene {
  at_stage, enroll, enroll_with_account, enter, list_authors, log_in, manuscript_form,
  put_coauthors, put_person,
}

with scenarios

pub fn leave_yan_off_and_put_back(chief: TestClient, id: Str) {
  list_authors(chief, id, ["zed"])
  list_authors(chief, id, ["zed", "yan"])
}

fn coauthorships_with_yan(chief: TestClient) -> Int {
  chief.get("/coauthorships/zed/yan").int_at("dates.size")
}

test "a coauthorship keeps its latest date, for both people, until it's removed" {
  with_server(() => {
    chief = log_in("chief")
    for id in ["ann", "bo"] { put_person(chief, id, "Oslo") }
    put_coauthors(chief, ["ann", "bo"], "2026-05-01")
    put_coauthors(chief, ["bo", "ann"], "2001-01-01")
    expect chief.get("/people/bo/coauthors").json_at("items")
      == `[{"person":"ann","last_on":"2026-05-01"}]`

    mistyped = chief.post("/coauthorships", `{"people":["ann","boo"],"on":"2026-05-01"}`)
    expect mistyped.status() == 400 and mistyped.text_at("field") == "people[1]"
    expect chief.post("/coauthorships", `{"people":["ann","ann"],"on":"2026-05-01"}`).status()
      == 400

    expect chief.delete("/coauthorships/bo/ann").text_at("error") == "several_papers"
    expect chief.delete("/coauthorships/bo/ann?on=2026-05-02").status() == 404
    expect chief.delete("/coauthorships/bo/ann?on=2026-05-01").status() == 204
    expect chief.get("/people/ann/coauthors").text_at("items.0.last_on") == "2001-01-01"
    expect chief.delete("/coauthorships/bo/ann").status() == 204
    expect chief.delete("/coauthorships/bo/ann").status() == 404
    expect chief.get("/people/ann/coauthors").int_at("items.size") == 0
  })
}

test "a manuscript's authors become coauthors, and stay so while it's open" {
  with_server(() => {
    chief = log_in("chief")
    for id in ["ann", "zed"] { put_person(chief, id, "{id} lab") }
    id = enter(chief, ["ann", "zed"], ["bees"], 1)
    expect chief.get("/people/ann/coauthors").text_at("items.0.last_on") == "2027-03-01"
    expect chief.delete("/coauthorships/ann/zed").text_at("error") == "joint_manuscript"
    expect chief.post("/manuscripts/{id}/close", "").status() == 200
    expect chief.delete("/coauthorships/ann/zed").status() == 204
  })
}

test "removing a mistaken coauthorship leaves the pair's real one" {
  is_manuscript = each(false, true)
  with_journal(chief => {
    enroll(chief, "ann", ["bees"])
    if is_manuscript {
      _ = enter(chief, ["ann", "zed"], ["ants"], 1)
    } else {
      put_coauthors(chief, ["ann", "zed"], "2026-05-01")
    }

    put_coauthors(chief, ["ann", "zed"], "2062-05-01")
    expect chief.delete("/coauthorships/ann/zed?on=2062-05-01").status() == 204
    expect at_stage(chief, enter(chief, ["zed"], ["bees"], 1), "offered").is_empty()
  })
}

test "a manuscript counts once for two authors, however often one is left off and put back" {
  with_journal(chief => {
    _ = enroll_with_account(chief, "yan", ["bees"], limit: 3, earlier: none)
    id = enter(chief, ["zed", "yan"], ["bees"], 1)
    for _ in 0..2 { leave_yan_off_and_put_back(chief, id) }
    expect coauthorships_with_yan(chief) == 1

    list_authors(chief, id, ["zed"])
    expect chief.delete("/coauthorships/zed/yan").status() == 204
    list_authors(chief, id, ["zed", "yan"])
    expect coauthorships_with_yan(chief) == 1

    expect chief.post("/manuscripts/{id}/close", "").status() == 200
    expect chief.delete("/coauthorships/zed/yan").status() == 204
    expect at_stage(chief, enter(chief, ["zed"], ["bees"], 1), "offered") == ["yan"]
    for _ in 0..2 { _ = enter(chief, ["zed", "yan"], ["bees"], 1) }
    expect coauthorships_with_yan(chief) == 2
  })
}

test "a manuscript is recorded again if it may be the coauthorship that was removed" {
  is_left_off = each(false, true)
  with_journal(chief => {
    put_person(chief, "yan", "Quito")
    id = enter(chief, ["zed", "yan"], ["bees"], 1)
    put_coauthors(chief, ["zed", "yan"], "2027-03-01")
    if is_left_off { list_authors(chief, id, ["zed"]) }
    expect chief.delete("/coauthorships/zed/yan?on=2027-03-01").status() == 204
    for _ in 0..2 { leave_yan_off_and_put_back(chief, id) }
    expect coauthorships_with_yan(chief) == if is_left_off { 2 } else { 1 }
  })
}

test "one removal is made up for once, whichever of two manuscripts it was" {
  is_left_off = each(false, true)
  with_journal(chief => {
    put_person(chief, "yan", "Quito")
    ids = List.filled_by(2, _ => enter(chief, ["zed", "yan"], ["bees"], 1))
    if is_left_off {
      for id in ids { list_authors(chief, id, ["zed"]) }
    }

    expect chief.delete("/coauthorships/zed/yan?on=2027-03-01").status() == 204
    for id in ids {
      leave_yan_off_and_put_back(chief, id)
      expect coauthorships_with_yan(chief) == 2
    }
  })
}

// ## Generated histories
//
// These play any mix of coauthorships, manuscripts and removals against the server and a model.

const people: [Str] = ["ann", "bo", "cy"]
const today = "2027-03-01"
const days: [Str] = ["2001-01-01", "2026-05-01", today, "2062-05-01"]

type Who = Int where 0 <= it < 3
type Day = Int where 0 <= it < 4

// The authors are all three people, or all but one. A u8 picks from what there is.
type Step =
  | add(without: Who?, Day)
  | enter(without: Who?)
  | correct(u8, without: Who?)
  | close(u8)
  | remove(u8)

data Manuscript { id: Text, pairs: List<Pair> }

data Records {
  chief: TestClient,
  open: List<Manuscript> = [],
  model: Coauthorships = Coauthorships {},
}

fn play(steps: [Step]) {
  var records = Records { chief: log_in("chief") }
  for id in people { put_person(records.chief, id, "{id} lab") }
  for step in steps {
    records.take_step(step)
    records.check()
  }
}

fn authors(without: Who?) -> List<Text> {
  var found = List<Text>()
  for who, id in people {
    if without != who { found.push(id) }
  }

  found
}

fn Records.take_step(edit self, step: Step) {
  match step {
    :add(without, day) => {
      put_coauthors(@chief, authors(without), days[day])
      for pair in pairs(authors(without)) { @model.record(pair, days[day], none) }
    }
    :enter(without) => {
      id = enter(@chief, authors(without), ["bees"], 1)
      @open.push(Manuscript { id, pairs: pairs(authors(without)) })
      for pair in pairs(authors(without)) { @model.record(pair, today, id) }
    }
    :correct(pick, without) => if not @open.is_empty() { @correct(pick % @open.size, without) }
    :close(pick) => if not @open.is_empty() {
      closed = @open.remove(pick % @open.size)
      expect @chief.post("/manuscripts/{closed.id}/close", "").status() == 200
    }
    :remove(pick) => @remove(pick)
  }
}

fn Records.correct(edit self, at: Int, without: Who?) {
  (id, form) = (copy @open[at].id, manuscript_form(authors(without), ["bees"], 1))
  expect @chief.put("/manuscripts/{id}", form).status() == 200
  for pair in pairs(authors(without)) {
    if not @open[at].pairs.has(pair) { @model.record(pair, today, id) }
  }

  @open[at].pairs = pairs(authors(without))
}

fn Records.remove(edit self, pick: Int) {
  recorded = @model.list()
  if recorded.is_empty() { return }

  mistake = recorded[pick % recorded.size]
  (pair, on) = (mistake.pair, mistake.on)
  joint = @open.filter(it => on == today and it.pairs.has(pair)).map(it => it.id)
  (one, other) = if pick % 2 == 0 { pair } else { (pair.1, pair.0) }
  reply = @chief.delete("/coauthorships/{one}/{other}?on={on}")
  is_removed = @model.remove(mistake, joint)
  expect reply.status() == if is_removed { 204 } else { 409 }
}

// The day of each of their coauthorships, latest first.
fn Records.days_of(self, one: Str, other: Str) -> List<Text> {
  shared = @model.list().filter(it => it.pair == (one, other) or it.pair == (other, one))
  shared.map(it => it.on).sorted().reversed()
}

// Conflicts are judged by `last_on`, which has to be the day of the pair's latest coauthorship.
fn Records.check(self) {
  for person in people {
    expected = people.filter_map(other => {
      last_on = try @days_of(person, other).first()
      json.object().put("person", other).put("last_on", last_on).finish()
    })

    expect @chief.get("/people/{person}/coauthors").json_at("items") == "[{expected.join(",")}]"
  }

  for (one, other) in pairs(authors(none)) {
    (shown, dates) = (@chief.get("/coauthorships/{other}/{one}"), @days_of(one, other))
    expect shown.status() == if dates.is_empty() { 404 } else { 200 }
    if not dates.is_empty() { expect shown.json_at("dates") == json.encode(dates) }
  }
}

test "a pair's coauthorships are those that were recorded and not removed" (steps: [Step; 16]) {
  set_time_limit(5m)
  with_server(() => play(steps))
}

// Few would otherwise put an author back after removing one of that day's
test "a manuscript counts once for each pair, through any corrections and removals" (
  changes: [(u8, Who?, u8?); 8],
) {
  set_time_limit(5m)
  var steps: List<Step> = [:enter(none), :enter(none), :add(without: 0, 2)]
  for (manuscript, without, removal) in changes {
    steps.push(:correct(manuscript, without))
    if removal is some(pick) { steps.push(:remove(pick)) }
  }

  with_server(() => play(steps))
}
