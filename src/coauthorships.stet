// Who has written with whom. A coauthorship is one work by two people on one day. An editor records
// it by hand, or it comes from a manuscript that lists them both. A pair can have many, even from
// the same day, and an editor can remove one that was a mistake.
//
// Three tables hold them, and no other module edits those:
// - `coauthors` has the day of each pair's latest, both ways round. Conflicts go by this alone.
// - `earlier_papers` counts the rest, by pair and day. So each coauthorship is in just one of the
//   two, and neither says where it came from.
// - `removable_papers` keeps a manuscript from counting twice when an author is left off and put
//   back. See "Doubts" below.
import error
import time { Date }
import ./conflicts { Coauthors }
import ./state { State }

type Pair = (Text, Text)  // The lesser id comes first.

fn in_order(one: Str, other: Str) -> Pair {
  if one < other { (one, other) } else { (other, one) }
}

// Each two of these people, unless both are among the others.
fn pairs(people: [Text], not_among: [Text]) -> List<Pair> {
  claim every pair: Pair {
    result.has(pair) == (pair.0 < pair.1 and lists(people, pair) and not lists(not_among, pair))
  }

  others = Set.of(not_among)
  people.flat_map(one => {
    people
      .filter(other => one < other and not (others.has(one) and others.has(other)))
      .map(other => (one, other))
  })
}

// ## Reading

// The day of each of their coauthorships, latest first.
pub fn days(state: State, one: Str, other: Str) -> List<Date> {
  latest = state.coauthors.get((one, other)) else return []
  earlier = state.earlier_papers.all().under(in_order(one, other)).reversed().to_list()
  [latest] + earlier.flat_map((((_, _, on), count)) => List.filled(count, on))
}

fn has_one_on(state: State, pair: Pair, on: Date) -> Bool {
  latest = state.coauthors.get(pair) else return false

  // `State.rules` keeps the two rows equal. But a proof starts from any rows at all, so the claim
  // of `record_manuscript` needs this test to skip a pair both ways round.
  if state.coauthors.get((pair.1, pair.0)) != latest { panic("a coauthorship goes only one way") }
  latest == on or (latest > on and state.earlier_papers.has((pair.0, pair.1, on)))
}

// ## Recording

// Adds a coauthorship for each two of these people.
pub fn record(edit state: State, people: [Text], on: Date) {
  claim identical(state, State {
    ..old state,
    coauthors: state.coauthors,
    earlier_papers: state.earlier_papers,
  })

  claim records_pairs((old state).coauthors, state.coauthors, people, people, [], on)

  for one in people {
    spec before = state.coauthors
    for done, other in people {
      invariant records_pairs(before, state.coauthors, [one], people[..done], [], on)

      if one != other { add_one_way(edit state, one, other, on) }
    }
  }
}

// Call this when the authors of a manuscript that was entered `on` that day change from `former`,
// which is empty if it's new. Those who are left off keep their coauthorship.
pub fn record_manuscript(edit state: State, id: Str, on: Date, former: [Text], authors: [Text]) {
  claim keeps_other_tables(old state, state)
  claim records_pairs((old state).coauthors, state.coauthors, authors, authors, former, on)

  for pair in pairs(former, not_among: authors) { open_doubt(edit state, pair, on, id) }

  listed = pairs(authors, not_among: former)
  for done, pair in listed {
    invariant updates((old state).coauthors, state.coauthors, listed[..done], on)

    is_on_record = settle_doubt(edit state, pair, on, id)
    if is_on_record { continue }

    add_one_way(edit state, pair.0, pair.1, on)
    add_one_way(edit state, pair.1, pair.0, on)
  }
}

// Call this both ways round for each coauthorship. An older one never hides a newer one.
fn add_one_way(edit state: State, one: Str, other: Str, on: Date) {
  if state.coauthors.get((one, other)) is some(latest) {
    if one < other { add_earlier(edit state, (one, other, min(latest, on))) }
    if latest >= on { return }
  }

  state.coauthors.put((one, other), on)
}

fn add_earlier(edit state: State, key: (Text, Text, Date)) {
  state.earlier_papers.put(key, (state.earlier_papers.get(key) else 0) + 1)
}

// ## Removing

// Removes one of their coauthorships, and keeps the others. If they have several, the editor has to
// say `which_day`.
pub fn remove(edit state: State, one: Str, other: Str, which_day: Date?) {
  claim keeps_other_tables(old state, state)

  recorded = days(state, one, other)
  if which_day is none and recorded.size > 1 {
    fail error.conflict(
      "they have several papers, so give its date as ?on=",
      code: "several_papers",
    )
  }

  on = which_day else error.found(recorded.first())
  at = error.found(recorded.find(on))
  left = recorded[..at] + recorded[at + 1..]

  // They have to be left one from the day of each open manuscript that lists them both.
  joint = open_manuscripts_by(state, one, other)
  if not joint.all(((_, day)) => left.has(day)) {
    fail error.conflict("they're both authors of an open manuscript", code: "joint_manuscript")
  }

  pair = in_order(one, other)
  if at > 0 {
    remove_earlier(edit state, (pair.0, pair.1, on))
  } else if left.first() is some(next) {
    remove_earlier(edit state, (pair.0, pair.1, next))
    state.coauthors.put((one, other), next)
    state.coauthors.put((other, one), next)
  } else {
    state.coauthors.remove((one, other))
    state.coauthors.remove((other, one))
  }

  same_day = joint.filter(((_, day)) => day == on).map(((id, _)) => id)
  count_removal(edit state, pair, on, same_day, left: left.count(day => day == on))
}

// The id and the day of each open manuscript that lists them both.
fn open_manuscripts_by(state: State, one: Str, other: Str) -> List<(Text, Date)> {
  state.manuscripts_by(one).filter_map(id => {
    manuscript = state.manuscript(id)
    if manuscript.is_closed or not manuscript.authors.has(other) { return none }
    (id, time.date(manuscript.entered_at))
  })
}

fn remove_earlier(edit state: State, key: (Text, Text, Date)) {
  count = state.earlier_papers.get(key) else panic("they have no such coauthorship")
  if count > 1 {
    state.earlier_papers.put(key, count - 1)
  } else {
    state.earlier_papers.remove(key)
  }
}

// ## Doubts
//
// A removal names only a pair and a day, so nobody knows which of that day's coauthorships it was.
// A manuscript is in doubt for a pair from when a removal could be its own: once it stops listing
// them both, or once too few are left for the open manuscripts that do. It then has a row in
// `removable_papers`, which counts the removals since then that haven't been made up for. When it
// lists the pair anew, it's recorded again if that count isn't 0, which makes up for one removal.
//
// A count is enough to say which removals they are, because every removal is added to every row for
// that pair and day. So a count of n always means the latest n. Say that A is left off, one is
// removed, B is left off, and another is removed. A counts 2, and B counts 1.
// - If A is put back first, it makes up for the first removal. B never counted that one, so it
//   keeps its 1, and is recorded again in its turn.
// - If B is put back first, it makes up for the second. A counted that one too, so it drops to 1.

fn open_doubt(edit state: State, pair: Pair, on: Date, id: Str) {
  key = (pair.0, pair.1, on, id)
  if not state.removable_papers.has(key) { state.removable_papers.put(key, 0) }
}

// `joint` has that day's open manuscripts that list the pair, and `left` is how many coauthorships
// they still have from that day.
fn count_removal(edit state: State, pair: Pair, on: Date, joint: [Text], left: Int) {
  claim identical(state, State { ..old state, removable_papers: state.removable_papers })

  if left < joint.size {
    for id in joint { open_doubt(edit state, pair, on, id) }
  }

  for (key, removals) in doubts(state, pair, on) { state.removable_papers.put(key, removals + 1) }
}

// Returns whether the manuscript is sure to be on record for the pair. If it isn't, record it.
fn settle_doubt(edit state: State, pair: Pair, on: Date, id: Str) -> Bool {
  claim identical(state, State { ..old state, removable_papers: state.removable_papers })

  key = (pair.0, pair.1, on, id)
  removals = state.removable_papers.get(key) else return false  // It's new to them.
  state.removable_papers.remove(key)

  // The first release kept only a pair's latest, so this one may have been missing all along.
  if removals == 0 { return has_one_on(state, pair, on) }

  // It makes up for the earliest of its removals, since the fewest other manuscripts could do that.
  // Those are the ones whose counts reach back at least as far.
  for (other, count) in doubts(state, pair, on) {
    if count >= removals { state.removable_papers.put(other, count - 1) }
  }

  false
}

fn doubts(state: State, pair: Pair, on: Date) -> List<((Text, Text, Date, Text), Size)> {
  state.removable_papers.all().under((pair.0, pair.1, on)).to_list()
}

// ## Words for the claims above

spec fn lists(people: [Text], pair: (Text, Text)) -> Bool {
  people.has(pair.0) and people.has(pair.1)
}

// Whether each of `people` is now a coauthor of each of `others`, unless both are `former` authors,
// and no other pair has changed.
spec fn records_pairs(
  before: Coauthors,
  after: Coauthors,
  people: [Text],
  others: [Text],
  former: [Text],
  on: Date,
) -> Bool {
  every key: (Text, Text) {
    if people.has(key.0) and others.has(key.1) and key.0 != key.1 and not lists(former, key) {
      after.row(key) == latest_of(before.row(key), on)
    } else {
      after.row(key) == before.row(key)
    }
  }
}

// The same for a list of pairs, each both ways round.
spec fn updates(before: Coauthors, after: Coauthors, done: [Pair], on: Date) -> Bool {
  every key: (Text, Text) {
    if done.has(key) or done.has((key.1, key.0)) {
      after.row(key) == latest_of(before.row(key), on)
    } else {
      after.row(key) == before.row(key)
    }
  }
}

spec fn latest_of(recorded: Date?, on: Date) -> Date {
  if recorded is some(day) and day >= on { day } else { on }
}

spec fn keeps_other_tables(before: State, after: State) -> Bool {
  identical(after, State {
    ..before,
    coauthors: after.coauthors,
    earlier_papers: after.earlier_papers,
    removable_papers: after.removable_papers,
  })
}
