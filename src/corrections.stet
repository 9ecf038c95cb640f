// Keeps a manuscript from counting twice for two authors when one is left off and put back.
//
// Their paper stays on record meanwhile, but an editor may remove it. A removal only names a day,
// so it's held against each manuscript that it might have been. The first of those to list them
// again is recorded again, and that settles the removal for the rest.
import time { Date }
import ./state { in_order, State }

// Call this when a manuscript's authors change from `former` to `latest`. Returns the pairs who are
// back on it and still have it on record, with the lesser id first.
pub fn relist(
  edit state: State,
  id: Str,
  on: Date,
  former: [Text],
  latest: [Text],
) -> Set<(Text, Text)> {
  claim identical(state, State { ..old state, removable_papers: state.removable_papers })

  for (one, other) in pairs(former, not_among: latest) {
    allow_removal(edit state, one, other, on, id)
  }

  var recorded = Set<(Text, Text)>()
  for (one, other) in pairs(latest, not_among: former) {
    if put_back(edit state, one, other, on, id) { recorded.add((one, other)) }
  }

  recorded
}

// Call this once one of the pair's papers from that day has been removed. `joint` has that day's
// open manuscripts that list them both. It wasn't one of those, if enough papers are left for them.
pub fn note_removal(edit state: State, person: Str, coauthor: Str, on: Date, joint: [Text]) {
  claim identical(state, State { ..old state, removable_papers: state.removable_papers })

  (one, other) = in_order(person, coauthor)
  if state.paper_days(one, other).count(day => day == on) < joint.size {
    for id in joint { allow_removal(edit state, one, other, on, id) }
  }

  for (key, removals) in state.removable_papers.all().under((one, other, on)).to_list() {
    state.removable_papers.put(key, removals + 1)
  }
}

// Each two of these people, unless both are among the others.
fn pairs(people: [Text], not_among: [Text]) -> List<(Text, Text)> {
  others = Set.of(not_among)
  people.flat_map(one => {
    people
      .filter(other => one < other and not (others.has(one) and others.has(other)))
      .map(other => (one, other))
  })
}

fn allow_removal(edit state: State, one: Str, other: Str, on: Date, id: Str) {
  key = (one, other, on, id)
  if not state.removable_papers.has(key) { state.removable_papers.put(key, 0) }
}

// Returns whether the manuscript is sure to be on record for the pair.
fn put_back(edit state: State, one: Str, other: Str, on: Date, id: Str) -> Bool {
  removals = state.removable_papers.get((one, other, on, id)) else return false
  state.removable_papers.remove((one, other, on, id))
  if removals == 0 {
    // The first release kept only a pair's latest paper, so it may have been missing all along.
    return state.coauthors.get((one, other)) == on or state.earlier_papers.has((one, other, on))
  }

  // This settles the earliest of its removals, which is held against just those with as many.
  for (key, count) in state.removable_papers.all().under((one, other, on)).to_list() {
    if count >= removals { state.removable_papers.put(key, count - 1) }
  }

  false
}
