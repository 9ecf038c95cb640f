// Keeps enough offers open for each manuscript. The decisions are made in conflicts.stet,
// panel.stet and waves.stet, and this module gives them the stored facts and saves their answers.
import time { Date }
import server/jobs
import ./conflicts
import ./dossiers { Dossier, dossier_at }
import ./eligibility
import ./names
import ./panel { Need }
import ./prospects { chance_of, invitees, is_wanted, prospect, recent_offers }
import ./state { adds_no_reviews, database, Search, Stage, State }
import ./terms {
  answers_nothing, are_colleagues, asks_no_dropouts, describes, has_room, holds, is_candidate,
  is_impartial, is_offered, is_open, is_qualified, is_returning, keeps_records, new_offers_fit,
  only_withdraws, would_help,
}
import ./waves { demand, has_nobody_to_spare, Prospect, supply }

// How soon to look again when there were too few people to ask.
const retry_after = 1h

// ## Who can be asked

fn find_experts(state: State, dossier: Dossier) -> Set<Text> {
  proved require dossier.is_drawn_from(state)
  claim every referee: Text {
    result.has(referee) == any subject: Text { is_qualified(state, dossier.id, referee, subject) }
  }

  var found = Set<Text>()
  for subject in dossier.manuscript.subjects { found.extend(state.experts_in(subject)) }
  found
}

// Those who know one of the subjects and can be asked.
fn find_candidates(state: State, dossier: Dossier) -> List<Prospect> {
  proved require dossier.is_drawn_from(state)
  claim result.all_distinct(it => it.id)
  claim every it in result {
    is_candidate(state, dossier.id, it.id, dossier.today) and describes(state, dossier.id, it)
  }

  claim every referee: Text {
    if is_candidate(state, dossier.id, referee, dossier.today) {
      any it in result { it.id == referee }
    }
  }

  experts = find_experts(state, dossier)

  var found = List<Prospect>()
  for id in experts {
    invariant every it in found { not _rest.has(it.id) }

    referee = state.referee(id)
    if eligibility.obstacle(state, dossier, id, referee) is none {
      found.push(prospect(state, dossier, id, referee))
    }
  }

  found
}

// Puts the best choices last. They meet the most needs, then were asked least in the past year,
// which spreads the work, and then are likeliest to accept.
fn ranked(state: State, needs: [Need], candidates: [Prospect], now: Moment) -> List<Prospect> {
  claim is_permutation(result, candidates)

  scored = candidates.map(candidate => {
    served = needs.count(need => need.is_served_by(candidate.expertise))
    (served, recent_offers(state, candidate.id, now), candidate)
  })

  prove scored.map(entry => entry.2) == candidates
  best_first = scored.sorted_by(((served, asked, it)) => (-served, asked, -it.chance, it.id[..]))
  best_first.map(entry => entry.2).reversed()
}

// ## Waves

// Brings the manuscript's offers into line with what its panel needs. Call it whenever either has
// changed.
pub fn advance(edit state: State, id: Str, now: Moment) {
  claim offers_are_impartial(old state, state, time.date(now))
  claim new_offers_fit(old state, state) and asks_no_dropouts(old state, state)
  claim adds_no_reviews(old state, state)
  claim keeps_records(old state, state) and answers_nothing(old state, state)
  claim every referee: Text {
    if holds(state, id, referee) {
      is_open(old state, id) and is_impartial(old state, id, referee, time.date(now))
    }
  }

  claim every other: Text {
    every referee: Text {
      if other != id and holds(state, other, referee) {
        state.invitations.row((other, referee)) == (old state).invitations.row((other, referee))
      }
    }
  }

  dossier = dossier_at(state, id, now)
  expire_offers(edit state, dossier, now)
  if dossier.manuscript.is_closed {
    withdraw(edit state, id, state.holders(id), :not_needed)
    state.look_at(id, none)
    return
  }

  withdraw_conflicted(edit state, dossier, state.holders(id))
  needs = dossier.needs(state)
  withdraw_needless(edit state, dossier, needs)
  open_wave(edit state, dossier, now)
  state.look_at(id, next_look(state, dossier, needs, now))
}

spec fn offers_are_impartial(before: State, after: State, today: Date) -> Bool {
  every key: (Text, Text) {
    if after.invitations.row(key)?.stage == :offered
        and after.invitations.row(key) != before.invitations.row(key) {
      is_impartial(before, key.0, key.1, today)
    }
  }
}

// Advances each manuscript when its time comes, for as long as the server runs.
pub fn keep_advancing() {
  jobs.when_due(
    database,
    state => state.searches.times(it => it.next_look),
    (state, tx, id) => advance(edit state, id, tx.now),
  )
}

fn expire_offers(edit state: State, dossier: Dossier, now: Moment) {
  claim only_withdraws(old state, state)
  claim adds_no_reviews(old state, state)

  for id in state.referees_at(dossier.id, [:offered]) {
    if state.invitation(dossier.id, id).stage_at(now) is :expired {
      state.set_stage(dossier.id, id, :expired)
    }
  }
}

// Takes the manuscript back from these referees, for this reason.
fn withdraw(edit state: State, id: Str, referees: [Text], reason: Stage) {
  require reason is :conflicted | :not_needed
  proved require every referee in referees { holds(state, id, referee) }
  claim only_withdraws(old state, state)
  claim adds_no_reviews(old state, state)
  claim every referee: Text {
    holds(state, id, referee) == (holds(old state, id, referee) and not referees.has(referee))
  }

  for done, withdrawn in referees {
    invariant every referee: Text {
      holds(state, id, referee)
        == (holds(old state, id, referee) and not referees[..done].has(referee))
    }

    state.set_stage(id, withdrawn, reason)
  }
}

fn withdraw_conflicted(edit state: State, dossier: Dossier, suspects: [Text]) {
  proved require dossier.is_drawn_from(state)
  claim only_withdraws(old state, state)
  claim adds_no_reviews(old state, state)

  // It takes the paper from every suspect who has a conflict, and from nobody else.
  claim every referee: Text {
    holds(state, dossier.id, referee)
      == (holds(old state, dossier.id, referee)
        and (not suspects.has(referee)
          or is_impartial(old state, dossier.id, referee, dossier.today)))
  }

  conflicted = state.holders(dossier.id)
    .filter(id => suspects.has(id) and dossier.conflict(state, id) is not none)
  withdraw(edit state, dossier.id, conflicted, :conflicted)
}

// Takes back each offer whose acceptance would add nothing.
fn withdraw_needless(edit state: State, dossier: Dossier, needs: [Need]) {
  claim only_withdraws(old state, state)
  claim adds_no_reviews(old state, state)

  for invitee in invitees(state, dossier) {
    if not is_wanted(invitee, needs) { state.set_stage(dossier.id, invitee.id, :not_needed) }
  }
}

// Whom to ask now. It's nobody if the offers that are open are enough to expect a panel.
fn next_wave(state: State, dossier: Dossier, now: Moment) -> List<Prospect> {
  proved require dossier.is_drawn_from(state)
  claim result.all_distinct(it => it.id)
  claim every it in result {
    is_candidate(state, dossier.id, it.id, dossier.today) and describes(state, dossier.id, it)
  }

  claim has_nobody_to_spare(result, dossier.needs(state), invitees(state, dossier))

  // Unless the open offers are enough, every returning referee who can be asked is.
  claim if waves.is_enough(dossier.needs(state), invitees(state, dossier)) {
    result.is_empty()
  } else {
    every referee: Text {
      if is_candidate(state, dossier.id, referee, dossier.today)
          and is_returning(state, dossier.id, referee) {
        any it in result { it.id == referee }
      }
    }
  }

  // Each need can be expected to be met, or else everyone who could help is asked.
  claim every need in dossier.needs(state) {
    supply(need, invitees(state, dossier)) + supply(need, result) >= demand(need)
      or every referee: Text {
        if is_candidate(state, dossier.id, referee, dossier.today)
            and would_help(state, dossier.id, referee, need) {
          any it in result { it.id == referee }
        }
      }
  }

  (needs, invited) = (dossier.needs(state), invitees(state, dossier))
  if waves.is_enough(needs, invited) { return [] }

  candidates = find_candidates(state, dossier)
  in_order = ranked(state, needs, candidates, now)
  prove every need in needs {
    every referee: Text {
      if is_candidate(state, dossier.id, referee, dossier.today)
          and would_help(state, dossier.id, referee, need) {
        any it in in_order { it.id == referee and need.is_served_by(it.expertise) }
      }
    }
  }

  waves.choose(needs, invited, in_order)
}

fn open_wave(edit state: State, dossier: Dossier, now: Moment) {
  proved require dossier.is_drawn_from(state)
  claim offers_are_impartial(old state, state, dossier.today)
  claim new_offers_fit(old state, state) and asks_no_dropouts(old state, state)
  claim keeps_records(old state, state) and answers_nothing(old state, state)
  claim adds_no_reviews(old state, state)

  // The wave is sent its offers, and no other invitation changes.
  spec chosen = next_wave(old state, dossier, now)
  claim every it in chosen {
    state.invitations.row((dossier.id, it.id))?.stage == :offered
  }

  claim every key: (Text, Text) {
    state.invitations.row(key) == (old state).invitations.row(key)
      or (key.0 == dossier.id and any it in chosen { it.id == key.1 })
  }

  wave = next_wave(state, dossier, now)
  prove every it in wave { has_room(state, it.id) }
  if wave.is_empty() { return }

  number = state.search(dossier.id).waves + 1
  state.searches.put(dossier.id, Search { ..state.search(dossier.id), waves: number })
  for done, invitee in wave {
    invariant every it in wave[..done] { is_offered(state, dossier.id, it.id) }
    invariant adds_no_reviews(old state, state)
    invariant every key: (Text, Text) {
      state.invitations.row(key) == (old state).invitations.row(key)
        or (key.0 == dossier.id and any it in wave[..done] { it.id == key.1 })
    }

    state.offer(dossier.id, invitee.id, number, now)
  }
}

fn next_look(state: State, dossier: Dossier, needs: [Need], now: Moment) -> Moment? {
  var times =
    state.referees_at(dossier.id, [:offered]).map(id => state.invitation(dossier.id, id).deadline())
  if not waves.is_enough(needs, invitees(state, dossier)) { times.push(now + retry_after) }

  // Someone who has reported may rejoin the panel when a coauthorship lapses, with no edit to say
  // so. If they have another conflict too, the look on that day finds it.
  for id in state.referees_at(dossier.id, [:reported]) {
    if dossier.conflict(state, id) is some(:coauthor(_, last_on))
        and conflicts.lapses_on(last_on) is some(day) {
      times.push(day.start_of_day())
    }
  }

  times.min()
}

// ## When a referee's room or chance changes

// Call this when the referee has accepted a review or changed their limit. If that leaves no room,
// it takes back their offers. The next waves are left to `keep_advancing`.
pub fn recheck_room(edit state: State, referee: Str, now: Moment) {
  claim adds_no_reviews(old state, state)
  claim only_withdraws(old state, state)
  claim if has_room(old state, referee) {
    identical(state, old state)
  } else {
    every id: Text { not is_offered(state, id, referee) }
  }

  if state.count(referee, :accepted) < state.referee(referee).limit { return }

  ids = state.manuscripts_at(referee, [:offered])
  for done, id in ids {
    invariant every other: Text {
      if is_offered(state, other, referee) { ids[done..].has(other) }
    }

    has_run_out = state.invitation(id, referee).stage_at(now) is :expired
    state.set_stage(id, referee, if has_run_out { :expired } else { :no_room })
    state.look_at(id, now)
  }
}

// If a change has lowered a referee's chance, the manuscripts that are on offer to them may no
// longer have enough offers. This has `keep_advancing` look at each.
pub fn recheck_chances(before: State, edit after: State, now: Moment) {
  claim identical(after, State { ..old after, searches: after.searches })
  claim every id: Text {
    after.searches.row(id)?.waves == (old after).searches.row(id)?.waves
  }

  var due = Set<Text>()
  for id in referees_with_changed_invitations(before, after) {
    referee = after.referee(id)
    if chance_of(after, id, referee) < chance_of(before, id, referee) {
      due.extend(after.manuscripts_at(id, [:offered]))
    }
  }

  for id in due { after.look_at(id, now) }
}

fn referees_with_changed_invitations(before: State, after: State) -> Set<Text> {
  var referees = Set<Text>()
  _ = after.invitations.all_changes(before.invitations, ((_, referee), _, _) => {
    referees.add(referee)
    true
  })

  referees
}

// ## When the records change

// Call this when these people's workplaces, coauthors or subjects have changed.
pub fn recheck_referees(edit state: State, people: [Text], now: Moment) {
  claim adds_no_reviews(old state, state)
  claim only_withdraws(old state, state)
  claim every id: Text {
    every person in people {
      if holds(state, id, person) and is_open(old state, id) {
        is_impartial(old state, id, person, time.date(now))
      }
    }
  }

  ids = people.flat_map(person => state.manuscripts_at(person, [:offered, :accepted, :reported]))
  for id in Set.of(ids).keys() { recheck(edit state, id, people, now) }
}

// Call this when someone's workplaces have changed.
pub fn recheck_author(edit state: State, author: Str, now: Moment) {
  claim adds_no_reviews(old state, state)
  claim only_withdraws(old state, state)
  claim every id: Text {
    if (old state).manuscripts.row(id) is some(manuscript) and manuscript.authors.has(author) {
      is_free_of_colleagues(old state, state, id, author)
    }
  }

  ids = state.manuscripts_by(author)
  for done, id in ids {
    invariant only_withdraws(old state, state)
    invariant every earlier in ids[..done] {
      is_free_of_colleagues(old state, state, earlier, author)
    }

    colleagues = state.holders(id).filter(referee => share_a_workplace(state, referee, author))
    recheck(edit state, id, colleagues, now)
  }
}

fn share_a_workplace(state: State, one: Str, other: Str) -> Bool {
  claim result == are_colleagues(state, one, other)

  workplaces = state.person(other).workplaces
  state.person(one).workplaces.any(place => names.has_match(workplaces, place))
}

spec fn is_free_of_colleagues(before: State, after: State, id: Text, author: Text) -> Bool {
  every referee: Text {
    if holds(after, id, referee) and is_open(before, id) {
      not are_colleagues(before, referee, author)
    }
  }
}

// A conflict takes effect in this change. One edit can touch many manuscripts, so only the
// `suspects`, whom it may have given a conflict, are compared with all of the authors. The next
// waves are left to `keep_advancing`, which gives each a change of its own.
pub fn recheck(edit state: State, id: Str, suspects: [Text], now: Moment) {
  claim adds_no_reviews(old state, state)
  claim only_withdraws(old state, state)

  // Nobody holds a manuscript that's closed.
  claim every referee in suspects {
    if holds(state, id, referee) and is_open(old state, id) {
      is_impartial(old state, id, referee, time.date(now))
    }
  }

  if state.manuscript(id).is_closed { return }

  dossier = dossier_at(state, id, now)
  withdraw_conflicted(edit state, dossier, suspects)
  state.look_at(id, now)
}
