// Keeps enough offers open for each manuscript. It ends those that are over, sends the wave that
// selection.stet chooses, and plans when to look at the manuscript again.
import time
import server/jobs
import ./conflicts
import ./dossiers { Dossier, dossier_at }
import ./panel { Need }
import ./prospects { invitees, is_wanted }
import ./selection
import ./state { database, Search, Stage, State }
import ./terms {
  adds_no_reviews, answers_nothing, asks_no_dropouts, has_room, holds, is_impartial, is_offered,
  is_open, keeps_records, new_offers_fit, offers_are_impartial, only_withdraws,
}
import ./waves

// How soon to look again when there were too few people to ask.
const retry_after = 1h

// Brings the manuscript's offers into line with what its panel needs. Call it whenever either has
// changed.
pub fn advance(edit state: State, id: Str, now: Moment) {
  claim offers_are_impartial(old state, state, time.date(now))
  claim new_offers_fit(old state, state) and asks_no_dropouts(old state, state)
  claim adds_no_reviews(old state, state)
  claim keeps_records(old state, state) and answers_nothing(old state, state)
  claim every referee: Text {
    if holds(state, id, referee) {
      is_open(old state, id) and is_impartial(old state, id, referee, time.date(now))
    }
  }

  claim every other: Text {
    every referee: Text {
      if other != id and holds(state, other, referee) {
        state.invitations.row((other, referee)) == (old state).invitations.row((other, referee))
      }
    }
  }

  dossier = dossier_at(state, id, now)
  expire_offers(edit state, dossier, now)
  if dossier.manuscript.is_closed {
    withdraw(edit state, id, state.holders(id), :not_needed)
    state.look_at(id, none)
    return
  }

  withdraw_conflicted(edit state, dossier, state.holders(id))
  needs = dossier.needs(state)
  withdraw_needless(edit state, dossier, needs)
  open_wave(edit state, dossier, now)
  state.look_at(id, next_look(state, dossier, needs, now))
}

// Advances each manuscript when its time comes, for as long as the server runs.
pub fn keep_advancing() {
  jobs.when_due(
    database,
    state => state.searches.times(it => it.next_look),
    (state, tx, id) => advance(edit state, id, tx.now),
  )
}

// ## Ending offers

fn expire_offers(edit state: State, dossier: Dossier, now: Moment) {
  claim only_withdraws(old state, state)
  claim adds_no_reviews(old state, state)

  for id in state.referees_at(dossier.id, [:offered]) {
    if state.invitation(dossier.id, id).stage_at(now) is :expired {
      state.set_stage(dossier.id, id, :expired)
    }
  }
}

// Takes the manuscript back from these referees, for this reason.
fn withdraw(edit state: State, id: Str, referees: [Text], reason: Stage) {
  require reason is :conflicted | :not_needed
  proved require every referee in referees { holds(state, id, referee) }
  claim only_withdraws(old state, state)
  claim adds_no_reviews(old state, state)
  claim every referee: Text {
    holds(state, id, referee) == (holds(old state, id, referee) and not referees.has(referee))
  }

  for done, withdrawn in referees {
    invariant every referee: Text {
      holds(state, id, referee)
        == (holds(old state, id, referee) and not referees[..done].has(referee))
    }

    state.set_stage(id, withdrawn, reason)
  }
}

pub fn withdraw_conflicted(edit state: State, dossier: Dossier, suspects: [Text]) {
  proved require dossier.is_drawn_from(state)
  claim only_withdraws(old state, state)
  claim adds_no_reviews(old state, state)

  // It takes the manuscript from every suspect who has a conflict, and from nobody else.
  claim every referee: Text {
    holds(state, dossier.id, referee)
      == (holds(old state, dossier.id, referee)
        and (not suspects.has(referee)
          or is_impartial(old state, dossier.id, referee, dossier.today)))
  }

  conflicted = state.holders(dossier.id)
    .filter(id => suspects.has(id) and dossier.conflict(state, id) is not none)
  withdraw(edit state, dossier.id, conflicted, :conflicted)
}

// Takes back each offer whose acceptance would add nothing.
fn withdraw_needless(edit state: State, dossier: Dossier, needs: [Need]) {
  claim only_withdraws(old state, state)
  claim adds_no_reviews(old state, state)

  for invitee in invitees(state, dossier) {
    if not is_wanted(invitee, needs) { state.set_stage(dossier.id, invitee.id, :not_needed) }
  }
}

// ## The next wave, and the next look

fn open_wave(edit state: State, dossier: Dossier, now: Moment) {
  proved require dossier.is_drawn_from(state)
  claim offers_are_impartial(old state, state, dossier.today)
  claim new_offers_fit(old state, state) and asks_no_dropouts(old state, state)
  claim keeps_records(old state, state) and answers_nothing(old state, state)
  claim adds_no_reviews(old state, state)

  // The wave is sent its offers, and no other invitation changes.
  spec chosen = selection.next_wave(old state, dossier, now)
  claim every it in chosen {
    state.invitations.row((dossier.id, it.id))?.stage == :offered
  }

  claim every key: (Text, Text) {
    state.invitations.row(key) == (old state).invitations.row(key)
      or (key.0 == dossier.id and any it in chosen { it.id == key.1 })
  }

  wave = selection.next_wave(state, dossier, now)
  prove every it in wave { has_room(state, it.id) }
  if wave.is_empty() { return }

  number = state.search(dossier.id).waves + 1
  state.searches.put(dossier.id, Search { ..state.search(dossier.id), waves: number })
  for done, invitee in wave {
    invariant every it in wave[..done] { is_offered(state, dossier.id, it.id) }
    invariant adds_no_reviews(old state, state)
    invariant every key: (Text, Text) {
      state.invitations.row(key) == (old state).invitations.row(key)
        or (key.0 == dossier.id and any it in wave[..done] { it.id == key.1 })
    }

    state.offer(dossier.id, invitee.id, number, now)
  }
}

fn next_look(state: State, dossier: Dossier, needs: [Need], now: Moment) -> Moment? {
  var times =
    state.referees_at(dossier.id, [:offered]).map(id => state.invitation(dossier.id, id).deadline())
  if not waves.is_enough(needs, invitees(state, dossier)) { times.push(now + retry_after) }

  // Someone who has reported may rejoin the panel when a coauthorship lapses, with no edit to say
  // so. If they have another conflict too, the look on that day finds it.
  for id in state.referees_at(dossier.id, [:reported]) {
    if dossier.conflict(state, id) is some(:coauthor(_, last_on))
        and conflicts.lapses_on(last_on) is some(day) {
      times.push(day.start_of_day())
    }
  }

  times.min()
}
