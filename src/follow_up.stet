// What an edit means for the manuscripts that it doesn't name. It can touch many, so each function
// here only takes back what a rule forbids, and makes those manuscripts due for a look. Their next
// waves are left to `recruiting.keep_advancing`, which gives each a change of its own.
import time
import ./dossiers { dossier_at }
import ./names
import ./prospects { chance_of }
import ./recruiting
import ./state { State }
import ./terms {
  adds_no_reviews, are_colleagues, has_room, holds, is_impartial, is_offered, is_open,
  only_withdraws,
}

// ## When a referee's room or chance changes

// Call this when the referee has accepted a review or changed their limit. If that leaves no room,
// it takes back their offers.
pub fn after_room_change(edit state: State, referee: Str, now: Moment) {
  claim adds_no_reviews(old state, state)
  claim only_withdraws(old state, state)
  claim if has_room(old state, referee) {
    identical(state, old state)
  } else {
    every id: Text { not is_offered(state, id, referee) }
  }

  if state.count(referee, :accepted) < state.referee(referee).limit { return }

  ids = state.manuscripts_at(referee, [:offered])
  for done, id in ids {
    invariant every other: Text {
      if is_offered(state, other, referee) { ids[done..].has(other) }
    }

    has_run_out = state.invitation(id, referee).stage_at(now) is :expired
    state.set_stage(id, referee, if has_run_out { :expired } else { :no_room })
    state.look_at(id, now)
  }
}

// If a change has lowered a referee's chance, the manuscripts that are on offer to them may no
// longer have enough offers. `State.add_to_change` calls this for every change.
pub fn after_invitation_changes(before: State, edit after: State, now: Moment) {
  claim identical(after, State { ..old after, searches: after.searches })
  claim every id: Text {
    after.searches.row(id)?.waves == (old after).searches.row(id)?.waves
  }

  var due = Set<Text>()
  for id in referees_with_changed_invitations(before, after) {
    referee = after.referee(id)
    if chance_of(after, id, referee) < chance_of(before, id, referee) {
      due.extend(after.manuscripts_at(id, [:offered]))
    }
  }

  for id in due { after.look_at(id, now) }
}

// `all_changes` is meant for testing rows, but it's also the store's only way to visit just the
// keys that a change edited. Answering true keeps it going.
fn referees_with_changed_invitations(before: State, after: State) -> Set<Text> {
  var referees = Set<Text>()
  _ = after.invitations.all_changes(before.invitations, ((_, referee), _, _) => {
    referees.add(referee)
    true
  })

  referees
}

// ## When the records change

// Call this when these people's workplaces, coauthors or subjects have changed.
pub fn after_referee_change(edit state: State, people: [Text], now: Moment) {
  claim adds_no_reviews(old state, state)
  claim only_withdraws(old state, state)
  claim every id: Text {
    every person in people {
      if holds(state, id, person) and is_open(old state, id) {
        is_impartial(old state, id, person, time.date(now))
      }
    }
  }

  ids = people.flat_map(person => state.manuscripts_at(person, [:offered, :accepted, :reported]))
  for id in Set.of(ids).keys() { settle_conflicts(edit state, id, people, now) }
}

// Call this when someone's workplaces have changed.
pub fn after_author_move(edit state: State, author: Str, now: Moment) {
  claim adds_no_reviews(old state, state)
  claim only_withdraws(old state, state)
  claim every id: Text {
    if (old state).manuscripts.row(id) is some(manuscript) and manuscript.authors.has(author) {
      is_free_of_colleagues(old state, state, id, author)
    }
  }

  ids = state.manuscripts_by(author)
  for done, id in ids {
    invariant only_withdraws(old state, state)
    invariant every earlier in ids[..done] {
      is_free_of_colleagues(old state, state, earlier, author)
    }

    colleagues = state.holders(id).filter(referee => share_a_workplace(state, referee, author))
    settle_conflicts(edit state, id, colleagues, now)
  }
}

fn share_a_workplace(state: State, one: Str, other: Str) -> Bool {
  claim result == are_colleagues(state, one, other)

  workplaces = state.person(other).workplaces
  state.person(one).workplaces.any(place => names.has_match(workplaces, place))
}

spec fn is_free_of_colleagues(before: State, after: State, id: Text, author: Text) -> Bool {
  every referee: Text {
    if holds(after, id, referee) and is_open(before, id) {
      not are_colleagues(before, referee, author)
    }
  }
}

// Takes the manuscript from those `suspects` who have a conflict. Comparing a referee with all of
// its authors is slow, so name only those whom the edit may have given one.
pub fn settle_conflicts(edit state: State, id: Str, suspects: [Text], now: Moment) {
  claim adds_no_reviews(old state, state)
  claim only_withdraws(old state, state)

  // Nobody holds a manuscript that's closed.
  claim every referee in suspects {
    if holds(state, id, referee) and is_open(old state, id) {
      is_impartial(old state, id, referee, time.date(now))
    }
  }

  if state.manuscript(id).is_closed { return }

  dossier = dossier_at(state, id, now)
  recruiting.withdraw_conflicted(edit state, dossier, suspects)
  state.look_at(id, now)
}
