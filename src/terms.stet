// What the words in the rules mean, in terms of the stored records alone. The claims are written
// with these, and no running code uses them.
import time { Date }
import ./conflicts { includes }
import ./panel { Need }
import ./state { Manuscript, State }
import ./waves { Prospect }

// ## Rounds

// Whether `earlier` is a round of the same paper as `id`, and came before it.
pub spec fn precedes(state: State, earlier: Text, id: Text) -> Bool {
  state.manuscripts.row(id) is some(manuscript) and manuscript.earlier_rounds.has(earlier)
}

pub spec fn is_written_by(state: State, id: Text, person: Text) -> Bool {
  state.manuscripts.row(id) is some(manuscript) and manuscript.authors.has(person)
}

pub spec fn wrote_earlier_round(state: State, id: Text, person: Text) -> Bool {
  any earlier: Text {
    precedes(state, earlier, id) and is_written_by(state, earlier, person)
  }
}

// Whether the referee declined, didn't answer or was removed in an earlier round.
pub spec fn has_dropped_out(state: State, id: Text, referee: Text) -> Bool {
  any earlier: Text {
    precedes(state, earlier, id)
      and state.invitations.row((earlier, referee))?.stage is some(:declined | :expired | :removed)
  }
}

pub spec fn is_returning(state: State, id: Text, referee: Text) -> Bool {
  not has_dropped_out(state, id, referee) and any earlier: Text {
    precedes(state, earlier, id) and state.invitations.row((earlier, referee))?.stage == :reported
  }
}

// Whether an edit sent no offer to anyone who has dropped out of that paper.
pub spec fn asks_no_dropouts(before: State, after: State) -> Bool {
  every key: (Text, Text) {
    if after.invitations.row(key)?.stage == :offered
        and after.invitations.row(key) != before.invitations.row(key) {
      not has_dropped_out(after, key.0, key.1)
    }
  }
}

pub spec fn earlier_rounds_are_closed(state: State) -> Bool {
  every id: Text {
    every earlier: Text {
      if precedes(state, earlier, id) { state.manuscripts.row(earlier)?.is_closed == true }
    }
  }
}

// Whether this would be its paper's latest round, and follow only closed ones.
pub spec fn comes_last(state: State, id: Text, manuscript: Manuscript) -> Bool {
  (every later: Text { not precedes(state, id, later) })
    and every earlier in manuscript.earlier_rounds {
      earlier != id and state.manuscripts.row(earlier)?.is_closed == true
    }
}

// ## Conflicts

// Whether the referee is neither an author of the manuscript, nor an author's colleague or recent
// coauthor, nor an author of an earlier round.
pub spec fn is_impartial(state: State, id: Text, referee: Text, today: Date) -> Bool {
  state.manuscripts.row(id) is some(manuscript)
    and state.people.row(referee) is some(person)
    and not wrote_earlier_round(state, id, referee)
    and every author in manuscript.authors {
      author != referee
        and state.people.row(author) is some(writer)
        and (every place in person.workplaces { not includes(writer.workplaces, place.match_key) })
        and not (state.coauthors.row((referee, author)) is some(last_on)
          and conflicts.is_recent(last_on, today))
    }
}

pub spec fn are_colleagues(state: State, one: Text, other: Text) -> Bool {
  state.people.row(one) is some(person)
    and state.people.row(other) is some(colleague)
    and any place in person.workplaces { includes(colleague.workplaces, place.match_key) }
}

// Whether the referee has an open offer of the manuscript, or owes a report on it.
pub spec fn holds(state: State, id: Text, referee: Text) -> Bool {
  state.invitations.row((id, referee))?.stage is some(:offered | :accepted)
}

pub spec fn is_open(state: State, id: Text) -> Bool {
  state.manuscripts.row(id)?.is_closed == false
}

// Nobody holds a manuscript that they have a conflict with, or one that's closed. A coauthorship is
// only looked up one way round, so it has to be stored both ways. Earlier rounds have to be closed,
// so that their authors can't change.
pub spec fn is_sound(state: State, today: Date) -> Bool {
  coauthors_are_mutual(state) and earlier_rounds_are_closed(state) and every id: Text {
    every referee: Text {
      if holds(state, id, referee) {
        is_open(state, id) and is_impartial(state, id, referee, today)
      }
    }
  }
}

pub spec fn coauthors_are_mutual(state: State) -> Bool {
  every one: Text {
    every other: Text {
      state.coauthors.row((one, other)) == state.coauthors.row((other, one))
    }
  }
}

// A new server is sound, and `State.rules` has every change keep it so.
pub proof fn new_state_is_sound(today: Date) { claim is_sound(State {}, today) }

// No conflict comes about just because time passes between two changes.
pub proof fn stays_sound(state: State, today: Date, later: Date) {
  require is_sound(state, today), today <= later
  claim is_sound(state, later)
}

// ## Editors

// Whether the chief has said that this account is an author of any round of the manuscript's paper.
pub spec fn wrote(state: State, account: Text, id: Text) -> Bool {
  state.identities.row(account) is some(person) and any round: Text {
    is_written_by(state, round, person)
      and (round == id or precedes(state, round, id) or precedes(state, id, round))
  }
}

// ## Edits

// Whether an edit changed nothing but invitations and searches.
pub spec fn keeps_records(before: State, after: State) -> Bool {
  identical(after, State { ..before, invitations: after.invitations, searches: after.searches })
}

// Whether an edit did nothing but end offers and reviews, and plan the next look.
pub spec fn only_withdraws(before: State, after: State) -> Bool {
  keeps_records(before, after) and answers_nothing(before, after) and every id: Text {
    every referee: Text {
      if holds(after, id, referee) {
        after.invitations.row((id, referee)) == before.invitations.row((id, referee))
      }
    }
  }
}

// Whether an edit accepted, declined or reported on nobody's behalf, removed nobody and canceled no
// answer.
pub spec fn answers_nothing(before: State, after: State) -> Bool {
  cancels_nothing(before, after) and every key: (Text, Text) {
    if after.invitations.row(key)?.stage is some(:accepted | :declined | :reported | :removed) {
      after.invitations.row(key) == before.invitations.row(key)
    }
  }
}

// Whether an edit left the referees alone, and gave none of them a review. The proof of their
// limits uses this to pass over everything but an acceptance.
pub spec fn adds_no_reviews(before: State, after: State) -> Bool {
  identical(after.referees, before.referees)
    and (every key: (Text, Text) {
      if after.invitations.row(key)?.stage == :accepted {
        after.invitations.row(key) == before.invitations.row(key)
      }
    })
    and every id: Text { review_count(after, id) <= review_count(before, id) }
}

// Unlike `stage_count`, this has no ceiling.
spec fn review_count(state: State, referee: Text) -> Int {
  state.invitations.rows_with(it => it.stage, (referee, "accepted")).size()
}

// Whether an edit sent no offer to anyone who has a conflict.
pub spec fn offers_are_impartial(before: State, after: State, today: Date) -> Bool {
  every key: (Text, Text) {
    if after.invitations.row(key)?.stage == :offered
        and after.invitations.row(key) != before.invitations.row(key) {
      is_impartial(before, key.0, key.1, today)
    }
  }
}

// ## Panels

// Whether this is one of the manuscript's subjects, and the referee knows it.
pub spec fn is_qualified(state: State, id: Text, referee: Text, subject: Text) -> Bool {
  state.manuscripts.row(id) is some(manuscript)
    and manuscript.subjects.has(subject)
    and state.referees.row(referee) is some(record)
    and record.subjects.has(subject)
}

pub spec fn has_expertise(state: State, id: Text, referee: Text, expertise: [Text]) -> Bool {
  every subject: Text {
    expertise.has(subject) == is_qualified(state, id, referee, subject)
  }
}

pub spec fn is_on_panel(state: State, id: Text, referee: Text, today: Date) -> Bool {
  state.invitations.row((id, referee))?.stage is some(:accepted | :reported)
    and is_impartial(state, id, referee, today)
}

// Whether `panel` names everyone who is on the panel, once each, and nobody else.
pub spec fn lists_panel(state: State, id: Text, today: Date, panel: [Text]) -> Bool {
  panel.all_distinct(referee => referee)
    and every referee: Text { panel.has(referee) == is_on_panel(state, id, referee, today) }
}

pub spec fn has_reader(state: State, id: Text, subject: Text, today: Date) -> Bool {
  any referee: Text {
    is_on_panel(state, id, referee, today) and is_qualified(state, id, referee, subject)
  }
}

// ## Waves

// How many of the referee's invitations are at the stage with this name. The store counts no higher
// than 2^50.
spec fn stage_count(state: State, referee: Text, stage: Text) -> Int {
  min(state.invitations.rows_with(it => it.stage, (referee, stage)).size(), 1 << 50)
}

// Whether nothing stands in the way of sending the referee an offer.
pub spec fn can_be_asked(state: State, id: Text, referee: Text, today: Date) -> Bool {
  state.referees.row(referee) is some(record)
    and not record.is_paused
    and stage_count(state, referee, "accepted") < record.limit
    and (is_returning(state, id, referee)
      or stage_count(state, referee, "accepted") + stage_count(state, referee, "offered")
        < record.limit)
    and state.invitations.row((id, referee))?.stage is none
      | some(:conflicted | :not_needed | :no_room)
    and not has_dropped_out(state, id, referee)
    and is_impartial(state, id, referee, today)
}

pub spec fn is_candidate(state: State, id: Text, referee: Text, today: Date) -> Bool {
  can_be_asked(state, id, referee, today)
    and any subject: Text { is_qualified(state, id, referee, subject) }
}

// Whether the panel would have less of this need if the referee accepted.
pub spec fn would_help(state: State, id: Text, referee: Text, need: Need) -> Bool {
  if need is :reader(subject) { is_qualified(state, id, referee, subject) } else { true }
}

// Whether this is the referee's chance of accepting, in thousandths.
pub spec fn has_chance(state: State, referee: Text, chance: Int) -> Bool {
  record = state.referees.row(referee) else return false
  accepted = record.earlier_acceptances
    + stage_count(state, referee, "accepted")
    + stage_count(state, referee, "reported")
  refused = record.earlier_refusals
    + stage_count(state, referee, "declined")
    + stage_count(state, referee, "expired")
  chance == waves.estimate(accepted, refused)
}

pub spec fn describes(state: State, id: Text, prospect: Prospect) -> Bool {
  has_expertise(state, id, prospect.id, prospect.expertise)
    and prospect.is_returning == is_returning(state, id, prospect.id)
    and if prospect.is_returning {
      prospect.chance == 1000
    } else {
      has_chance(state, prospect.id, prospect.chance)
    }
}

// ## Asking again

// Whether an editor may send the referee a new offer in place of their answer.
pub spec fn can_be_asked_again(state: State, id: Text, referee: Text, now: Moment) -> Bool {
  today = time.date(now)
  state.invitations.row((id, referee)) is some(invitation)
    and (invitation.stage is :declined | :expired | :removed
      or (invitation.stage is :offered and now >= invitation.offered_at + 14 * 24h))
    and state.referees.row(referee)?.is_paused == false
    and has_room(state, referee)
    and not has_dropped_out(state, id, referee)
    and is_impartial(state, id, referee, today)
}

// Whether the referee knows one of the subjects, and is returning or could meet one of these needs.
pub spec fn is_of_use(state: State, id: Text, referee: Text, needs: [Need]) -> Bool {
  (any subject: Text { is_qualified(state, id, referee, subject) })
    and (is_returning(state, id, referee)
      or any need in needs { would_help(state, id, referee, need) })
}

// Whether an edit left every invitation that was declined, expired or removed as it was.
pub spec fn cancels_nothing(before: State, after: State) -> Bool {
  every key: (Text, Text) {
    if before.invitations.row(key)?.stage is some(:declined | :expired | :removed) {
      after.invitations.row(key) == before.invitations.row(key)
    }
  }
}

// ## Room

pub spec fn is_offered(state: State, id: Text, referee: Text) -> Bool {
  state.invitations.row((id, referee))?.stage == :offered
}

pub spec fn has_room(state: State, referee: Text) -> Bool {
  state.referees.row(referee) is some(record)
    and stage_count(state, referee, "accepted") < record.limit
}

// Whether everyone whom an edit sent an offer has room for it.
pub spec fn new_offers_fit(before: State, after: State) -> Bool {
  every key: (Text, Text) {
    if after.invitations.row(key)?.stage == :offered
        and after.invitations.row(key) != before.invitations.row(key) {
      has_room(after, key.1)
    }
  }
}
