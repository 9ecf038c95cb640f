// Who can be sent an offer. A wave asks `obstacle`, and an editor who asks again gets `refusal`.
// A `Bar` stops both. They're meant to differ in these ways:
//
//   The referee                                        A wave                   An editor
//   declined, expired or was removed in this round     can't ask                can ask
//   was never asked, or the service took it back       can ask                  can't ask
//   has an offer whose expiry isn't saved yet          can't ask                can ask
//   would be at their limit with their open offers     only if returning        can ask
//   would add nothing to the panel                     left to selection.stet   only if returning
import error
import time
import ./conflicts { Conflict }
import ./dossiers { Dossier }
import ./prospects { is_wanted, prospect }
import ./state { Referee, Stage, State }
import ./terms { can_be_asked, can_be_asked_again, is_of_use, is_qualified }

// What keeps a referee from any offer of a manuscript.
pub type Bar = dropped_out(Stage) | conflict(Conflict) | paused | at_limit

// `reviews` is how many they've accepted and not yet reported.
fn bar(state: State, dossier: Dossier, id: Str, referee: Referee, reviews: Int) -> Bar? {
  if dossier.dropped_out_as(state, id) is some(stage) { return :dropped_out(stage) }
  if dossier.conflict(state, id) is some(conflict) { return :conflict(conflict) }
  if referee.is_paused { return :paused }
  if reviews >= referee.limit { return :at_limit }
  none
}

// ## In a wave

pub type Obstacle = already_asked(Stage) | barred(Bar) | has_other_offers

// Why a wave can't ask this referee, if it can't.
pub fn obstacle(state: State, dossier: Dossier, id: Str, referee: Referee) -> Obstacle? {
  claim if dossier.is_drawn_from(state) and state.referees.row(id) == referee {
    (result is none) == can_be_asked(state, dossier.id, id, dossier.today)
  }

  if state.invitations.get((dossier.id, id)) is some(earlier) and not earlier.stage.may_ask_again {
    return :already_asked(earlier.stage)
  }

  reviews = state.count(id, :accepted)
  if bar(state, dossier, id, referee, reviews) is some(found) { return :barred(found) }

  // Open offers count too, so that only a returning referee is sent more than they could accept.
  is_booked = reviews + state.count(id, :offered) >= referee.limit
  if is_booked and not dossier.goes_back_to(state, id) { return :has_other_offers }
  none
}

// ## When an editor asks again

// Why an editor can't ask a referee again.
pub table Refusal | reason: error.Sentence {
  offered         | "they have an open offer of that manuscript already"
  accepted        | "they have accepted that manuscript already"
  reported        | "they have reported on that manuscript already"
  dropped_out     | "they declined, didn't answer or were removed in an earlier round"
  conflict        | "they have a conflict of interest"
  paused          | "they have paused new offers"
  at_limit        | "they have as many reviews as their limit allows"
  no_answer       | "they haven't declined, let an offer expire or been removed, so only a wave asks them"
  not_needed      | "the panel lacks nothing that they would add"
}

table refusal_for(found: Bar) -> Refusal {
  :dropped_out(_) => :dropped_out
  :conflict(_)    => :conflict
  :paused         => :paused
  :at_limit       => :at_limit
}

pub fn refusal(state: State, dossier: Dossier, id: Str, now: Moment) -> Refusal? {
  proved require dossier.is_drawn_from(state) and dossier.today == time.date(now)
  claim (result is none)
    == (can_be_asked_again(state, dossier.id, id, now)
      and is_of_use(state, dossier.id, id, dossier.needs(state)))

  referee = state.referee(id)
  stage = state.invitations.get((dossier.id, id)).map(invitation => invitation.stage_at(now))
  if stage == :offered { return :offered }
  if stage == :accepted { return :accepted }
  if stage == :reported { return :reported }

  reviews = state.count(id, :accepted)
  if bar(state, dossier, id, referee, reviews) is some(found) { return refusal_for(found) }
  if stage is not some(:declined | :expired | :removed) { return :no_answer }

  invitee = prospect(state, dossier, id, referee)
  prove if invitee.expertise.first() is some(subject) {
    is_qualified(state, dossier.id, id, subject)
  }

  if not is_wanted(invitee, dossier.needs(state)) { return :not_needed }
  none
}
