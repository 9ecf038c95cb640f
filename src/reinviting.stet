// An editor cancels a referee's answer, and asks them again. eligibility.stet says when they may.
import ./dossiers { dossier_at }
import ./eligibility
import ./state { State }
import ./terms {
  adds_no_reviews, asks_no_dropouts, can_be_asked_again, is_of_use, keeps_records, new_offers_fit,
}

// Puts a new offer in place of the referee's old answer. It doesn't call `recruiting.advance`,
// which might open a wave, so it has to see to the new deadline itself.
pub fn ask_again(edit state: State, id: Str, referee: Str, now: Moment) {
  spec needs = dossier_at(old state, id, now).needs(old state)
  claim succeeds
    == (can_be_asked_again(old state, id, referee, now)
      and is_of_use(old state, id, referee, needs))
  claim if fails { identical(state, old state) }
  claim keeps_records(old state, state) and adds_no_reviews(old state, state)
  claim new_offers_fit(old state, state) and asks_no_dropouts(old state, state)

  // The referee has a new offer, under the latest wave's number, and no other invitation changes.
  claim if succeeds {
    state.invitations.row((id, referee)) is some(it)
      and it.stage is :offered
      and it.offered_at == now
      and (old state).searches.row(id)?.waves == it.wave
      and state.searches.row(id)?.waves == it.wave
  }

  claim if succeeds {
    state.invitations.differs_only_at((old state).invitations, (id, referee))
  }

  dossier = dossier_at(state, id, now)
  if eligibility.refusal(state, dossier, referee, now) is some(reason) { fail reason }

  search = state.search(id)
  state.offer(id, referee, search.waves, now)
  deadline = state.invitation(id, referee).deadline()
  state.look_at(id, min(search.next_look else deadline, deadline))
}
