// Proves that what a referee reads doesn't depend on who else was asked, or on what they answered
// or wrote. Nothing calls this code.
import error
import ./offers { OfferView }
import ./referees { RefereeView }
import ./state { Invitation, Report, State }

// The referees' GET routes, apart from the list of offers. That walks an index, which a proof can't
// compare, so `offers.page_for` claims instead that each item is the referee's own.
pub type Get = offer(id: Text) | own_record

type Outcome = offer(OfferView) | own_record(RefereeView) | refused(error.Error)

fn outcome_of(state: State, account: Str, get: Get, now: Moment) -> Outcome {
  {
    match get {
      :offer(id) => Outcome.offer(offers.offer_for(state, account, id, now))
      :own_record => Outcome.own_record(referees.record_for(state, account))
    }
  } catch refusal {
    :refused(refusal)
  }
}

// Adding, changing or removing another referee's invitation and report makes no difference to a
// reply or a refusal.
pub fn other_referees_change_no_reply(
  edit state: State,
  account: Str,
  get: Get,
  now: Moment,
  manuscript: Str,
  other: Str,
  invitation: Invitation?,
  report: Report?,
) -> ProofOnly<Bool> fails nothing {
  claim result

  if state.referees.get(other)?.account == account { return proof_only(true) }

  before = outcome_of(state, account, get, now)
  match invitation {
    some(row) => state.invitations.put((manuscript, other), row)
    none => state.invitations.remove((manuscript, other))
  }

  match report {
    some(row) => state.reports.put((manuscript, other), row)
    none => state.reports.remove((manuscript, other))
  }

  // Everyone else's counts are as they were.
  prove every key: (Text, Text) {
    key.0 == other
      or state.invitations.rows_with(it => it.stage, key).size()
        == (old state).invitations.rows_with(it => it.stage, key).size()
  }

  after = outcome_of(state, account, get, now)
  proof_only(identical(before, after))
}
