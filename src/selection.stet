// Whom a manuscript's next wave asks. This finds the candidates in the records and ranks them, and
// waves.stet says how many are needed.
import ./dossiers { Dossier }
import ./eligibility
import ./panel { Need }
import ./prospects { invitees, prospect, recent_offers }
import ./state { State }
import ./terms { describes, is_candidate, is_qualified, is_returning, would_help }
import ./waves { demand, has_nobody_to_spare, Prospect, supply }

fn find_experts(state: State, dossier: Dossier) -> Set<Text> {
  proved require dossier.is_drawn_from(state)
  claim every referee: Text {
    result.has(referee) == any subject: Text { is_qualified(state, dossier.id, referee, subject) }
  }

  var found = Set<Text>()
  for subject in dossier.manuscript.subjects { found.extend(state.experts_in(subject)) }
  found
}

// Those who know one of the subjects and can be asked.
fn find_candidates(state: State, dossier: Dossier) -> List<Prospect> {
  proved require dossier.is_drawn_from(state)
  claim result.all_distinct(it => it.id)
  claim every it in result {
    is_candidate(state, dossier.id, it.id, dossier.today) and describes(state, dossier.id, it)
  }

  claim every referee: Text {
    if is_candidate(state, dossier.id, referee, dossier.today) {
      any it in result { it.id == referee }
    }
  }

  experts = find_experts(state, dossier)

  var found = List<Prospect>()
  for id in experts {
    invariant every it in found { not _rest.has(it.id) }

    referee = state.referee(id)
    if eligibility.obstacle(state, dossier, id, referee) is none {
      found.push(prospect(state, dossier, id, referee))
    }
  }

  found
}

// Puts the best choices last. They meet the most needs, then were asked least in the past year,
// which spreads the work, and then are likeliest to accept.
fn ranked(state: State, needs: [Need], candidates: [Prospect], now: Moment) -> List<Prospect> {
  claim is_permutation(result, candidates)

  scored = candidates.map(candidate => {
    served = needs.count(need => need.is_served_by(candidate.expertise))
    (served, recent_offers(state, candidate.id, now), candidate)
  })

  prove scored.map(entry => entry.2) == candidates
  best_first = scored.sorted_by(((served, asked, it)) => (-served, asked, -it.chance, it.id[..]))
  best_first.map(entry => entry.2).reversed()
}

// Whom to ask now. It's nobody if the offers that are open are enough to expect a panel.
pub fn next_wave(state: State, dossier: Dossier, now: Moment) -> List<Prospect> {
  proved require dossier.is_drawn_from(state)
  claim result.all_distinct(it => it.id)
  claim every it in result {
    is_candidate(state, dossier.id, it.id, dossier.today) and describes(state, dossier.id, it)
  }

  claim has_nobody_to_spare(result, dossier.needs(state), invitees(state, dossier))

  // Unless the open offers are enough, every returning referee who can be asked is.
  claim if waves.is_enough(dossier.needs(state), invitees(state, dossier)) {
    result.is_empty()
  } else {
    every referee: Text {
      if is_candidate(state, dossier.id, referee, dossier.today)
          and is_returning(state, dossier.id, referee) {
        any it in result { it.id == referee }
      }
    }
  }

  // Each need can be expected to be met, or else everyone who could help is asked.
  claim every need in dossier.needs(state) {
    supply(need, invitees(state, dossier)) + supply(need, result) >= demand(need)
      or every referee: Text {
        if is_candidate(state, dossier.id, referee, dossier.today)
            and would_help(state, dossier.id, referee, need) {
          any it in result { it.id == referee }
        }
      }
  }

  (needs, invited) = (dossier.needs(state), invitees(state, dossier))
  if waves.is_enough(needs, invited) { return [] }

  candidates = find_candidates(state, dossier)
  in_order = ranked(state, needs, candidates, now)
  prove every need in needs {
    every referee: Text {
      if is_candidate(state, dossier.id, referee, dossier.today)
          and would_help(state, dossier.id, referee, need) {
        any it in in_order { it.id == referee and need.is_served_by(it.expertise) }
      }
    }
  }

  waves.choose(needs, invited, in_order)
}
