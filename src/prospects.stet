// What a referee would bring to a manuscript: their subjects, and their chance of accepting.
import ./dossiers { Dossier }
import ./panel { Need }
import ./state { Referee, State }
import ./terms { describes, has_chance, is_returning }
import ./waves { Prospect }

const year = 365 * 24h

pub fn chance_of(state: State, id: Str, referee: Referee) -> waves.Chance {
  claim if state.referees.row(id) == referee { has_chance(state, id, result) }

  accepted = referee.earlier_acceptances + state.count(id, :accepted) + state.count(id, :reported)
  refused = referee.earlier_refusals + state.count(id, :declined) + state.count(id, :expired)
  waves.chance(u32(accepted), u32(refused))
}

pub fn recent_offers(state: State, id: Str, now: Moment) -> Size {
  state.offers_since(id, now - year)
}

pub fn prospect(state: State, dossier: Dossier, id: Str, referee: Referee) -> Prospect {
  claim result.id == id
  claim if dossier.is_drawn_from(state) and state.referees.row(id) == referee {
    describes(state, dossier.id, result)
  }

  is_back = dossier.goes_back_to(state, id)
  chance = if is_back { waves.certain } else { chance_of(state, id, referee) }
  Prospect { id, expertise: dossier.known_to(referee), chance, is_returning: is_back }
}

// Those who have an open offer of the manuscript.
pub fn invitees(state: State, dossier: Dossier) -> List<Prospect> {
  claim result.all_distinct(it => it.id)
  claim if dossier.is_drawn_from(state) {
    every it in result { describes(state, dossier.id, it) }
  }

  claim every referee: Text {
    result.any(it => it.id == referee)
      == (state.invitations.row((dossier.id, referee))?.stage == :offered)
  }

  state.referees_at(dossier.id, [:offered])
    .map(id => prospect(state, dossier, id, state.referee(id)))
}

// A returning referee is wanted whatever the panel needs, so long as they know one of the subjects.
pub fn is_wanted(invitee: Prospect, needs: [Need]) -> Bool {
  not invitee.expertise.is_empty()
    and (invitee.is_returning or needs.any(need => need.is_served_by(invitee.expertise)))
}
