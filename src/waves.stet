// Chooses whom to invite, so that a panel can be expected and nobody is asked in vain.
import ./panel { Need }

// Chances are in thousandths, so offers whose chances add up to this can expect one acceptance.
pub const certain = 1000

// The floor keeps a wave measured: no seat or subject takes more than 20 offers.
const least_chance = 50

pub type Chance = Int where least_chance <= it <= certain

// Everyone starts as if they had accepted one offer of three, since most people don't accept. It's
// rounded up, so that three such newcomers add up to one acceptance.
pub fn chance(accepted: u32, refused: u32) -> Chance {
  claim result == estimate(accepted, refused)

  max(((Int(accepted) + 1) * certain).ceil_div(Int(accepted) + refused + 3), least_chance)
}

// Someone who has an open offer, or could be sent one.
pub data Prospect { id: Text, expertise: List<Text>, chance: Chance, is_returning: Bool = false }

// How much of a need these people can be expected to meet.
fn expected(need: Need, prospects: [Prospect]) -> Int {
  claim result == supply(need, prospects)

  prospects.sum(prospect => share(need, prospect))
}

fn share(need: Need, prospect: Prospect) -> Int {
  if need.is_served_by(prospect.expertise) { prospect.chance } else { 0 }
}

fn wanted(need: Need) -> Int {
  match need {
    :seats(count) => count * certain
    :reader(_) => certain
  }
}

pub fn is_enough(needs: [Need], invited: [Prospect]) -> Bool {
  claim result == every need in needs { supply(need, invited) >= demand(need) }

  needs.all(need => expected(need, invited) >= wanted(need))
}

// Returns the candidates to invite, on top of those who are `invited` already. It starts from all
// of them and drops whoever can be spared, in order, so list the best choices last. A returning
// referee is never dropped.
pub fn choose(needs: [Need], invited: [Prospect], candidates: [Prospect]) -> List<Prospect> {
  claim every chosen in result { candidates.has(chosen) }
  claim if candidates.all_distinct(it => it.id) { result.all_distinct(it => it.id) }

  // Each need can be expected to be met, or else everyone who could help is asked.
  claim every need in needs {
    supply(need, invited) + supply(need, result) >= demand(need) or every candidate in candidates {
      result.has(candidate) or not need.is_served_by(candidate.expertise)
    }
  }

  claim every candidate in candidates {
    if candidate.is_returning { result.has(candidate) }
  }

  claim has_nobody_to_spare(result, needs, invited)

  var spare = needs.map(need => expected(need, invited) + expected(need, candidates) - wanted(need))
  var wave = List<Prospect>()
  for at, candidate in candidates {
    invariant every i, need in needs {
      spare[i]
        == supply(need, invited)
          + supply(need, wave)
          + supply(need, candidates[at..])
          - demand(need)
    }

    invariant every i, need in needs {
      spare[i] >= 0 or every j in 0..at {
        wave.has(candidates[j]) or not need.is_served_by(candidates[j].expertise)
      }
    }

    invariant every chosen in wave { candidates[..at].has(chosen) }
    invariant every chosen in wave { not can_spare(chosen, needs, spare) }

    if can_spare(candidate, needs, spare) {
      for i, need in needs { spare[i] -= share(need, candidate) }
    } else {
      wave.push(candidate)
    }
  }

  wave
}

fn can_spare(candidate: Prospect, needs: [Need], spare: [Int]) -> Bool {
  not candidate.is_returning and every i, need in needs {
    spare[i] >= candidate.chance or not need.is_served_by(candidate.expertise)
  }
}

pub spec fn estimate(accepted: Int, refused: Int) -> Int {
  opaque
  max((1000 * (accepted + 1)).ceil_div(max(accepted + refused, 0) + 3), 50)
}

// Without any one of them who isn't returning, a need that they serve would fall short.
pub spec fn has_nobody_to_spare(wave: [Prospect], needs: [Need], invited: [Prospect]) -> Bool {
  every chosen in wave {
    chosen.is_returning or any need in needs {
      need.is_served_by(chosen.expertise)
        and supply(need, invited) + supply(need, wave) - chosen.chance < demand(need)
    }
  }
}

pub spec fn supply(need: Need, prospects: [Prospect]) -> Int {
  prospects.sum(prospect => if need.is_served_by(prospect.expertise) {
    Int(prospect.chance)
  } else {
    0
  })
}

pub spec fn demand(need: Need) -> Int {
  if need is :seats(count) { 1000 * count } else { 1000 }
}
