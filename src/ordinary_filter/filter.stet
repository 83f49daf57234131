// Picks which ordinary breakfasts are served, and does nothing else. What the game says about
// olives all comes from safety, which is exact. This filter counts on short steps alone, so it
// turns away some breakfasts that could be solved. Letting more through, or fewer, would change the
// seeds' mornings.
//
// The rest of this folder proves that a breakfast which passes can be solved. That spares the deal
// from asking safety too, which would have to list every ring.
part filter_proof, progress_proof

import ../evidence { Evidence, Food, Olive, Snake, everyone }
import ../reasoning {
  could_be_neighbors, could_supply, dependents, depends_on, is_cleared_by, is_needed,
  neighbors_could_be, no_reason_applies, reason_to_clear, suspects, would_crowd,
}
import ../ring { Ring, could_answer, is_honest }
import ../safety { is_safe, is_solvable }

// Evidence passes if this many olives can leave one suspect, whoever objects to them.
pub fn passes_filter(evidence: Evidence, olives: Size) -> Bool {
  decreases (olives, 1)

  claim never panics except ["deep recursion"]
  claim terminates
  claim result == has_plan(evidence, olives)
  claim if result { is_solvable(evidence, olives) } by { plan_is_solution(evidence, olives) }

  // An olive given to a suspect either exposes it or clears it, and the last suspect needs none.
  suspected = suspects(evidence)
  if suspected.size <= olives + 1 { return true }
  if olives == 0 { return false }

  // The suspects are only tried first to save time.
  eaters = suspected + everyone.filter(snake => not suspected.has(snake))
  prove every snake: Snake { eaters.has(snake) }
  for at, eater in eaters {
    invariant every tried in eaters[..at] { not is_planned(evidence, tried, olives) }

    if every_outcome_passes(evidence, eater, suspected, olives) { return true }
  }

  false
}

// Whether the evidence still passes, whoever objects, once `eater` has had one of these olives.
fn every_outcome_passes(
  evidence: Evidence,
  eater: Snake,
  suspected: [Snake],
  olives: Size,
) -> Bool {
  proved require olives > 0 and suspected == suspects(evidence)
  decreases (olives, 0)

  claim result == is_planned(evidence, eater, olives)

  if evidence.has_had_olive(eater) { return false }
  outcomes = possible_outcomes(evidence, eater, suspected)
  for at, olive in outcomes {
    invariant every done in outcomes[..at] { has_plan_after(evidence, done, olives - 1) }

    if not passes_filter(evidence.with_olive(olive), olives - 1) { return false }
  }

  true
}

// Any two snakes that could be the eater's neighbors may object, and any suspect may join in.
// Silence is left out, since it settles the matter.
fn possible_outcomes(evidence: Evidence, eater: Snake, suspected: [Snake]) -> List<Olive> {
  claim every olive: Olive {
    result.has(olive) == (olive.eater == eater and is_foreseen(evidence, olive, suspected))
  }

  pairs = possible_neighbors(evidence, eater)
  var outcomes = List<Olive>()
  for at, (left, right) in pairs {
    invariant every olive: Olive {
      outcomes.has(olive)
        == (olive.eater == eater
          and any pair in pairs[..at] { is_answer_of(olive, pair.0, pair.1, suspected) })
    }

    prove could_flank(evidence, eater, left, right)
    add_answers(edit outcomes, eater, left, right, suspected)
  }

  outcomes
}

fn possible_neighbors(evidence: Evidence, eater: Snake) -> List<(Snake, Snake)> {
  claim every a: Snake {
    every b: Snake { result.has((a, b)) == could_flank(evidence, eater, a, b) }
  }

  nearby = everyone.filter(snake => could_be_neighbors(evidence, eater, snake))
  var pairs = List<(Snake, Snake)>()
  for at, left in nearby {
    invariant every a: Snake {
      every b: Snake {
        pairs.has((a, b)) == (nearby[..at].has(a) and could_flank(evidence, eater, a, b))
      }
    }

    rights = nearby.filter(
      right => left < right
        and evidence.tastes(eater).fit_between(evidence.dish(left), evidence.dish(right))
    )
    pairs.append(rights.map(right => (left, right)))
  }

  pairs
}

// Adds what the player might hear if the eater lies between these two.
fn add_answers(
  edit outcomes: List<Olive>,
  eater: Snake,
  left: Snake,
  right: Snake,
  suspected: [Snake],
) {
  proved require left < right

  claim every olive: Olive {
    outcomes.has(olive)
      == ((old outcomes).has(olive)
        or (olive.eater == eater and is_answer_of(olive, left, right, suspected)))
  }

  outcomes.push(Olive { eater, objectors: [left, right] })
  for at, bluffer in suspected {
    invariant every olive: Olive {
      outcomes.has(olive)
        == ((old outcomes).has(olive)
          or (olive.eater == eater and is_answer_of(olive, left, right, suspected[..at])))
    }

    if [eater, left, right].has(bluffer) { continue }
    outcomes.push(Olive { eater, objectors: [left, right, bluffer].sorted() })
  }
}
