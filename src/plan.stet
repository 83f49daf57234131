// Chooses who should get an olive. It sees only the evidence, so a player could choose as well.
import ./evidence { Evidence, Olive, Snake, everyone }
import ./reasoning { could_be_neighbors, suspects }

// Whether this many olives are sure to leave one suspect, whoever objects to them.
pub fn can_settle(evidence: Evidence, olives: Size) -> Bool {
  // An olive given to a suspect either exposes it or clears it, and the last suspect needs none.
  suspects(evidence).size <= olives + 1 or best_eater(evidence, olives) is not none
}

// Returns who should get the next of these olives, or none if every choice would need luck.
pub fn best_eater(evidence: Evidence, olives: Size) -> Snake? {
  if olives == 0 { return none }

  // Suspects come first, since an olive that's given to one is never wasted.
  in_doubt = suspects(evidence)
  for eater in in_doubt + everyone.filter(snake => not in_doubt.has(snake)) {
    if evidence.has_had_olive(eater) { continue }
    outcomes = possible_outcomes(evidence, eater, in_doubt)
    if outcomes.all(olive => can_settle(evidence.with_olive(olive), olives - 1)) { return eater }
  }

  none
}

// Any two snakes that could be the eater's neighbors may object, and any suspect may join in.
// Silence is left out, since it settles the matter.
fn possible_outcomes(evidence: Evidence, eater: Snake, in_doubt: [Snake]) -> List<Olive> {
  nearby = everyone.filter(snake => could_be_neighbors(evidence, eater, snake))
  var outcomes = List<Olive>()
  for at, left in nearby {
    for right in nearby[at + 1..] {
      if not evidence.tastes(eater).fit_between(evidence.dish(left), evidence.dish(right)) {
        continue
      }

      outcomes.push(Olive { eater, objectors: [left, right] })
      for bluffer in in_doubt {
        if [eater, left, right].has(bluffer) { continue }
        outcomes.push(Olive { eater, objectors: [left, right, bluffer].sorted() })
      }
    }
  }

  outcomes
}
