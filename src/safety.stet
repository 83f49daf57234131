// Tells a safe olive from a gamble, by trying it in every ring that fits. It sees only the
// evidence, so a player could tell as well.
part safety_proof

import ./evidence { Evidence, Olive, Snake, everyone }
import ./ring { Ring, could_answer, could_be_stranger, is_honest }
import ./search { are_all_that_fit, explains_olive, possible_strangers, rings_that_fit }

// Only one snake could be the stranger.
pub spec fn is_settled(evidence: Evidence) -> Bool {
  every one: Ring {
    every other: Ring {
      if is_honest(one, evidence) and is_honest(other, evidence) {
        one.stranger() == other.stranger()
      }
    }
  }
}

// The promise to the player. The matter is settled, or will be once these olives are well spent.
pub spec fn is_solvable(evidence: Evidence, olives: Int) -> Bool {
  decreases (max(olives, 0), 1)

  is_settled(evidence) or any eater: Snake { is_safe(evidence, eater, olives) }
}

// The first olive can go to `eater`, whichever ring is the true one and whether or not the stranger
// bluffs. The eater is chosen before the ring is, so the choice can't depend on the secret.
pub spec fn is_safe(evidence: Evidence, eater: Snake, olives: Int) -> Bool {
  decreases (max(olives, 0), 0)

  olives > 0 and not evidence.has_had_olive(eater) and every ring: Ring {
    every olive: Olive {
      every later: Evidence {
        if is_honest(ring, evidence)
            and olive.eater == eater
            and could_answer(ring, olive)
            and later.is_after(evidence, olive) {
          is_solvable(later, olives - 1)
        }
      }
    }
  }
}

spec fn could_hear(evidence: Evidence, olive: Olive) -> Bool {
  any ring: Ring { is_honest(ring, evidence) and could_answer(ring, olive) }
}

// The player could hear this next, and it would leave too much for the olives after it.
pub spec fn is_bad_answer(evidence: Evidence, olive: Olive, olives_after: Int) -> Bool {
  could_hear(evidence, olive) and any later: Evidence {
    later.is_after(evidence, olive) and not is_solvable(later, olives_after)
  }
}

// Everyone who could safely get the next of these olives.
pub fn safe_eaters(evidence: Evidence, olives: Size) -> List<Snake> {
  claim never panics except ["deep recursion"]
  claim terminates
  claim every eater: Snake { result.has(eater) == is_safe(evidence, eater, olives) }

  rings = rings_that_fit(evidence)
  everyone.filter(eater => is_safe_in(rings, evidence, eater, olives))
}

// Returns who should get the next of these olives, or none if every choice would be a gamble.
pub fn best_eater(evidence: Evidence, olives: Size) -> Snake? {
  claim if result is some(eater) {
    is_safe(evidence, eater, olives)
  } else {
    every eater: Snake { not is_safe(evidence, eater, olives) }
  }

  // Those who could be the stranger come first, since an olive that's given to one is never wasted.
  claim every snake: Snake {
    if could_be_stranger(evidence, snake) and is_safe(evidence, snake, olives) {
      result is some(eater) and could_be_stranger(evidence, eater)
    }
  }

  rings = rings_that_fit(evidence)
  possible_strangers(evidence).first_where(eater => is_safe_in(rings, evidence, eater, olives))
    else everyone.first_where(eater => is_safe_in(rings, evidence, eater, olives))
}

pub fn can_solve(evidence: Evidence, olives: Size) -> Bool {
  claim result == is_solvable(evidence, olives)

  is_solvable_in(rings_that_fit(evidence), evidence, olives)
}

// Returns an answer which shows that this snake's olive is a gamble, or none if it's safe.
pub fn bad_answer(evidence: Evidence, eater: Snake, olives_after: Size) -> Olive? {
  proved require not evidence.has_had_olive(eater)

  claim (result is none) == is_safe(evidence, eater, olives_after + 1)
  claim if result is some(olive) {
    olive.eater == eater and is_bad_answer(evidence, olive, olives_after)
  }

  bad_answer_in(rings_that_fit(evidence), evidence, eater, olives_after)
}

fn is_solvable_in(rings: [Ring], evidence: Evidence, olives: Size) -> Bool {
  proved require are_all_that_fit(rings, evidence)
  decreases (olives, 1)

  claim result == is_solvable(evidence, olives)

  if rings.all(ring => ring.stranger() == rings[0].stranger()) { return true }
  everyone.any(eater => is_safe_in(rings, evidence, eater, olives))
}

fn is_safe_in(rings: [Ring], evidence: Evidence, eater: Snake, olives: Size) -> Bool {
  proved require are_all_that_fit(rings, evidence)
  decreases (olives, 0)

  claim result == is_safe(evidence, eater, olives)

  if olives == 0 or evidence.has_had_olive(eater) { return false }
  bad_answer_in(rings, evidence, eater, olives - 1) is none
}

fn bad_answer_in(rings: [Ring], evidence: Evidence, eater: Snake, olives_after: Size) -> Olive? {
  proved require are_all_that_fit(rings, evidence) and not evidence.has_had_olive(eater)
  decreases (olives_after, 2)

  claim (result is none) == is_safe(evidence, eater, olives_after + 1)
  claim if result is some(olive) {
    olive.eater == eater and is_bad_answer(evidence, olive, olives_after)
  }

  answers = possible_answers(rings, eater)
  prove every olive: Olive {
    answers.has(olive) == (olive.eater == eater and could_hear(evidence, olive))
  }

  for at, olive in answers {
    invariant every done in answers[..at] { not is_bad_answer(evidence, done, olives_after) }

    remaining = rings.filter(ring => explains_olive(ring, olive))
    if not is_solvable_in(remaining, evidence.with_olive(olive), olives_after) { return olive }
  }

  none
}

// What these rings could answer to an olive. Answers with no bluff in them come first.
fn possible_answers(rings: [Ring], eater: Snake) -> List<Olive> {
  claim every olive: Olive {
    result.has(olive) == (olive.eater == eater and any ring in rings { could_answer(ring, olive) })
  }

  honest = rings.map(ring => ring.hear_olive(eater, false))
  bluffed = rings.map(ring => ring.hear_olive(eater, true))
  prove every olive: Olive {
    every at, ring in rings {
      if olive.eater == eater and could_answer(ring, olive) {
        olive == honest[at] or olive == bluffed[at]
      }
    }
  } by {
    answer_is_heard(ring, olive)
  }

  Set.of(honest + bluffed).keys()
}
