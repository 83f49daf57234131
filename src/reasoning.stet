// The steps of reasoning that a player can take. Each supposes that one snake is the stranger, so
// that all the others tell the truth, and finds something that couldn't then be so.
part soundness

import ./evidence { Evidence, Food, Olive, Snake, everyone }
import ./ring {
  Ring, has_two_neighbors, is_honest, is_honest_about, nobody_tastes_the_stranger,
  tasting_goes_both_ways,
}

// Why a snake can't be the stranger.
pub type Reason =
  | by_olive(Olive)            // The wrong number of real snakes would have objected.
  | caught_lying(Snake, Food)  // That snake can't have this taste at all, so it's the stranger.
  | needed_by(Snake, Food)     // That snake would have nobody to get this taste from.
  | would_crowd(Snake)         // That snake couldn't lie beside all those who'd need it.

// Why one real snake can't be tasting another.
pub type Obstacle = tastes_other_dishes | ignored_olive

pub fn obstacle(evidence: Evidence, taster: Snake, eater: Snake) -> Obstacle? {
  tastes = evidence.tastes(taster)
  if tastes is :both(_, _) and tastes.sides_with(evidence.dish(eater)) == 0 {
    :tastes_other_dishes
  } else if evidence.olives.any(olive => olive.eater == eater and not olive.objectors.has(taster)) {
    :ignored_olive
  } else {
    none
  }
}

pub fn could_be_neighbors(evidence: Evidence, a: Snake, b: Snake) -> Bool {
  a != b and obstacle(evidence, a, b) is none and obstacle(evidence, b, a) is none
}

pub fn could_supply(evidence: Evidence, eater: Snake, food: Food, taster: Snake) -> Bool {
  evidence.dish(eater) == food and could_be_neighbors(evidence, taster, eater)
}

pub fn is_cleared_by(olive: Olive, suspect: Snake) -> Bool {
  real_objectors = everyone.count(snake => snake != suspect and olive.objectors.has(snake))
  real_objectors != if olive.eater == suspect { 0 } else { 2 }
}

fn is_made_up(evidence: Evidence, taster: Snake, food: Food) -> Bool {
  sides = evidence.tastes(taster).sides_with(food)
  sides > 0 and everyone.count(eater => could_supply(evidence, eater, food, taster)) < sides
}

pub fn is_needed(evidence: Evidence, suspect: Snake, taster: Snake, food: Food) -> Bool {
  sides = evidence.tastes(taster).sides_with(food)
  if taster == suspect or sides == 0 { return false }
  everyone.count(eater => eater != suspect and could_supply(evidence, eater, food, taster)) < sides
}

// Whether `guest` has to lie beside `host` to get one of its tastes, if `suspect` is the stranger.
pub fn depends_on(evidence: Evidence, guest: Snake, host: Snake, suspect: Snake) -> Bool {
  food = evidence.dish(host)
  guest != suspect
    and evidence.tastes(guest).sides_with(food) > 0
    and everyone.all(
      eater => eater == host or eater == suspect or not could_supply(evidence, eater, food, guest)
    )
}

pub fn dependents(evidence: Evidence, host: Snake, suspect: Snake) -> List<Snake> {
  everyone.filter(guest => depends_on(evidence, guest, host, suspect))
}

pub fn would_crowd(evidence: Evidence, suspect: Snake, host: Snake) -> Bool {
  if host == suspect or evidence.dish(host) != evidence.dish(suspect) { return false }
  match dependents(evidence, host, suspect) {
    [] | [_] => false
    [a, b] => not evidence.tastes(host).fit_between(evidence.dish(a), evidence.dish(b))
    else => true
  }
}

// This reason is a true one for clearing `suspect`. A snake is only said to be needed for a taste
// that it could be giving.
pub spec fn reason_applies(evidence: Evidence, suspect: Snake, reason: Reason) -> Bool {
  match reason {
    :by_olive(olive) => evidence.olives.has(olive) and is_cleared_by(olive, suspect)
    :caught_lying(liar, food) => liar != suspect and is_made_up(evidence, liar, food)
    :needed_by(taster, food) =>
      is_needed(evidence, suspect, taster, food) and could_supply(evidence, suspect, food, taster)
    :would_crowd(host) => would_crowd(evidence, suspect, host)
  }
}

// Returns the plainest reason why `suspect` has to be attached, or none if no short step shows it.
pub fn reason_to_clear(evidence: Evidence, suspect: Snake) -> Reason? {
  // Whichever ring is the true one, its stranger is never cleared.
  claim every ring: Ring {
    if is_honest(ring, evidence) and suspect == ring.stranger() { result is none }
  }

  claim (result is none) == no_reason_applies(evidence, suspect)
  claim if result is some(reason) { reason_applies(evidence, suspect, reason) }

  prove every ring: Ring {
    if is_honest(ring, evidence) and suspect == ring.stranger() {
      no_reason_applies(evidence, suspect)
    }
  } by {
    stranger_is_never_cleared(ring, evidence)
  }

  for olive in evidence.olives {
    if is_cleared_by(olive, suspect) { return :by_olive(olive) }
  }

  for taster in everyone {
    for food in Food.all {
      if is_needed(evidence, suspect, taster, food) {
        return lie_or_need(evidence, suspect, taster, food)
      }
    }
  }

  for host in everyone {
    if would_crowd(evidence, suspect, host) { return :would_crowd(host) }
  }

  none
}

// Everyone seems to be needed for a taste that nobody can give, so a lie is looked for first.
fn lie_or_need(evidence: Evidence, suspect: Snake, taster: Snake, food: Food) -> Reason {
  proved require is_needed(evidence, suspect, taster, food)

  claim reason_applies(evidence, suspect, result)

  for liar in everyone {
    for taste in Food.all {
      if liar != suspect and is_made_up(evidence, liar, taste) { return :caught_lying(liar, taste) }
    }
  }

  prove not is_made_up(evidence, taster, food)
  :needed_by(taster, food)
}

// Those whom no short step clears. The stranger is always among them, but so may be a snake that a
// chain or a search of every ring would rule out. `possible_strangers` in search is the exact list.
pub fn suspects(evidence: Evidence) -> List<Snake> {
  claim every ring: Ring {
    if is_honest(ring, evidence) { result.has(ring.stranger()) }
  }

  claim never panics

  everyone.filter(snake => reason_to_clear(evidence, snake) is none)
}

// Every suspect is on this list, so the stranger is too.
pub spec fn keeps_suspects(snakes: [Snake], evidence: Evidence) -> Bool {
  every snake in suspects(evidence) { snakes.has(snake) }
}

// Everyone on this list is a suspect.
pub spec fn has_only_suspects(snakes: [Snake], evidence: Evidence) -> Bool {
  every snake in snakes { suspects(evidence).has(snake) }
}
