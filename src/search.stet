// Tries every way to lay the snakes in a ring. This finds all that follows from the evidence, where
// the reasoning module finds only what can be put in a sentence or two.
import ./evidence { Evidence, Olive, Snake, everyone }
import ./reasoning { could_be_neighbors, suspects }
import ./ring { Ring, is_honest, is_honest_about, ring_size }

// Returns a ring in which nobody but `stranger` has lied, or none if there isn't one. If there are
// several, the order of `snakes`, which lists them all, decides which is found.
pub fn ring_without(evidence: Evidence, stranger: Snake, snakes: [Snake]) -> Ring? {
  claim if result is some(ring) { is_honest(ring, evidence) }

  members = snakes.filter(snake => snake != stranger)
  var chain: List<Snake> = [members[0]]
  close_chain(evidence, members, stranger, edit chain)
}

// Everyone who could be the stranger, however clever the player is.
pub fn possible_strangers(evidence: Evidence) -> List<Snake> {
  suspects(evidence).filter(snake => ring_without(evidence, snake, everyone) is not none)
}

fn close_chain(
  evidence: Evidence,
  members: [Snake],
  stranger: Snake,
  edit chain: List<Snake>,
) -> Ring? {
  claim if result is some(ring) { is_honest(ring, evidence) }

  if chain.size == ring_size {
    ring = Ring.of(chain + [stranger]) else panic("the chain has each member once")
    return if explains(ring, evidence) { ring } else { none }
  }

  for next in members {
    if not can_extend(evidence, chain, next) { continue }
    chain.push(next)
    if close_chain(evidence, members, stranger, edit chain) is some(ring) { return ring }
    _ = chain.pop()
  }

  none
}

fn can_extend(evidence: Evidence, chain: [Snake], next: Snake) -> Bool {
  last = chain[chain.size - 1]
  if chain.has(next) or not could_be_neighbors(evidence, last, next) { return false }
  before = chain.get(chain.size - 2) else return true
  evidence.tastes(last).fit_between(evidence.dish(before), evidence.dish(next))
}

fn explains(ring: Ring, evidence: Evidence) -> Bool {
  claim result == is_honest(ring, evidence)

  everyone.all(
    snake => snake == ring.stranger()
      or evidence.tastes(snake)
        .fit_between(evidence.dish(ring.left(snake)), evidence.dish(ring.right(snake)))
  ) and evidence.olives.all(olive => explains_olive(ring, olive))
}

fn explains_olive(ring: Ring, olive: Olive) -> Bool {
  claim result == is_honest_about(ring, olive)

  everyone.all(
    snake => snake == ring.stranger()
      or olive.objectors.has(snake) == ring.tastes(snake, olive.eater)
  )
}
