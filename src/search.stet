// Tries every way to lay the snakes in a ring. This finds all that follows from the evidence, where
// reasoning and chain_search find only what can be put in a few sentences.
part search_proof

import ./evidence { Evidence, Olive, Snake, everyone }
import ./reasoning { could_be_neighbors, suspects }
import ./ring { Ring, could_be_stranger, is_honest, is_honest_about, ring_size }

// Returns a ring in which nobody but `stranger` has lied, or none if there isn't one. If there are
// several, the order of `snakes`, which lists them all, decides which is found.
pub fn ring_without(evidence: Evidence, stranger: Snake, snakes: [Snake]) -> Ring? {
  proved require every snake: Snake { snakes.has(snake) }

  claim never panics except ["deep recursion"]
  claim terminates
  claim if result is some(ring) { ring.stranger() == stranger and is_honest(ring, evidence) }
  claim (result is not none) == could_be_stranger(evidence, stranger)

  members = snakes.filter(snake => snake != stranger)
  var chain: List<Snake> = [members[0]]
  close_chain(evidence, members, stranger, edit chain)
}

// Everyone who could be the stranger, however clever the player is.
pub fn possible_strangers(evidence: Evidence) -> List<Snake> {
  claim every snake: Snake { result.has(snake) == could_be_stranger(evidence, snake) }

  suspects(evidence).filter(snake => ring_without(evidence, snake, everyone) is not none)
}

pub fn impossible_among(in_doubt: [Snake], evidence: Evidence) -> List<Snake> {
  claim every snake: Snake {
    result.has(snake) == (in_doubt.has(snake) and not could_be_stranger(evidence, snake))
  }

  possible = possible_strangers(evidence)
  in_doubt.filter(snake => not possible.has(snake))
}

// Every ring that fits the evidence, once in each direction. A breakfast that's served leaves a few
// hundred, but one that tells nothing would leave millions.
pub fn rings_that_fit(evidence: Evidence) -> List<Ring> {
  claim never panics except ["deep recursion"]
  claim terminates
  claim are_all_that_fit(result, evidence)

  var rings = List<Ring>()
  in_doubt = suspects(evidence)
  for at, stranger in in_doubt {
    invariant every ring: Ring {
      if is_honest(ring, evidence) and in_doubt[..at].has(ring.stranger()) {
        has_alike(rings, ring)
      }
    }

    add_rings(edit rings, evidence, stranger, [if stranger == 0 { 1 } else { 0 }])
  }

  rings
}

// Adds the rings that begin with this chain.
fn add_rings(edit rings: List<Ring>, evidence: Evidence, stranger: Snake, chain: [Snake]) {
  proved require 1 <= chain.size <= ring_size
  proved require chain.all_distinct(snake => snake) and not chain.has(stranger)
  proved require every ring in rings { is_honest(ring, evidence) }
  decreases ring_size - chain.size

  claim every ring in rings { is_honest(ring, evidence) }
  claim every ring: Ring {
    if has_alike(old rings, ring) { has_alike(rings, ring) }
  }

  claim every ring: Ring {
    if ring.stranger() == stranger and is_honest(ring, evidence) and runs_along(ring, chain) {
      has_alike(rings, ring)
    }
  }

  if chain.size == ring_size {
    ring = Ring.of(chain + [stranger]) else panic("the chain has each member once")
    prove every other: Ring {
      if other.stranger() == stranger and is_honest(other, evidence) and runs_along(other, chain) {
        is_honest(ring, evidence) and are_alike(other, ring)
      }
    } by {
      turning_keeps_honesty(other, ring, evidence, chain)
    }

    if explains(ring, evidence) { rings.push(ring) }
    return
  }

  for at, next in everyone {
    invariant every ring: Ring {
      if ring.stranger() == stranger and is_honest(ring, evidence) and runs_along(ring, chain) {
        has_alike(rings, ring) or not everyone[..at].has(ring.walk(chain[0], chain.size))
      }
    }

    if next != stranger and can_extend(evidence, chain, next) {
      add_rings(edit rings, evidence, stranger, chain + [next])
    }
  }
}

fn close_chain(
  evidence: Evidence,
  members: [Snake],
  stranger: Snake,
  edit chain: List<Snake>,
) -> Ring? {
  proved require every snake: Snake { members.has(snake) == (snake != stranger) }
  proved require 1 <= chain.size <= ring_size
  proved require chain.all_distinct(snake => snake) and not chain.has(stranger)
  decreases ring_size - chain.size

  // A failed search leaves the chain as it was, and has ruled out every ring that begins with it.
  claim if result is some(ring) {
    ring.stranger() == stranger and is_honest(ring, evidence)
  } else {
    chain == old chain and is_dead_end(evidence, stranger, old chain)
  }

  if chain.size == ring_size {
    ring = Ring.of(chain + [stranger]) else panic("the chain has each member once")
    prove every other: Ring {
      if other.stranger() == stranger and is_honest(other, evidence) and runs_along(other, chain) {
        is_honest(ring, evidence)
      }
    } by {
      turning_keeps_honesty(other, ring, evidence, chain)
    }

    return if explains(ring, evidence) { ring } else { none }
  }

  for at, next in members {
    invariant chain == old chain
    invariant every ring: Ring {
      if ring.stranger() == stranger and is_honest(ring, evidence) and runs_along(ring, chain) {
        not members[..at].has(ring.walk(chain[0], chain.size))
      }
    }

    if not can_extend(evidence, chain, next) { continue }
    chain.push(next)
    if close_chain(evidence, members, stranger, edit chain) is some(ring) { return ring }
    _ = chain.pop()
  }

  none
}

fn can_extend(evidence: Evidence, chain: [Snake], next: Snake) -> Bool {
  // It never cuts off a ring that fits the evidence.
  claim every ring: Ring {
    if is_honest(ring, evidence)
        and runs_along(ring, chain)
        and chain.size < ring_size
        and next == ring.walk(chain[0], chain.size) {
      result
    }
  } by {
    next_fits(ring, evidence, chain)
  }

  last = chain[chain.size - 1]
  if chain.has(next) or not could_be_neighbors(evidence, last, next) { return false }
  before = chain.get(chain.size - 2) else return true
  evidence.tastes(last).fit_between(evidence.dish(before), evidence.dish(next))
}

fn explains(ring: Ring, evidence: Evidence) -> Bool {
  claim result == is_honest(ring, evidence)

  everyone.all(
    snake => snake == ring.stranger()
      or evidence.tastes(snake)
        .fit_between(evidence.dish(ring.left(snake)), evidence.dish(ring.right(snake)))
  ) and evidence.olives.all(olive => explains_olive(ring, olive))
}

pub fn explains_olive(ring: Ring, olive: Olive) -> Bool {
  claim result == is_honest_about(ring, olive)

  everyone.all(
    snake => snake == ring.stranger()
      or olive.objectors.has(snake) == ring.tastes(snake, olive.eater)
  )
}
