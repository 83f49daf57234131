// Tries every way to lay the snakes in a ring. This finds all that follows from the evidence, where
// reasoning and chain_search find only what can be put in a few sentences.
part search_proof

import ./evidence { Evidence, Olive, Snake, everyone }
import ./reasoning { could_be_neighbors, suspects }
import ./ring { Ring, could_be_stranger, is_honest, is_honest_about, ring_size }

// Returns a ring in which nobody but `stranger` has lied, or none if there isn't one. If there are
// several, the order of `snakes`, which lists them all, decides which is found.
pub fn ring_without(evidence: Evidence, stranger: Snake, snakes: [Snake]) -> Ring? {
  proved require every snake: Snake { snakes.has(snake) }

  claim never panics except ["deep recursion"]
  claim terminates
  claim if result is some(ring) { ring.stranger() == stranger and is_honest(ring, evidence) }
  claim (result is not none) == could_be_stranger(evidence, stranger)

  members = snakes.filter(snake => snake != stranger)
  var row: List<Snake> = [members[0]]
  close_row(evidence, members, stranger, edit row)
}

// Everyone who could be the stranger, however clever the player is.
pub fn possible_strangers(evidence: Evidence) -> List<Snake> {
  claim every snake: Snake { result.has(snake) == could_be_stranger(evidence, snake) }

  suspects(evidence).filter(snake => ring_without(evidence, snake, everyone) is not none)
}

pub fn impossible_among(snakes: [Snake], evidence: Evidence) -> List<Snake> {
  claim every snake: Snake {
    result.has(snake) == (snakes.has(snake) and not could_be_stranger(evidence, snake))
  }

  possible = possible_strangers(evidence)
  snakes.filter(snake => not possible.has(snake))
}

// Every ring that fits the evidence, once in each direction. A breakfast that's served leaves a few
// hundred, but one that tells nothing would leave millions.
pub fn rings_that_fit(evidence: Evidence) -> List<Ring> {
  claim never panics except ["deep recursion"]
  claim terminates
  claim are_all_that_fit(result, evidence)

  var rings = List<Ring>()
  suspected = suspects(evidence)
  for at, stranger in suspected {
    invariant every ring: Ring {
      if is_honest(ring, evidence) and suspected[..at].has(ring.stranger()) {
        has_alike(rings, ring)
      }
    }

    add_rings(edit rings, evidence, stranger, [if stranger == 0 { 1 } else { 0 }])
  }

  rings
}

// Adds the rings that begin with this row.
fn add_rings(edit rings: List<Ring>, evidence: Evidence, stranger: Snake, row: [Snake]) {
  proved require 1 <= row.size <= ring_size
  proved require row.all_distinct(snake => snake) and not row.has(stranger)
  proved require every ring in rings { is_honest(ring, evidence) }
  decreases ring_size - row.size

  claim every ring in rings { is_honest(ring, evidence) }
  claim every ring: Ring {
    if has_alike(old rings, ring) { has_alike(rings, ring) }
  }

  claim every ring: Ring {
    if ring.stranger() == stranger and is_honest(ring, evidence) and runs_along(ring, row) {
      has_alike(rings, ring)
    }
  }

  if row.size == ring_size {
    ring = Ring.of(row + [stranger]) else panic("the row has each member once")
    prove every other: Ring {
      if other.stranger() == stranger and is_honest(other, evidence) and runs_along(other, row) {
        is_honest(ring, evidence) and are_alike(other, ring)
      }
    } by {
      turning_keeps_honesty(other, ring, evidence, row)
    }

    if explains(ring, evidence) { rings.push(ring) }
    return
  }

  for at, next in everyone {
    invariant every ring: Ring {
      if ring.stranger() == stranger and is_honest(ring, evidence) and runs_along(ring, row) {
        has_alike(rings, ring) or not everyone[..at].has(ring.walk(row[0], row.size))
      }
    }

    if next != stranger and can_extend(evidence, row, next) {
      add_rings(edit rings, evidence, stranger, row + [next])
    }
  }
}

fn close_row(
  evidence: Evidence,
  members: [Snake],
  stranger: Snake,
  edit row: List<Snake>,
) -> Ring? {
  proved require every snake: Snake { members.has(snake) == (snake != stranger) }
  proved require 1 <= row.size <= ring_size
  proved require row.all_distinct(snake => snake) and not row.has(stranger)
  decreases ring_size - row.size

  // A failed search leaves the row as it was, and has ruled out every ring that begins with it.
  claim if result is some(ring) {
    ring.stranger() == stranger and is_honest(ring, evidence)
  } else {
    row == old row and is_dead_end(evidence, stranger, old row)
  }

  if row.size == ring_size {
    ring = Ring.of(row + [stranger]) else panic("the row has each member once")
    prove every other: Ring {
      if other.stranger() == stranger and is_honest(other, evidence) and runs_along(other, row) {
        is_honest(ring, evidence)
      }
    } by {
      turning_keeps_honesty(other, ring, evidence, row)
    }

    return if explains(ring, evidence) { ring } else { none }
  }

  for at, next in members {
    invariant row == old row
    invariant every ring: Ring {
      if ring.stranger() == stranger and is_honest(ring, evidence) and runs_along(ring, row) {
        not members[..at].has(ring.walk(row[0], row.size))
      }
    }

    if not can_extend(evidence, row, next) { continue }
    row.push(next)
    if close_row(evidence, members, stranger, edit row) is some(ring) { return ring }
    _ = row.pop()
  }

  none
}

fn can_extend(evidence: Evidence, row: [Snake], next: Snake) -> Bool {
  // It never cuts off a ring that fits the evidence.
  claim every ring: Ring {
    if is_honest(ring, evidence)
        and runs_along(ring, row)
        and row.size < ring_size
        and next == ring.walk(row[0], row.size) {
      result
    }
  } by {
    next_fits(ring, evidence, row)
  }

  last = row[row.size - 1]
  if row.has(next) or not could_be_neighbors(evidence, last, next) { return false }
  before = row.get(row.size - 2) else return true
  evidence.tastes(last).fit_between(evidence.dish(before), evidence.dish(next))
}

fn explains(ring: Ring, evidence: Evidence) -> Bool {
  claim result == is_honest(ring, evidence)

  everyone.all(
    snake => snake == ring.stranger()
      or evidence.tastes(snake)
        .fit_between(evidence.dish(ring.left(snake)), evidence.dish(ring.right(snake)))
  ) and evidence.olives.all(olive => explains_olive(ring, olive))
}

pub fn explains_olive(ring: Ring, olive: Olive) -> Bool {
  claim result == is_honest_about(ring, olive)

  everyone.all(
    snake => snake == ring.stranger()
      or olive.objectors.has(snake) == ring.tastes(snake, olive.eater)
  )
}
