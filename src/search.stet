// Tries every way to lay the snakes in a ring. This finds all that follows from the evidence, where
// reasoning and chain_search find only what can be put in a few sentences.
part search_proof

import ./evidence { Evidence, Olive, Snake, everyone }
import ./reasoning { could_be_neighbors, suspects }
import ./ring { Ring, could_be_stranger, is_honest, is_honest_about, ring_size }

// One ring is enough to hide behind a breakfast or to keep a snake on the list, and is far quicker
// to find. Judging an olive takes them all.
type Wanted = first | all

// Returns a ring in which nobody but `stranger` has lied, or none if there isn't one. If there are
// several, the order of `snakes`, which lists them all, decides which is found.
pub fn ring_without(evidence: Evidence, stranger: Snake, snakes: [Snake]) -> Ring? {
  proved require every snake: Snake { snakes.has(snake) }

  claim never panics except ["deep recursion"]
  claim terminates
  claim if result is some(ring) { ring.stranger() == stranger and is_honest(ring, evidence) }
  claim (result is not none) == could_be_stranger(evidence, stranger)

  var rings = List<Ring>()
  add_rings_without(edit rings, evidence, stranger, snakes, :first)
  rings.pop()
}

// Everyone who could be the stranger, however clever the player is.
pub fn possible_strangers(evidence: Evidence) -> List<Snake> {
  claim every snake: Snake { result.has(snake) == could_be_stranger(evidence, snake) }

  suspects(evidence).filter(snake => ring_without(evidence, snake, everyone) is not none)
}

pub fn impossible_among(snakes: [Snake], evidence: Evidence) -> List<Snake> {
  claim every snake: Snake {
    result.has(snake) == (snakes.has(snake) and not could_be_stranger(evidence, snake))
  }

  possible = possible_strangers(evidence)
  snakes.filter(snake => not possible.has(snake))
}

// Every ring that fits the evidence, once in each direction. A breakfast that's served leaves a few
// hundred, but one that tells nothing would leave millions.
pub fn rings_that_fit(evidence: Evidence) -> List<Ring> {
  claim never panics except ["deep recursion"]
  claim terminates
  claim are_all_that_fit(result, evidence)

  var rings = List<Ring>()
  suspected = suspects(evidence)
  for at, stranger in suspected {
    invariant every ring: Ring {
      if is_honest(ring, evidence) and suspected[..at].has(ring.stranger()) {
        has_alike(rings, ring)
      }
    }

    add_rings_without(edit rings, evidence, stranger, everyone, :all)
  }

  rings
}

fn add_rings_without(
  edit rings: List<Ring>,
  evidence: Evidence,
  stranger: Snake,
  snakes: [Snake],
  wanted: Wanted,
) {
  proved require every snake: Snake { snakes.has(snake) }

  claim adds_only_fitting(old rings, rings, evidence, stranger)
  claim has_enough(rings, wanted) or every ring: Ring {
    if ring.stranger() == stranger and is_honest(ring, evidence) { has_alike(rings, ring) }
  }

  // A ring has no first snake, so starting from just one member misses none.
  members = snakes.filter(snake => snake != stranger)
  var row: List<Snake> = [members[0]]
  close_row(edit rings, evidence, stranger, members, edit row, wanted)
}

// Adds the rings that begin with this row, trying the members in the order given. Which ring a seed
// hides depends on that order.
fn close_row(
  edit rings: List<Ring>,
  evidence: Evidence,
  stranger: Snake,
  members: [Snake],
  edit row: List<Snake>,
  wanted: Wanted,
) {
  proved require every snake: Snake { members.has(snake) == (snake != stranger) }
  proved require 1 <= row.size <= ring_size
  proved require row.all_distinct(snake => snake) and not row.has(stranger)
  decreases ring_size - row.size

  claim row == old row
  claim adds_only_fitting(old rings, rings, evidence, stranger)
  claim has_enough(rings, wanted) or every ring: Ring {
    if ring.stranger() == stranger and is_honest(ring, evidence) and runs_along(ring, row) {
      has_alike(rings, ring)
    }
  }

  if row.size == ring_size {
    ring = Ring.of(row + [stranger]) else panic("the row has each member once")
    prove every other: Ring {
      if other.stranger() == stranger and is_honest(other, evidence) and runs_along(other, row) {
        is_honest(ring, evidence) and are_alike(other, ring)
      }
    } by {
      turning_keeps_honesty(other, ring, evidence, row)
    }

    if explains(ring, evidence) { rings.push(ring) }
    return
  }

  for at, next in members {
    invariant row == old row
    invariant every ring: Ring {
      if ring.stranger() == stranger and is_honest(ring, evidence) and runs_along(ring, row) {
        has_alike(rings, ring) or not members[..at].has(ring.walk(row[0], row.size))
      }
    }

    if not can_extend(evidence, row, next) { continue }
    row.push(next)
    close_row(edit rings, evidence, stranger, members, edit row, wanted)
    _ = row.pop()
    if has_enough(rings, wanted) { return }
  }
}

fn has_enough(rings: [Ring], wanted: Wanted) -> Bool { wanted is :first and not rings.is_empty() }

fn can_extend(evidence: Evidence, row: [Snake], next: Snake) -> Bool {
  // It never cuts off a ring that fits the evidence.
  claim every ring: Ring {
    if is_honest(ring, evidence)
        and runs_along(ring, row)
        and row.size < ring_size
        and next == ring.walk(row[0], row.size) {
      result
    }
  } by {
    next_fits(ring, evidence, row)
  }

  last = row[row.size - 1]
  if row.has(next) or not could_be_neighbors(evidence, last, next) { return false }
  before = row.get(row.size - 2) else return true
  evidence.tastes(last).fit_between(evidence.dish(before), evidence.dish(next))
}

fn explains(ring: Ring, evidence: Evidence) -> Bool {
  claim result == is_honest(ring, evidence)

  everyone.all(
    snake => snake == ring.stranger()
      or evidence.tastes(snake)
        .fit_between(evidence.dish(ring.left(snake)), evidence.dish(ring.right(snake)))
  ) and evidence.olives.all(olive => explains_olive(ring, olive))
}

pub fn explains_olive(ring: Ring, olive: Olive) -> Bool {
  claim result == is_honest_about(ring, olive)

  everyone.all(
    snake => snake == ring.stranger()
      or olive.objectors.has(snake) == ring.tastes(snake, olive.eater)
  )
}
