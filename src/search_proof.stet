// The proof that the search misses no ring.
part of search

// These rings fit the evidence, and any other that does is one of them, turned.
pub spec fn are_all_that_fit(rings: [Ring], evidence: Evidence) -> Bool {
  every ring in rings { is_honest(ring, evidence) } and every ring: Ring {
    if is_honest(ring, evidence) { has_alike(rings, ring) }
  }
}

pub spec fn has_alike(rings: [Ring], ring: Ring) -> Bool {
  any other in rings { are_alike(ring, other) }
}

// No olive could tell these two apart.
pub spec fn are_alike(one: Ring, other: Ring) -> Bool {
  one.stranger() == other.stranger() and every taster: Snake {
    every eater: Snake { one.tastes(taster, eater) == other.tastes(taster, eater) }
  }
}

// The row goes rightward around this ring, from any of its members.
spec fn runs_along(ring: Ring, row: [Snake]) -> Bool {
  row.size > 0
    and row[0] != ring.stranger()
    and every at, snake in row { snake == ring.walk(row[0], at) }
}

// No ring has been lost, and each new one fits the evidence and leaves this stranger out.
spec fn adds_only_fitting(
  before: [Ring],
  after: [Ring],
  evidence: Evidence,
  stranger: Snake,
) -> Bool {
  every ring in before { after.has(ring) } and every ring in after {
    before.has(ring) or (ring.stranger() == stranger and is_honest(ring, evidence))
  }
}

proof fn next_fits(ring: Ring, evidence: Evidence, row: [Snake]) {
  require is_honest(ring, evidence), runs_along(ring, row), row.size < ring_size

  spec next = ring.walk(row[0], row.size)
  spec last = row[row.size - 1]
  claim not row.has(next) and could_be_neighbors(evidence, last, next)
  claim if row.size >= 2 {
    evidence.tastes(last).fit_between(evidence.dish(row[row.size - 2]), evidence.dish(next))
  }
}

proof fn turning_keeps_honesty(ring: Ring, turned: Ring, evidence: Evidence, row: [Snake]) {
  require is_honest(ring, evidence), runs_along(ring, row)
  require turned.members() == row, turned.stranger() == ring.stranger()

  claim is_honest(turned, evidence) and are_alike(ring, turned)

  prove every snake: Snake {
    if snake != ring.stranger() {
      turned.left(snake) == ring.left(snake) and turned.right(snake) == ring.right(snake)
    }
  }
}
