// The proof that no step of reasoning ever clears the stranger.
part of reasoning

pub spec fn no_reason_applies(evidence: Evidence, suspect: Snake) -> Bool {
  every olive in evidence.olives { not is_cleared_by(olive, suspect) }
    and every taster: Snake {
      every food: Food { not is_needed(evidence, suspect, taster, food) }
    }
    and every host: Snake { not would_crowd(evidence, suspect, host) }
}

proof fn stranger_is_never_cleared(ring: Ring, evidence: Evidence) {
  require is_honest(ring, evidence)

  claim no_reason_applies(evidence, ring.stranger())

  prove every olive in evidence.olives { not is_cleared_by(olive, ring.stranger()) } by {
    no_olive_clears(ring, olive)
  }

  prove every taster: Snake {
    every food: Food { not is_needed(evidence, ring.stranger(), taster, food) }
  } by {
    nobody_needs(ring, evidence, taster, food)
  }

  prove every host: Snake { not would_crowd(evidence, ring.stranger(), host) } by {
    nobody_is_crowded(ring, evidence, host)
  }
}

proof fn no_olive_clears(ring: Ring, olive: Olive) {
  require is_honest_about(ring, olive)

  claim not is_cleared_by(olive, ring.stranger())

  if olive.eater != ring.stranger() {
    has_two_neighbors(ring, olive.eater)
    prove every snake: Snake {
      (snake != ring.stranger() and olive.objectors.has(snake))
        == (snake == ring.left(olive.eater) or snake == ring.right(olive.eater))
    }
  } else {
    prove every snake: Snake { not ring.tastes(snake, olive.eater) }
  }
}

pub proof fn neighbors_could_be(ring: Ring, evidence: Evidence, a: Snake, b: Snake) {
  require is_honest(ring, evidence), ring.tastes(a, b)

  claim could_be_neighbors(evidence, a, b) and b != ring.stranger()
}

proof fn nobody_needs(ring: Ring, evidence: Evidence, taster: Snake, food: Food) {
  require is_honest(ring, evidence)

  claim not is_needed(evidence, ring.stranger(), taster, food)

  if taster != ring.stranger() {
    has_two_neighbors(ring, taster)
    neighbors_could_be(ring, evidence, taster, ring.left(taster))
    neighbors_could_be(ring, evidence, taster, ring.right(taster))
  }
}

// A snake that Medusa calls a liar is the stranger, whichever ring is the true one.
pub proof fn only_the_stranger_is_caught(ring: Ring, evidence: Evidence, liar: Snake, food: Food) {
  require is_honest(ring, evidence), is_made_up(evidence, liar, food)

  claim liar == ring.stranger()

  nobody_needs(ring, evidence, liar, food)
}

proof fn dependent_is_neighbor(ring: Ring, evidence: Evidence, guest: Snake, host: Snake) {
  require is_honest(ring, evidence), depends_on(evidence, guest, host, ring.stranger())

  claim guest == ring.left(host) or guest == ring.right(host)

  neighbors_could_be(ring, evidence, guest, ring.left(guest))
  neighbors_could_be(ring, evidence, guest, ring.right(guest))
  prove ring.tastes(guest, host)
  tasting_goes_both_ways(ring, guest, host)
}

proof fn nobody_is_crowded(ring: Ring, evidence: Evidence, host: Snake) {
  require is_honest(ring, evidence)

  claim not would_crowd(evidence, ring.stranger(), host)

  spec guests = dependents(evidence, host, ring.stranger())
  prove every guest in guests { guest == ring.left(host) or guest == ring.right(host) } by {
    dependent_is_neighbor(ring, evidence, guest, host)
  }

  prove if guests.size >= 2 { guests[0] < guests[1] }
  prove if guests.size >= 3 { guests[1] < guests[2] }
}
