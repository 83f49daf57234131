// The proof that a chain never clears a snake that could be the stranger.
part of chain

spec fn holds_in(ring: Ring, fact: Fact) -> Bool {
  match fact {
    :beside(a, b) => ring.tastes(a, b)
    :apart(a, b) => not ring.tastes(a, b)
    :impossible => false
  }
}

// These facts hold in every ring that fits the evidence and leaves the suspect out.
spec fn hold_without(facts: [Fact], evidence: Evidence, suspect: Snake) -> Bool {
  every ring: Ring {
    if is_honest(ring, evidence) and ring.stranger() == suspect {
      every fact in facts { holds_in(ring, fact) }
    }
  }
}

proof fn facts_go_both_ways(ring: Ring) {
  claim every a: Snake {
    every b: Snake {
      holds_in(ring, beside(a, b)) == ring.tastes(a, b)
        and holds_in(ring, apart(a, b)) == not ring.tastes(a, b)
    }
  }
}

proof fn link_is_sound(ring: Ring, evidence: Evidence, link: Link) {
  require is_honest(ring, evidence), link.fits_notes(evidence, ring.stranger())
  require every fact in link.premises(evidence, ring.stranger()) { holds_in(ring, fact) }

  claim every fact in link.conclusions() { holds_in(ring, fact) }

  facts_go_both_ways(ring)
  has_two_neighbors(ring, link.snake)
  match link.cause {
    :olive_tasted => {
      prove every other in link.others { ring.tastes(link.snake, other) } by {
        tasting_goes_both_ways(ring, link.snake, other)
      }
    }
    :olive_ignored => {
      prove every other in link.others { not ring.tastes(link.snake, other) }
    }
    :only_sources(food) | :too_few_sources(food) => {
      prove every eater: Snake {
        if ring.tastes(link.snake, eater) and evidence.dish(eater) == food {
          link.others.has(eater)
        }
      } by {
        source_is_named(ring, evidence, link, food, eater)
      }

      sources_are_neighbors(ring, evidence, link.snake, food, link.others)
    }
    :other_tastes | :no_side_left(_, _) | :last_side(_, _) => {
      prove every other in link.others { not ring.tastes(link.snake, other) }
    }
    :short_ring(row) => {
      prove every at in 1..row.size { ring.tastes(row[at - 1], row[at]) }
      prove row.all_distinct(snake => snake)
      row_goes_one_way(ring, row, row.size - 1)

      // So its ends are two to nine places apart, and neighbors are one or ten.
      prove not ring.tastes(row[0], row[row.size - 1])
    }
    :clash(_) => {}
  }
}

// Every other eater has been ruled out, so a true source is one of those that the link names.
proof fn source_is_named(ring: Ring, evidence: Evidence, link: Link, food: Food, eater: Snake) {
  require link.cause == :only_sources(food) or link.cause == :too_few_sources(food)
  require every fact in link.premises(evidence, ring.stranger()) { holds_in(ring, fact) }
  require ring.tastes(link.snake, eater), evidence.dish(eater) == food

  claim link.others.has(eater)

  facts_go_both_ways(ring)
  has_two_neighbors(ring, link.snake)
  prove eater != link.snake and eater != ring.stranger()
  prove evidence.eaters(food).has(eater)
  prove if not link.others.has(eater) {
    link.premises(evidence, ring.stranger()).has(apart(link.snake, eater))
  }
}

proof fn sources_are_neighbors(
  ring: Ring,
  evidence: Evidence,
  taster: Snake,
  food: Food,
  sources: [Snake],
) {
  require is_honest(ring, evidence), taster != ring.stranger()
  require sources.size <= evidence.tastes(taster).sides_with(food)
  require every eater: Snake {
    if ring.tastes(taster, eater) and evidence.dish(eater) == food { sources.has(eater) }
  }

  claim sources.size == evidence.tastes(taster).sides_with(food)
  claim every source in sources { ring.tastes(taster, source) }
}

// A row never doubles back, so its snakes are ever further around the ring from its first.
proof fn row_goes_one_way(ring: Ring, row: [Snake], last: Int) {
  require 1 <= last < row.size < ring_size, row.all_distinct(snake => snake)
  require every at in 1..row.size { ring.tastes(row[at - 1], row[at]) }
  decreases last

  spec way = if row[1] == ring.right(row[0]) { 1 } else { -1 }
  claim row[last] == ring.walk(row[0], way * last)
  claim row[last - 1] == ring.walk(row[0], way * (last - 1))

  prove ring.tastes(row[0], row[1]) and ring.tastes(row[last - 1], row[last])
  if last > 1 {
    row_goes_one_way(ring, row, last - 1)
    prove row[last] != row[last - 2]
  }
}
