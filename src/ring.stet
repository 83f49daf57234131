// The secret: who grows beside whom, and who isn't attached.
import ./evidence { Evidence, Olive, Snake, everyone, snake_count }

pub const ring_size = snake_count - 1

// `order` goes once around the ring and ends with the stranger. `places` is its inverse.
pub type Ring { order: [Snake; snake_count], places: [Snake; snake_count] }
  claim every snake in 0..snake_count { @order[@places[snake]] == snake }
  claim every place in 0..snake_count { @places[@order[place]] == place }

// Returns none unless `order` has every snake once. The last one is the stranger.
pub fn Ring.of(order: [Snake]) -> Ring? {
  claim (result is not none) == (order.size == snake_count and order.all_distinct(snake => snake))
  claim if result is some(ring) { ring.order[..] == order }

  if order.size != snake_count { return none }
  var snakes = everyone, places = everyone
  for place, snake in order {
    invariant every done in 0..place { snakes[done] == order[done] }
    invariant if order.all_distinct(each => each) {
      every done in 0..place { places[order[done]] == done }
    }

    snakes[place] = snake
    places[snake] = place
  }

  prove if order.all_distinct(snake => snake) {
    every snake: Snake { order.has(snake) }
  } by {
    pigeonhole_in_range(order, snake => snake, 0, snake_count)
  }

  if not everyone.all(n => snakes[places[n]] == n and places[snakes[n]] == n) { return none }
  Ring { order: snakes, places }
}

pub fn Ring.stranger(self) -> Snake { @order[ring_size] }

// Medusa's own snakes, once around the ring.
pub fn Ring.members(self) -> [Snake] { @order[..ring_size] }

// The stranger has no neighbors, so its `left` and `right` mean nothing.
pub fn Ring.left(self, snake: Snake) -> Snake {
  place = @places[snake]
  @order[if place == 0 { ring_size - 1 } else { place - 1 }]
}

pub fn Ring.right(self, snake: Snake) -> Snake {
  place = @places[snake]
  @order[if place >= ring_size - 1 { 0 } else { place + 1 }]
}

// The snake that's this many places to the right of `start`.
pub spec fn Ring.walk(self, start: Snake, steps: Int) -> Snake {
  @order[(@places[start] + steps).floor_mod(ring_size)]
}

// Whether `taster` really tastes what `eater` swallows.
pub fn Ring.tastes(self, taster: Snake, eater: Snake) -> Bool {
  taster != @stranger() and (eater == @left(taster) or eater == @right(taster))
}

pub proof fn nobody_tastes_the_stranger(ring: Ring, snake: Snake) {
  claim not ring.tastes(snake, ring.stranger())
  claim not ring.tastes(ring.stranger(), snake)
}

pub proof fn tasting_goes_both_ways(ring: Ring, snake: Snake, other: Snake) {
  claim ring.tastes(snake, other) == ring.tastes(other, snake)
}

pub proof fn has_two_neighbors(ring: Ring, snake: Snake) {
  require snake != ring.stranger()

  claim ring.left(snake) != ring.right(snake)
  claim ring.left(snake) != snake and ring.right(snake) != snake
}

// The real snakes that objected to this olive are exactly those that tasted it.
pub spec fn is_honest_about(ring: Ring, olive: Olive) -> Bool {
  every snake: Snake {
    if snake != ring.stranger() {
      olive.objectors.has(snake) == ring.tastes(snake, olive.eater)
    }
  }
}

// No real snake has lied, if this is the ring. The stranger may have said anything.
pub spec fn is_honest(ring: Ring, evidence: Evidence) -> Bool {
  every snake: Snake {
    if snake != ring.stranger() {
      evidence.tastes(snake)
        .fit_between(evidence.dish(ring.left(snake)), evidence.dish(ring.right(snake)))
    }
  } and every olive in evidence.olives { is_honest_about(ring, olive) }
}

// Some ring that leaves this snake out fits everything that has been said.
pub spec fn could_be_stranger(evidence: Evidence, snake: Snake) -> Bool {
  any ring: Ring { ring.stranger() == snake and is_honest(ring, evidence) }
}

// Everyone who could be the stranger is on this list.
pub spec fn keeps_possible(snakes: [Snake], evidence: Evidence) -> Bool {
  every ring: Ring {
    if is_honest(ring, evidence) { snakes.has(ring.stranger()) }
  }
}

// Everyone on this list could be the stranger.
pub spec fn has_only_possible(snakes: [Snake], evidence: Evidence) -> Bool {
  every snake in snakes { could_be_stranger(evidence, snake) }
}

// This ring could answer an olive so, with or without a bluff. The objectors are in order, and the
// stranger doesn't object to its own olive.
pub spec fn could_answer(ring: Ring, olive: Olive) -> Bool {
  is_honest_about(ring, olive)
    and olive.objectors.strictly_sorted((a, b) => a < b)
    and not olive.objectors.has(olive.eater)
}

// A game with this ring could have gone just so.
pub spec fn could_say_all(ring: Ring, evidence: Evidence) -> Bool {
  is_honest(ring, evidence) and every olive in evidence.olives { could_answer(ring, olive) }
}

// Who objects when `eater` swallows an olive. They're listed by number, so that their order
// doesn't tell a bluff from a real complaint.
pub fn Ring.hear_olive(self, eater: Snake, stranger_bluffs: Bool) -> Olive {
  claim result.eater == eater and could_answer(self, result)
  claim if eater == @stranger() { result.objectors.is_empty() }
  claim result.objectors.size <= 3
  claim result.objectors.has(@stranger()) == (stranger_bluffs and eater != @stranger())

  is_bluffing = stranger_bluffs and eater != @stranger()
  objectors =
    everyone.filter(snake => @tastes(snake, eater) or (is_bluffing and snake == @stranger()))
  proof objectors_make_an_answer(self, eater, is_bluffing, objectors)
  Olive { eater, objectors }
}

proof fn objectors_make_an_answer(ring: Ring, eater: Snake, is_bluffing: Bool, objectors: [Snake]) {
  require not (is_bluffing and eater == ring.stranger())
  require objectors.strictly_sorted((a, b) => a < b)
  require every snake: Snake {
    objectors.has(snake)
      == (ring.tastes(snake, eater) or (is_bluffing and snake == ring.stranger()))
  }

  claim not objectors.has(eater) and objectors.size <= 3
  claim if eater == ring.stranger() { objectors.is_empty() }

  if objectors.size > 0 {
    prove objectors.has(objectors[0])  // Somebody objected.

    // So the eater isn't the stranger, whose olive nobody tastes or bluffs about.
    nobody_tastes_the_stranger(ring, objectors[0])
  }

  spec hearers = [ring.left(eater), ring.right(eater), ring.stranger()]
  prove every snake in objectors { hearers.has(snake) } by {
    tasting_goes_both_ways(ring, snake, eater)
  }

  pigeonhole(objectors, snake => snake, hearers)
}
