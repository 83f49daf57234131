// A chain supposes that one snake is the stranger, and pieces the ring together until it won't fit.
// This module says what a chain may argue. Finding one is left to chain_search.
part chain_proof

import ./evidence { Evidence, Food, Snake, everyone }
import ./ring {
  Ring, could_be_stranger, has_two_neighbors, is_honest, ring_size, tasting_goes_both_ways,
}

// One sentence of a chain. It says that `snake` lies beside each of `others`, or can't.
pub data Link { snake: Snake, cause: Cause, others: List<Snake> }

pub type Cause =
  // It lies beside them.
  | olive_tasted                // They tasted its olive.
  | only_sources(Food)          // Nobody else is left to give it this taste.
  // It can't.
  | olive_ignored               // They didn't taste its olive.
  | other_tastes                // It names both of its tastes, and they ate neither.
  | no_side_left(Snake, Snake)  // It lies between these two.
  | last_side(Snake, Food)      // It lies beside this one, and needs its other side for this food.
  | short_ring(List<Snake>)     // It begins this row, whose ends would meet and leave snakes out.
  // The chain ends.
  | too_few_sources(Food)       // Only they are left to give it this taste, and they aren't enough.
  | clash(Snake)                // It has to lie beside this one, and can't.

// The lower-numbered snake comes first, so that each fact has one form.
pub type Fact = beside(Snake, Snake) | apart(Snake, Snake) | impossible

pub fn beside(a: Snake, b: Snake) -> Fact { :beside(min(a, b), max(a, b)) }

pub fn apart(a: Snake, b: Snake) -> Fact { :apart(min(a, b), max(a, b)) }

// Whether the chain shows that `suspect` can't be the stranger. Each link has to follow from the
// notes and the links before it.
pub fn clears(chain: [Link], evidence: Evidence, suspect: Snake) -> Bool {
  claim if result { not could_be_stranger(evidence, suspect) }

  var known = List<Fact>()
  for link in chain {
    invariant hold_without(known, evidence, suspect)

    if not link.fits_notes(evidence, suspect) { return false }
    if not link.premises(evidence, suspect).all(fact => known.has(fact)) { return false }
    prove every ring: Ring {
      if is_honest(ring, evidence) and ring.stranger() == suspect {
        every fact in link.conclusions() { holds_in(ring, fact) }
      }
    } by {
      link_is_sound(ring, evidence, link)
    }

    known.append(link.conclusions())
  }

  known.has(:impossible)
}

// The part of a link that the player checks against the notes. It rests on real snakes alone.
pub fn Link.fits_notes(self, evidence: Evidence, suspect: Snake) -> Bool {
  if @snake == suspect or @others.has(suspect) or @others.has(@snake) { return false }
  tastes = evidence.tastes(@snake)
  match @cause {
    :olive_tasted => evidence.olives.any(
      olive => olive.eater == @snake and @others.all(other => olive.objectors.has(other))
    )
    :olive_ignored => evidence.olives.any(
      olive => olive.eater == @snake and @others.all(other => not olive.objectors.has(other))
    )
    :only_sources(food) => @others.size == tastes.sides_with(food)
    :too_few_sources(food) => @others.size < tastes.sides_with(food)
    :other_tastes =>
      tastes is :both(_, _) and @others.all(other => tastes.sides_with(evidence.dish(other)) == 0)
    :no_side_left(a, b) => a != b and not @others.has(a) and not @others.has(b)
    :last_side(neighbor, food) => tastes.sides_with(food)
        > (if evidence.dish(neighbor) == food { 1 } else { 0 })
      and @others.all(other => other != neighbor and evidence.dish(other) != food)
    :short_ring(row) => 3 <= row.size < ring_size
      and row.all(snake => row.count(each => each == snake) == 1)
      and row[0] == @snake
      and @others == [row[row.size - 1]]
    :clash(_) => true
  }
}

// What the links before this one must have shown.
pub fn Link.premises(self, evidence: Evidence, suspect: Snake) -> List<Fact> {
  match @cause {
    :olive_tasted | :olive_ignored | :other_tastes => []
    :only_sources(food) | :too_few_sources(food) => evidence.eaters(food)
      .filter(eater => eater != @snake and eater != suspect and not @others.has(eater))
      .map(eater => apart(@snake, eater))
    :no_side_left(a, b) => [beside(@snake, a), beside(@snake, b)]
    :last_side(neighbor, _) => [beside(@snake, neighbor)]
    :short_ring(row) => List.filled_by(max(row.size - 1, 0), at => beside(row[at], row[at + 1]))
    :clash(other) => [beside(@snake, other), apart(@snake, other)]
  }
}

pub fn Link.conclusions(self) -> List<Fact> {
  match @cause {
    :olive_tasted | :only_sources(_) => @others.map(other => beside(@snake, other))
    :olive_ignored | :other_tastes | :no_side_left(_, _) | :last_side(_, _) | :short_ring(_) =>
      @others.map(other => apart(@snake, other))
    :too_few_sources(_) | :clash(_) => [:impossible]
  }
}
