// The snakes that the player has crossed off. A cross may be wrong, so it isn't evidence, and the
// game and its ending are never given one.
import ./evidence { Snake, everyone }

pub type Crosses { pub readonly snakes: List<Snake> = [] }
  // They're in alphabetical order, and nobody is there twice.
  claim @snakes.strictly_sorted((a, b) => a < b)

pub fn Crosses.new() -> Crosses { Crosses {} }

pub fn Crosses.add(edit self, named: [Snake]) {
  claim every snake: Snake {
    @snakes.has(snake) == ((old @snakes).has(snake) or named.has(snake))
  }

  @snakes = everyone.filter(snake => @snakes.has(snake) or named.has(snake))
}

pub fn Crosses.rub_out(edit self, named: [Snake]) {
  claim every snake: Snake {
    @snakes.has(snake) == ((old @snakes).has(snake) and not named.has(snake))
  }

  @snakes.retain(snake => not named.has(snake))
}
