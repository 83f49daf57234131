// Medusa thinks aloud, one step for each time that she's asked. She knows only what the player
// does.
import ./breakfast { Difficulty }
import ./cast { Cast }
import ./crosses { Crosses }
import ./evidence { Evidence, Snake, everyone }
import ./explanation { method, next_step, that_leaves }
import ./page { Page }
import ./ring { could_be_stranger, keeps_possible }
import ./safety { best_eater }
import ./search { ring_without }

// A snake is in doubt until Medusa herself has cleared it, since a cross may be rubbed out.
pub type Hints { pub readonly in_doubt: List<Snake> }

pub fn Hints.new() -> Hints { Hints { in_doubt: copy everyone[..] } }

pub fn Hints.write_next(
  edit self,
  edit page: Page,
  cast: Cast,
  evidence: Evidence,
  difficulty: Difficulty,
  crosses: Crosses,
) {
  proved require keeps_possible(@in_doubt, evidence)
  proved require evidence.olives.size <= difficulty.olive_count

  claim keeps_possible(@in_doubt, evidence)
  claim before advice(_, _, _, _) { Hints.take_step returned none }

  olives_left = difficulty.olive_count - evidence.olives.size
  thought = @take_step(cast, evidence, crosses)
    else advice(cast, evidence, @who_is_left(evidence, crosses), olives_left)
  page.paragraph("Medusa whispers: \"{thought}\"")
}

// Clears one or more of the snakes in doubt that have no cross, and says why.
fn Hints.take_step(edit self, cast: Cast, evidence: Evidence, crosses: Crosses) -> Text? {
  // No cross, right or wrong, leads her to clear a snake that could be the stranger.
  claim if keeps_possible(old @in_doubt, evidence) { keeps_possible(@in_doubt, evidence) }

  // A crossed-off snake's step is saved for later, and nobody is cleared twice.
  claim every snake in crosses.snakes { @in_doubt.has(snake) == (old @in_doubt).has(snake) }
  claim every snake in @in_doubt { (old @in_doubt).has(snake) }

  // She has a step just when some snake with no cross can still be cleared, and it clears one.
  claim (result is none) == every snake in old @in_doubt {
    crosses.snakes.has(snake) or could_be_stranger(evidence, snake)
  }

  claim (result is none) == every snake in old @in_doubt { @in_doubt.has(snake) }

  preface = if @in_doubt.size == everyone.size { "{method} " } else { "" }
  var uncrossed = @in_doubt.filter(snake => not crosses.snakes.has(snake))
  step = try next_step(cast, evidence, edit uncrossed, "I have")
  @in_doubt.retain(snake => crosses.snakes.has(snake) or uncrossed.has(snake))
  "{preface}{step}"
}

// Once her steps have run out, only the crossed-off snakes need checking, as a cross may be wrong.
fn Hints.who_is_left(self, evidence: Evidence, crosses: Crosses) -> List<Snake> {
  @in_doubt.filter(
    snake => not crosses.snakes.has(snake) or ring_without(evidence, snake, everyone) is not none
  )
}

fn advice(cast: Cast, evidence: Evidence, in_doubt: [Snake], olives_left: Size) -> Text {
  // Those whom Medusa says are left are exactly those who could be the stranger.
  proved require every snake: Snake { in_doubt.has(snake) == could_be_stranger(evidence, snake) }

  left = that_leaves(cast, in_doubt, evidence)
  if in_doubt.size == 1 { return "{left}. You say it. I can't." }

  suggestion = if best_eater(evidence, olives_left) is some(eater) {
    "Give {cast.name(eater)} an olive. Whoever objects, we'll have enough to finish."
  } else if olives_left > 0 {
    "No olive is safe now. Try one on any of them, and hope."
  } else {
    "I can't get any further. It could be any of them, so you'll have to guess."
  }

  "{left}. {suggestion}"
}
