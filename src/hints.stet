// Medusa thinks aloud, one step for each time that she's asked. She knows only what the player
// does.
import ./breakfast { Difficulty }
import ./cast { Cast }
import ./crosses { Crosses }
import ./evidence { Evidence, Snake, everyone }
import ./explanation { method, next_step, that_leaves }
import ./page { Page }
import ./ring { could_be_stranger, keeps_possible }
import ./safety { best_eater }
import ./search { ring_without }

// A snake is uncleared until Medusa has given its step, even if it has been ruled out by then. A
// cross doesn't clear it, since a cross may be rubbed out.
pub type Hints { pub readonly uncleared: List<Snake> }

pub fn Hints.new() -> Hints { Hints { uncleared: copy everyone[..] } }

pub fn Hints.write_next(
  edit self,
  edit page: Page,
  cast: Cast,
  evidence: Evidence,
  difficulty: Difficulty,
  crosses: Crosses,
) {
  proved require keeps_possible(@uncleared, evidence)
  proved require evidence.olives.size <= difficulty.olive_count

  claim keeps_possible(@uncleared, evidence)
  claim before advice(_, _, _, _) { Hints.take_step returned none }

  olives_left = difficulty.olive_count - evidence.olives.size
  thought = @take_step(cast, evidence, crosses)
    else advice(cast, evidence, @who_is_left(evidence, crosses), olives_left)
  page.paragraph("Medusa whispers: \"{thought}\"")
}

// Clears one or more of the uncleared snakes that have no cross, and says why.
fn Hints.take_step(edit self, cast: Cast, evidence: Evidence, crosses: Crosses) -> Text? {
  // No cross, right or wrong, leads her to clear a snake that could be the stranger.
  claim if keeps_possible(old @uncleared, evidence) { keeps_possible(@uncleared, evidence) }

  // A crossed-off snake's step is saved for later, and nobody is cleared twice.
  claim every snake in crosses.snakes { @uncleared.has(snake) == (old @uncleared).has(snake) }
  claim every snake in @uncleared { (old @uncleared).has(snake) }

  // She has a step just when some snake with no cross can still be cleared, and it clears one.
  claim (result is none) == every snake in old @uncleared {
    crosses.snakes.has(snake) or could_be_stranger(evidence, snake)
  }

  claim (result is none) == every snake in old @uncleared { @uncleared.has(snake) }

  preface = if @uncleared.size == everyone.size { "{method} " } else { "" }
  var uncrossed = @uncleared.filter(snake => not crosses.snakes.has(snake))
  step = try next_step(cast, evidence, edit uncrossed, "I have")
  @uncleared.retain(snake => crosses.snakes.has(snake) or uncrossed.has(snake))
  "{preface}{step}"
}

// Once her steps have run out, only the crossed-off snakes need checking, as a cross may be wrong.
fn Hints.who_is_left(self, evidence: Evidence, crosses: Crosses) -> List<Snake> {
  @uncleared.filter(
    snake => not crosses.snakes.has(snake) or ring_without(evidence, snake, everyone) is not none
  )
}

fn advice(cast: Cast, evidence: Evidence, possible: [Snake], olives_left: Size) -> Text {
  // Those whom Medusa says are left are exactly those who could be the stranger.
  proved require every snake: Snake { possible.has(snake) == could_be_stranger(evidence, snake) }

  left = that_leaves(cast, possible, evidence)
  if possible.size == 1 { return "{left}. You say it. I can't." }

  suggestion = if best_eater(evidence, olives_left) is some(eater) {
    "Give {cast.name(eater)} an olive. Whoever objects, we'll have enough to finish."
  } else if olives_left > 0 {
    "No olive is safe now. Try one on any of them, and hope."
  } else {
    "I can't get any further. It could be any of them, so you'll have to guess."
  }

  "{left}. {suggestion}"
}
