// Judges the player's olives. It isn't given the ring, and judges each olive by those before it.
import ./cast { Cast }
import ./evidence { Evidence, Olive, Snake }
import ./ring { Ring, could_be_stranger, could_say_all }
import ./safety { bad_answer, can_solve, is_bad_answer, is_safe, is_solvable, safe_eaters }
import ./search { possible_strangers }

data Gamble {
  at: Size,           // How many olives came before it.
  answer: Olive,      // An answer that would leave too much for the olives after it.
  left: List<Snake>,  // Who could be the stranger after that answer.
  safe: List<Snake>,  // Who was safe to feed instead.
}

// Whether the olive at this position was safe, on what had been heard by then.
spec fn was_safe(heard: Evidence, at: Size, olive_count: Int) -> Bool {
  at < heard.olives.size
    and is_safe(heard.before_olive(at), heard.olives[at].eater, olive_count - at)
}

// The answer is a bad one, and is the real one if that was bad. Both lists are exact.
spec fn is_true_account(gamble: Gamble, heard: Evidence, olive_count: Int) -> Bool {
  olive = heard.olives.get(gamble.at) else return false
  known = heard.before_olive(gamble.at)
  olives = olive_count - gamble.at
  gamble.answer.eater == olive.eater
    and is_bad_answer(known, gamble.answer, olives - 1)
    and (gamble.answer == olive or not is_bad_answer(known, olive, olives - 1))
    and every snake: Snake { gamble.safe.has(snake) == is_safe(known, snake, olives) }
    and any later: Evidence {
      later.is_after(known, gamble.answer)
        and every snake: Snake { gamble.left.has(snake) == could_be_stranger(later, snake) }
    }
}

fn first_gamble(heard: Evidence, olive_count: Size) -> Gamble? {
  proved require heard.olives.size <= olive_count and heard.has_no_second_helping()
  proved require any ring: Ring { could_say_all(ring, heard) }

  claim if result is some(gamble) {
    gamble.at < heard.olives.size
      and not was_safe(heard, gamble.at, olive_count)
      and every at in 0..gamble.at { was_safe(heard, at, olive_count) }
  } else {
    every at in 0..heard.olives.size { was_safe(heard, at, olive_count) }
  }

  claim if result is some(gamble) { is_true_account(gamble, heard, olive_count) }

  for at, olive in heard.olives {
    known = heard.before_olive(at)
    olives_after = olive_count - at - 1
    example = bad_answer(known, olive.eater, olives_after) else continue
    answer = if can_solve(known.with_olive(olive), olives_after) { example } else { olive }
    left = possible_strangers(known.with_olive(answer))
    return Gamble { at, answer, left, safe: safe_eaters(known, olive_count - at) }
  }

  none
}

// The ending's paragraph on the player's olives.
pub fn gamble_text(cast: Cast, heard: Evidence, olive_count: Size) -> Text {
  proved require heard.olives.size <= olive_count and heard.has_no_second_helping()
  proved require any ring: Ring { could_say_all(ring, heard) }

  gamble = first_gamble(heard, olive_count) else return "None of your olives was a gamble."
  olive = heard.olives[gamble.at]
  risk = risk_text(cast, gamble, olive, olive_count - gamble.at - 1)
  safe = if gamble.safe.size == 1 { "The only safe one was" } else { "The safe ones were" }
  "Your olive to {cast.name(olive.eater)} was a gamble. {risk} {safe} {cast.list(gamble.safe)}."
}

fn risk_text(cast: Cast, gamble: Gamble, heard: Olive, olives_after: Size) -> Text {
  objectors = cast.list(gamble.answer.objectors)
  left = cast.list(gamble.left)
  trouble = if olives_after == 0 {
    "with the jar empty and no way to tell them apart"
  } else {
    "and with {olives_after.with_noun("olive", "olives")} you couldn't have been sure to tell them apart"
  }

  if gamble.answer == heard {
    return "{objectors} did object, which left {left}, {trouble}."
  }

  only = if gamble.answer.objectors.all(snake => heard.objectors.has(snake)) { "only " } else { "" }
  "Had {only}{objectors} objected, {left} would have been left, {trouble}. You got away with it."
}
