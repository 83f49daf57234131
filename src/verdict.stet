// The ending's last line, which says whether the player had heard enough to name that snake.
import ./cast { Cast }
import ./evidence { Snake }
import ./game { Ending }
import ./ring { could_be_stranger }
import ./search { possible_strangers }

// Where the player had to guess, the list is everyone else whom it might have been.
type Verdict = certain | lucky(List<Snake>) | unlucky(List<Snake>) | careless

// This tries every ring, so that a player who out-reasons the explanation isn't called lucky.
fn judge(ending: Ending) -> Verdict {
  claim (result is :certain | :lucky(_)) == (ending.named == ending.ring.stranger())
  claim (result is :careless) == not could_be_stranger(ending.evidence, ending.named)
  claim (result is :certain) == every snake: Snake {
    could_be_stranger(ending.evidence, snake) == (snake == ending.named)
  }

  claim if result is :lucky(others) | :unlucky(others) {
    every snake: Snake {
      others.has(snake) == (snake != ending.named and could_be_stranger(ending.evidence, snake))
    }
  }

  possible = possible_strangers(ending.evidence)
  others = possible.filter(snake => snake != ending.named)
  if ending.named == ending.ring.stranger() {
    if others.is_empty() { :certain } else { :lucky(others) }
  } else if possible.has(ending.named) {
    :unlucky(others)
  } else {
    :careless
  }
}

pub fn verdict_text(cast: Cast, ending: Ending) -> Text {
  named = cast.name(ending.named)
  match judge(ending) {
    :certain => "You found {named}, and you had heard enough to be sure."
    :lucky(others) => "You found {named}, with some luck. On what you had heard, it might have been {cast.list(others, "or")}."
    :unlucky(others) => "On what you had heard it might have been {named}, but it might have been {cast.list(others, "or")}."
    :careless => "You had heard enough to clear {named}, who will be bringing this up for years."
  }
}
