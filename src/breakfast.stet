// Makes up a breakfast that's worth solving. It doesn't say who the stranger is.
import random { Rng }
import ./evidence { Evidence, Food, Report, Snake, Tastes, everyone, snake_count }
import ./ordinary_filter/filter { has_plan, passes_filter }
import ./reasoning { suspects }
import ./ring { could_be_stranger, ring_size }
import ./safety { is_safe, is_solvable, safe_eaters }
import ./search { ring_without }

// Each is dealt from its own stream of the seed, so that one doesn't spoil the other. The cast has
// the streams from 1 up.
pub table Difficulty | olive_count: Size | stream: Int {
  ordinary           | 3                 | 0
  hard               | 2                 | -1
}

// Feeding suspects one at a time is only sure to settle four, so six call for some thought about
// who lies beside whom.
pub const suspect_count = 6

const servings_of_each_food = 3

// With more snakes than this naming both of their tastes, breakfast seldom leaves six suspects.
pub const full_report_count = 4

// Plain reasoning leaves six suspects, each of whom really could be the stranger, and the olives
// are sure to find out which.
pub spec fn is_fair(breakfast: Evidence, difficulty: Difficulty) -> Bool {
  breakfast.olives.is_empty()
    and suspects(breakfast).size == suspect_count
    and every snake in suspects(breakfast) { could_be_stranger(breakfast, snake) }
    and is_solvable(breakfast, difficulty.olive_count)
    and match difficulty {
      :ordinary => has_plan(breakfast, difficulty.olive_count)
      :hard => has_one_safe_olive(breakfast, difficulty.olive_count)
    }
}

spec fn has_one_safe_olive(breakfast: Evidence, olives: Int) -> Bool {
  any only: Snake {
    every eater: Snake { is_safe(breakfast, eater, olives) == (eater == only) }
  }
}

// One draft in a hundred or two is fair, so this doesn't take long.
pub fn serve(edit rng: Rng, difficulty: Difficulty) -> Evidence {
  claim never panics except ["deep recursion"]
  claim is_fair(result, difficulty)

  loop {
    breakfast = Evidence { reports: draft(edit rng) }
    if is_worth_serving(breakfast, difficulty) { return breakfast }
  }
}

fn is_worth_serving(breakfast: Evidence, difficulty: Difficulty) -> Bool {
  claim if result and breakfast.olives.is_empty() { is_fair(breakfast, difficulty) }

  suspected = suspects(breakfast)
  if suspected.size != suspect_count { return false }
  if suspected.any(snake => ring_without(breakfast, snake, everyone) is none) { return false }
  match difficulty {
    :ordinary => passes_filter(breakfast, difficulty.olive_count)
    :hard => {
      [only] = safe_eaters(breakfast, difficulty.olive_count)[..] else return false
      prove every eater: Snake {
        is_safe(breakfast, eater, difficulty.olive_count) == (eater == only)
      }

      true
    }
  }
}

// Feeds a ring of eleven, adds a twelfth who invents its tastes, and shuffles them all.
fn draft(edit rng: Rng) -> [Report; snake_count] {
  pantry = Food.all.flat_map(food => List.filled(servings_of_each_food, food))
  dishes = rng.sample(pantry, snake_count)
  talkative = rng.sample(everyone, full_report_count)
  var reports = [Report { dish: :figs, tastes: :one(:figs) }; snake_count]
  for place in everyone {
    var sides: List<Food> = if place == ring_size {
      rng.sample(dishes[..ring_size], 2)
    } else {
      [dishes[(place + 1) % ring_size], dishes[(place + ring_size - 1) % ring_size]]
    }

    rng.shuffle(edit sides)
    tastes: Tastes = if talkative.has(place) { :both(sides[0], sides[1]) } else { :one(sides[0]) }
    reports[place] = Report { dish: dishes[place], tastes }
  }

  rng.shuffle(edit reports)
  reports
}
