// Makes up a breakfast that's worth solving. It doesn't say who the stranger is.
import random { Rng }
import ./evidence { Evidence, Food, Report, Tastes, everyone, snake_count }
import ./plan { can_settle, has_plan }
import ./reasoning { suspects }
import ./ring { could_be_stranger, ring_size }
import ./safety { is_solvable }
import ./search { possible_strangers }

pub const olive_count = 3

// Feeding suspects one at a time is only sure to settle four, so six call for some thought about
// who lies beside whom.
pub const suspect_count = 6

const servings_of_each_food = 3

// With more snakes than this naming both of their tastes, breakfast seldom leaves six suspects.
pub const full_report_count = 4

// Plain reasoning leaves six suspects, each of whom really could be the stranger, and the olives
// are sure to find out which. Short steps are enough to show it.
pub spec fn is_fair(breakfast: Evidence) -> Bool {
  breakfast.olives.is_empty()
    and suspects(breakfast).size == suspect_count
    and every snake in suspects(breakfast) { could_be_stranger(breakfast, snake) }
    and is_solvable(breakfast, olive_count)
    and has_plan(breakfast, olive_count)
}

// About one draft in a hundred is fair, so this doesn't take long.
pub fn serve(edit rng: Rng) -> Evidence {
  claim never panics except ["deep recursion"]
  claim is_fair(result)

  loop {
    breakfast = Evidence { reports: draft(edit rng) }
    if is_worth_serving(breakfast) { return breakfast }
  }
}

fn is_worth_serving(breakfast: Evidence) -> Bool {
  claim if result and breakfast.olives.is_empty() { is_fair(breakfast) }

  in_doubt = suspects(breakfast)
  in_doubt.size == suspect_count
    and possible_strangers(breakfast) == in_doubt
    and can_settle(breakfast, olive_count)
}

// Feeds a ring of eleven, adds a twelfth who invents its tastes, and shuffles them all.
fn draft(edit rng: Rng) -> [Report; snake_count] {
  pantry = Food.all.flat_map(food => List.filled(servings_of_each_food, food))
  dishes = rng.sample(pantry, snake_count)
  talkative = rng.sample(everyone, full_report_count)
  var reports = [Report { dish: :figs, tastes: :one(:figs) }; snake_count]
  for place in everyone {
    var sides: List<Food> = if place == ring_size {
      rng.sample(dishes[..ring_size], 2)
    } else {
      [dishes[(place + 1) % ring_size], dishes[(place + ring_size - 1) % ring_size]]
    }

    rng.shuffle(edit sides)
    tastes: Tastes = if talkative.has(place) { :both(sides[0], sides[1]) } else { :one(sides[0]) }
    reports[place] = Report { dish: dishes[place], tastes }
  }

  rng.shuffle(edit reports)
  reports
}
