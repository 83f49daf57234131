// Evidence that's written out by hand, for the tests of several modules.
import ./evidence { Evidence, Food, Olive, Report, Tastes, snake_count }

fn food(name: Str) -> Food { Food.from_name(name) else panic("no such food") }

// Each line is a snake's dish and then its tastes, as in "figs fish eggs". Any snakes that are
// left over eat figs and taste figs.
pub fn breakfast(lines: [Str]) -> Evidence {
  var reports = [Report { dish: :figs, tastes: :one(:figs) }; snake_count]
  for snake, line in lines {
    foods = line.words().map(word => food(word))
    tastes: Tastes = if foods.size == 2 { :one(foods[1]) } else { :both(foods[1], foods[2]) }
    reports[snake] = Report { dish: foods[0], tastes }
  }

  Evidence { reports }
}

// Everyone eats figs and tastes figs, so anyone could be the stranger.
pub fn all_figs() -> Evidence { breakfast([]) }

// The first eleven make a ring in this order. The last two have the same report, so either of them
// could be the stranger, and nobody else could.
pub fn twins() -> Evidence {
  breakfast([
    "figs onions fish",
    "fish figs eggs",
    "eggs fish honey",
    "honey eggs cheese",
    "cheese honey figs",
    "figs cheese eggs",
    "eggs figs cheese",
    "cheese eggs fish",
    "fish cheese honey",
    "honey fish onions",
    "onions honey figs",
    "onions honey figs",
  ])
}

// Seed 15, after olives to Daphne (3), Cedric (2) and Irene (8). Fergus (5) is the stranger, and it
// takes a chain to clear Hubert (7).
pub fn honey_for_lois() -> Evidence {
  breakfast([
    "cheese honey",
    "cheese fish figs",
    "onions figs fish",
    "eggs honey",
    "honey eggs",
    "honey cheese figs",
    "figs onions",
    "honey eggs cheese",
    "onions figs",
    "fish onions",
    "figs cheese",
    "eggs honey",
  ])
    .with_olive(Olive { eater: 3, objectors: [0, 4] })
    .with_olive(Olive { eater: 2, objectors: [6, 9] })
    .with_olive(Olive { eater: 8, objectors: [4, 6] })
}
