// Evidence that's written out by hand, for the tests of several modules.
import ./evidence { Evidence, Food, Report, Tastes, snake_count }

fn food(name: Str) -> Food { Food.from_name(name) else panic("no such food") }

// Each line is a snake's dish and then its tastes, as in "figs fish eggs". Any snakes that are
// left over eat figs and taste figs.
pub fn breakfast(lines: [Str]) -> Evidence {
  var reports = [Report { dish: :figs, tastes: :one(:figs) }; snake_count]
  for snake, line in lines {
    foods = line.words().map(word => food(word))
    tastes: Tastes = if foods.size == 2 { :one(foods[1]) } else { :both(foods[1], foods[2]) }
    reports[snake] = Report { dish: foods[0], tastes }
  }

  Evidence { reports }
}

// Everyone eats figs and tastes figs, so anyone could be the stranger.
pub fn all_figs() -> Evidence { breakfast([]) }

// The first eleven make a ring in this order. The last two have the same report, so either of them
// could be the stranger, and nobody else could.
pub fn twins() -> Evidence {
  breakfast([
    "figs onions fish",
    "fish figs eggs",
    "eggs fish honey",
    "honey eggs cheese",
    "cheese honey figs",
    "figs cheese eggs",
    "eggs figs cheese",
    "cheese eggs fish",
    "fish cheese honey",
    "honey fish onions",
    "onions honey figs",
    "onions honey figs",
  ])
}
