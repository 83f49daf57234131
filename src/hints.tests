import random
import ./game { Game }
import ./skeptic { Skeptic }

// Asks for a hint, and returns what Medusa whispers as one line.
fn Hints.ask(edit self, cast: Cast, game: Game, crosses: Crosses) -> Text {
  var page = Page.new()
  @write_next(edit page, cast, game.evidence, game.difficulty, crosses)
  page.lines.join(" ").trim_prefix("Medusa whispers: \"").trim_suffix("\"")
}

// What she ends by telling a player who crosses nobody off.
fn usual_advice(cast: Cast, game: Game) -> Text {
  var hints = Hints.new()
  loop {
    said = hints.ask(cast, game, Crosses.new())
    if said.starts_with("That leaves") { return said }
  }
}

// The crosses are random, so many are wrong, and they come and go between hints and olives.
test "whatever I cross off, each step is new and convincing, and her advice is the same" {
  set_time_limit(120s)
  seed = each(0..16)
  cast = Cast.new(seed, :plain)
  var game = Game.deal(seed, if seed < 3 { :hard } else { :ordinary }), rng = random.new(seed)
  var hints = Hints.new(), crosses = Crosses.new(), told = List<Snake>()
  for eater in rng.sample(everyone, game.olives_left() + 1) {
    usual = usual_advice(cast, game)
    (left, _) = usual.cut('.')
    for _ in 0..4 {
      crosses.add(rng.sample(everyone, 5))
      crosses.rub_out(rng.sample(everyone, 2))
      said = hints.ask(cast, game, crosses)
      owed = everyone.filter(
        snake => not (told.has(snake)
          or crosses.snakes.has(snake)
          or left.contains(cast.name(snake)))
      )
      if owed.is_empty() {
        expect said == usual
        continue
      }

      expect said.starts_with(method) == told.is_empty()
      step = said.trim_prefix("{method} ")
      cleared = if step.contains("tried every way") {
        everyone.filter(snake => step.starts_with("{cast.name(snake)} is attached"))
      } else {
        Skeptic { cast, evidence: game.evidence }.check(step)
      }

      expect not cleared.is_empty() and cleared.all(snake => owed.has(snake))
      told.append(cleared)
    }

    if game.olives_left() > 0 { _ = game.give_olive(eater) }
  }
}
