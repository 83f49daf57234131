import random
import server/scenarios
import ./game { Game }
import ./player { cross_everyone, every_hint, play }
import ./skeptic { Skeptic }

test "hints take one step at a time, cost nothing, and end in advice" with scenarios {
  text = play("--seed 7", every_hint[..7]).replies
  expect text.count("To clear a snake") == 1 and text.count("is attached") == 6
  expect text.count("You have 3 olives.") == 7
  expect text.contains("That leaves Beryl, Cynthia, Gordon, Hilda, Ivor and Lois. Give ")
  expect play("--seed 7", ["olive Hilda", "hint", "hint"]).replies
    .contains("That leaves only Hilda.")
}

test "hints go on until only those who could be the stranger are left" with scenarios {
  set_time_limit(120s)
  expect play("--seed 15", ["o Daphne", "o Cedric", "o Irene"] + every_hint).replies
    .contains("That leaves only Fergus.")
  expect play("--seed 4", ["o Ernest"] + every_hint).replies.contains("That leaves only Ingrid.")
  expect play("--seed 104", ["o Audrey", "o Dennis", "o Kitty"] + every_hint).replies
    .contains("That leaves Edna and Hubert.")
  expect play("--seed 15", ["o Cedric"] + every_hint).replies
    .contains("That leaves Daphne, Fergus, Hubert, Irene and Lois.")
}

test "where short steps run out, the hints go on by chains" with scenarios {
  set_time_limit(120s)
  (seed, olives, cleared) = each<(Int, List<Str>, Str)>(
    (15, ["o Daphne", "o Cedric", "o Irene"], "Hubert is"),
    (4, ["o Ernest"], "Beryl is"),
    (4, ["o Ernest"], "Dennis is"),
    (4, ["o Ernest"], "Lois is"),
    (104, ["o Audrey", "o Dennis", "o Kitty"], "Bernard and Ivor are"),
  )
  text = play("--seed {seed}", olives + every_hint).replies
  expect text.contains("{cleared} attached. Suppose that") and not text.contains("every way")
}

test "Medusa suggests an olive for a snake that's left, ahead of one that a chain has cleared"
    with scenarios {
  expect play("--seed 203", ["o a"] + every_hint).replies
    .contains("That leaves Gladys and Ivor. Give Gladys an olive.")
}

test "Medusa suggests a safe olive if there is one, and says so if there isn't" with scenarios {
  set_time_limit(120s)
  expect play("--seed 3", ["o Beryl"] + every_hint).replies
    .contains("That leaves Ingrid and Julian. Give Ingrid an olive.")
  expect play("--seed 9", ["o Cynthia"] + every_hint).replies
    .contains("That leaves Agnes, Basil, Dennis, Flora and Joyce. Give Agnes an olive.")
  expect play("--seed 2", ["o Ernest"] + every_hint).replies
    .contains("No olive is safe now. Try one on any of them, and hope.")
}

test "hints admit it when the olives have been wasted" with scenarios {
  expect play("--seed 7", ["o d", "o f"] + every_hint).replies.contains("No olive is safe now.")
  expect play("--seed 7", ["o d", "o f", "o e"] + every_hint).replies
    .contains("I can't get any further.")
}

fn whisper(thought: Str) -> Text { "Medusa whispers: \"{thought}\"" }

const give_lois: Str = "That leaves Audrey, Beryl, Doris, Felix, Julian and Lois. Give Lois an olive. Whoever objects, we'll have enough to finish."

test "Medusa takes up from where my crosses have got to" with scenarios {
  said = play("--hard --seed 7", ["x e g h i k", "hint", "hint"]).answers
  expect said[1] == whisper(
    "{method} Cynthia is attached, or Audrey, Ernest and Felix would all be tasting honey from Hilda, who has only two sides."
  )
  expect said[2] == whisper(give_lois)
}

test "rubbing out a cross brings back a step that she skipped, but not one that she gave"
    with scenarios {
  said = play("--hard --seed 7", [
    "hint", "x e g h i k c", "hint", "uncross e g", "hint", "hint",
  ]).answers
  expect said[0] == whisper("{method} Ernest is attached, or Hilda couldn't be tasting fish.")
  expect said[2] == whisper(give_lois)
  expect said[4] == whisper("Gordon is attached, or Cynthia couldn't be tasting figs.")
  expect said[5] == whisper(give_lois)
}

test "a step that clears several says attached only of those with no cross" with scenarios {
  said = play("--hard --seed 7", [
    "x e g h i k c", "olive Lois", "x d l", "hint", "uncross d l", "hint",
  ]).answers
  reason =
    "Lois can't have three neighbors, so Beryl, Felix or Julian was bluffing about that olive."
  expect said[3] == whisper("{method} Audrey is attached: {reason}")
  expect said[5] == whisper("Doris and Lois are attached: {reason}")
}

test "wrong crosses don't change who's left, and how to clear a snake waits for her first step"
    with scenarios {
  said = play("--hard --seed 7", [cross_everyone, "hint", "uncross g", "hint"]).answers
  expect said[1] == whisper(give_lois)
  expect said[3] == whisper("{method} Gordon is attached, or Cynthia couldn't be tasting figs.")
}

test "with all that she could clear crossed off, she says at once that I'll have to guess"
    with scenarios {
  set_time_limit(120s)
  said = play("--seed 104", [
    "o Audrey",
    "o Dennis",
    "o Kitty",
    "x a b c d f g i j k l",
    "hint",
    "name Edna",
  ]).answers
  expect said[4] == whisper(
    "That leaves Edna and Hubert. I can't get any further. It could be any of them, so you'll have to guess."
  )
  expect said[5] == play("--seed 104", ["o Audrey", "o Dennis", "o Kitty", "name Edna"]).answers[3]
}

// Asks for a hint, and returns what Medusa whispers as one line.
fn Hints.ask(edit self, cast: Cast, game: Game, crosses: Crosses) -> Text {
  var page = Page.new()
  @write_next(edit page, cast, game.evidence, game.difficulty, crosses)
  page.lines.join(" ").trim_prefix("Medusa whispers: \"").trim_suffix("\"")
}

// What she ends by telling a player who crosses nobody off.
fn usual_advice(cast: Cast, game: Game) -> Text {
  var hints = Hints.new()
  loop {
    said = hints.ask(cast, game, Crosses.new())
    if said.starts_with("That leaves") { return said }
  }
}

// The crosses are random, so many are wrong, and they come and go between hints and olives.
test "whatever I cross off, each step is new and convincing, and her advice is the same" {
  set_time_limit(120s)
  seed = each(0..16)
  cast = Cast.new(seed, :plain)
  var game = Game.deal(seed, if seed < 3 { :hard } else { :ordinary }), rng = random.new(seed)
  var hints = Hints.new(), crosses = Crosses.new(), told = List<Snake>()
  for eater in rng.sample(everyone, game.olives_left() + 1) {
    usual = usual_advice(cast, game)
    (left, _) = usual.cut('.')
    for _ in 0..4 {
      crosses.add(rng.sample(everyone, 5))
      crosses.rub_out(rng.sample(everyone, 2))
      said = hints.ask(cast, game, crosses)
      owed = everyone.filter(
        snake => not (told.has(snake)
          or crosses.snakes.has(snake)
          or left.contains(cast.name(snake)))
      )
      if owed.is_empty() {
        expect said == usual
        continue
      }

      expect said.starts_with(method) == told.is_empty()
      step = said.trim_prefix("{method} ")
      cleared = if step.contains("tried every way") {
        everyone.filter(snake => step.starts_with("{cast.name(snake)} is attached"))
      } else {
        Skeptic { cast, evidence: game.evidence }.check(step)
      }

      expect not cleared.is_empty() and cleared.all(snake => owed.has(snake))
      told.append(cleared)
    }

    if game.olives_left() > 0 { _ = game.give_olive(eater) }
  }
}
