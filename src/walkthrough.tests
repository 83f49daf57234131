import random
import server/scenarios
import ./breakfast { Difficulty }
import ./ending { write_ending }
import ./game { Game }
import ./player { every_hint, one_line, play }

// What the player's own olives proved

test "the explanation follows the player's olives, and goes on where they stopped" with scenarios {
  text = play("--seed 7", ["o a", "o c", "name d"]).last_answer()
  expect text.contains("You gave Audrey an olive, and Felix and Ivor objected.")
  expect text.contains("Had you given Hilda an olive, nobody would have objected.")
}

test "the ending shows what my own olives proved, before any that I didn't give" with scenarios {
  text = play("--seed 15", ["o d", "o c", "o i", "name h"]).last_answer()
  expect text.cut_text("Had you given").0.contains("Hubert is attached. Suppose that")
  expect text.ends_with(
    "You had heard enough to clear Hubert, who will be bringing this up for years."
  )
}

test "an ending that calls me sure needs no olive but mine" with scenarios {
  text = play("--seed 4", ["o e", "name i"]).last_answer()
  expect text.contains("You gave Ernest an olive") and not text.contains("Had you given")
  expect text.ends_with("You found Ingrid, and you had heard enough to be sure.")
}

test "once all eleven have had their steps, the ending tells no more olives" with scenarios {
  text = play("--seed 7", ["o h", "o a", "o b", "name h"]).last_answer()
  expect text.contains(
    "You gave Hilda an olive, and nobody objected. * Beryl, Cynthia, Gordon, Ivor and Lois are attached: only the stranger's olive goes untasted, and Hilda's did. That leaves only Hilda, who made up every complaint."
  )
  expect text.count("You gave") == 1 and not text.contains("That clears nobody new")
  expect text.ends_with(
    "None of your olives was a gamble. You found Hilda, and you had heard enough to be sure."
  )
}

test "with no chain, the ending says that Medusa has tried every ring" with scenarios {
  expect play("--seed 28", ["o f", "name a"])
    .last_answer()
    .contains("Medusa has tried every way of laying out the ring without")
}

// Going back

test "where my olives left two, the ending clears my snake and then goes on to the stranger"
    with scenarios {
  text = play("--seed 104", ["o a", "o d", "o k", "name b"]).last_answer()
  (mine, some(route)) = text.cut_text("Had you given") else panic("it needs other olives")
  expect mine.contains("Bernard and Ivor are attached.") and mine.contains("leaves Edna and Hubert")
  expect route.contains("That leaves only Edna,") and text.count("Had you given") <= 3
  expect text.ends_with(
    "You had heard enough to clear Bernard, who will be bringing this up for years."
  )
}

test "the route goes back only to the last point at which some olive was safe" with scenarios {
  expect play("--seed 104", ["o a", "o d", "o k", "name b"])
    .last_answer()
    .contains("go back to just after Audrey's olive.")
}

test "an olive of mine that the route comes back to is told as mine" with scenarios {
  text = play("--hard --seed 40542", ["o l", "o h", "name c"]).last_answer()
  (_, some(route)) = text.cut_text("go back to breakfast.") else panic("it goes back")
  (first, some(second)) = route.cut_text(
    "That leaves Doris, Hilda, Kenneth and Lois. You gave Lois an olive, and Audrey and Edna objected."
  ) else panic("the route has Lois's olive")
  expect first.contains("Had you given Felix an olive, Edna and Irene would have objected.")
  expect second.split_text("* ").list()[1..].map(step => step.cut_text(" attached").0)
    == ["Lois is", "Hilda is", "Doris is"]
  expect second.contains("That leaves only Kenneth, who made up every complaint.")
}

// Who's left at each olive

test "the ending gives one account of who was left after an olive" with scenarios {
  text = play("--hard --seed 40542", ["o l", "o h", "name c"]).last_answer()
  expect text.contains(
    "while Irene ate honey. That leaves Doris, Julian and Kenneth. Felix is ruled out too, but that's hard to show yet. You gave Hilda an olive, and Gwen and Irene objected. * Felix and Julian are attached."
  )
  expect text.contains("did object, which left Doris, Julian and Kenneth, and")
}

test "a snake that's ruled out with no step is left off the list, until the ending goes back"
    with scenarios {
  text = play("--hard --seed 21399", ["o j", "o c", "name a"]).last_answer()
  expect text.contains(
    "You gave Jasper an olive, and Basil and Felix objected. That leaves Audrey, Enid, Hubert, Ivor and Keith. Doris is ruled out too, but that's hard to show yet. You gave Clive an olive, and Gordon and Lois objected."
  )
  expect text.contains(
    "go back to breakfast. That leaves Audrey, Doris, Enid, Hubert, Ivor and Keith. Had you given"
  )
}

test "the ending agrees with Medusa that only one was left, and still clears the other"
    with scenarios {
  expect play("--seed 98", ["o j"] + every_hint).replies.contains("That leaves only Gladys.")
  text = play("--seed 98", ["o j", "o a", "name g"]).last_answer()
  expect text.contains(
    "That leaves only Gladys. Bernard is ruled out too, but that's hard to show yet. You gave Agnes an olive, and Enid and Keith objected. * Bernard is attached:"
  )
  expect text.contains("didn't taste. That leaves only Gladys, who made up every complaint.")
}

test "several snakes that are waiting for their steps share one sentence" with scenarios {
  expect play("--seed 505", ["o e", "o l", "name a"])
    .last_answer()
    .contains(
      "That leaves Alfred and Cynthia. Keith and Lionel are ruled out too, but that's hard to show yet. You gave Lionel"
    )
}

test "the lists are exact among olives that I didn't give, too" with scenarios {
  expect play("--hard --seed 137", ["o c", "name a"])
    .last_answer()
    .contains(
      "That leaves Edna and Jasper. Gordon is ruled out too, but that's hard to show yet. Had you given Edna an olive, Bernard and Irene would have objected."
    )
}

test "each list says who's ruled out too, until the route that it's on has given the step"
    with scenarios {
  text = play("--seed 1965", ["o f", "o j", "o i", "name a"]).last_answer()
  list = "That leaves Beryl and Kenneth. Lionel is ruled out too, but that's hard to show yet."
  expect text.count(list) == 3
  for olive in ["You gave Jasper", "You gave Ingrid", "Had you given Beryl"] {
    expect text.contains("{list} {olive}")
  }
}

// After Flora's olive, Lionel is ruled out and has had no step. No olive here rules out another.
test "an olive that rules out nobody new says so, unless it has a step under it" with scenarios {
  text = play("--seed 1965", ["o f", "o j", "o i", "name a"]).last_answer()
  expect text.contains("Cynthia and Ingrid objected. * That clears nobody new. That leaves")
  expect text.contains(
    "Jasper and Lionel objected. * Lionel is attached: Ingrid's olive was tasted, so Ingrid has two neighbors, and two objections leave no room for a bluff. That leaves"
  )
  expect play("--seed 1965", ["o f", "o g", "name a"])
    .last_answer()
    .contains(
      "Audrey and Flora objected. * Lionel is attached: Medusa has tried every way of laying out the ring without Lionel, and none fits. That leaves"
    )
}

// Any seed and any olives. These tests need the hidden ring, so they write the ending themselves.

fn ending_text(seed: Int, eaters: [Snake], named: Snake, difficulty: Difficulty) -> (Ending, Text) {
  var game = Game.deal(seed, difficulty), page = Page.new()
  for eater in eaters {
    _ = game.give_olive(eater) catch _ { continue }
  }

  ending = game.name(named)
  write_ending(edit page, Cast.new(seed, :plain), ending)
  expect page.lines.all(line => line.size < 80)
  text = one_line(page.lines.join(" "))
  (ending, text)
}

// How many of the steps in this part of an ending say that the snake is attached.
fn times_cleared(text: Str, name: Str) -> Int {
  text.split('*').list()[1..].count(step => {
    (subject, rest) = step.cut_text(" attached")
    rest is not none and not subject.contains("That clears") and subject.contains(name)
  })
}

// The ending without those of the player's olives that it goes back on.
fn route_in(text: Str) -> Text {
  (mine, some(rest)) = text.cut_text("go back to ") else return text
  (start, some(route)) = rest.cut('.') else panic("the sentence ends")
  sections = mine.split_text("That leaves ").list()
  kept = if start == "breakfast" {
    0
  } else {
    olive = "You gave {start.trim_prefix("just after ").trim_suffix("'s olive")} an olive"
    sections.find_where(section => section.contains(olive)) else panic("it was given")
  }

  sections[..kept + 1].join("That leaves ") + route
}

test "before any olive that I didn't give, the ending has cleared all that I could have" {
  set_time_limit(120s)
  seed = each(0..40)
  var rng = random.new(seed)
  (ending, text) = ending_text(seed, rng.sample(everyone, seed % 4), 0, :ordinary)
  mine = text.cut_text("Had you given").0
  cast = Cast.new(seed, :plain)
  expect everyone.filter(snake => times_cleared(mine, cast.name(snake)) == 0)
    == possible_strangers(ending.evidence)
  for eater in everyone { expect_true_of_olive(text, cast, ending, eater) }
}

test "however the olives are spent, the ending clears all eleven and names the stranger" (
  seed: Int,
  eaters: List<Snake>,
  named: Snake,
  difficulty: Difficulty,
) {
  set_time_limit(120s)
  (ending, text) = ending_text(seed, eaters, named, difficulty)
  cast = Cast.new(seed, :plain)
  stranger = ending.ring.stranger()
  route = route_in(text)
  for snake in everyone {
    expect times_cleared(route, cast.name(snake)) == if snake == stranger { 0 } else { 1 }
  }

  expect text.contains("That leaves only {cast.name(stranger)},")
  expect text.contains("you are right") == (named == stranger)
  expect route.count("You gave") + route.count("Had you given")
    <= if difficulty is :hard { 2 } else { 3 }
  for eater in everyone { expect_true_of_olive(text, cast, ending, eater) }
}

// An olive that was given is retold as it was heard, and any other as the ring would answer it.
fn expect_true_of_olive(text: Str, cast: Cast, ending: Ending, eater: Snake) {
  name = cast.name(eater)
  heard = ending.evidence.olives.first_where(olive => olive.eater == eater)
  if text.cut_text("You gave {name} an olive, and ").1 is some(rest) {
    expect heard is some(olive) and rest.starts_with("{cast.list(olive.objectors)} objected.")
  }

  if text.cut_text("Had you given {name} an olive, ").1 is some(rest) {
    expect heard is none
    expect [false, true].any(
      bluffs => rest.starts_with(
        "{cast.list(ending.ring.hear_olive(eater, bluffs).objectors)} would have objected."
      )
    )
  }
}
