import random
import ./breakfast { Difficulty }
import ./evidence { Snake, everyone }
import ./game { Game }
import ./search { possible_strangers }

fn ending_text(
  seed: Int,
  eaters: [Snake],
  named: Snake,
  difficulty: Difficulty = :ordinary,
) -> (Ending, Text) {
  var game = Game.deal(seed, difficulty), page = Page.new()
  for eater in eaters {
    _ = game.give_olive(eater) catch _ { continue }
  }

  ending = game.name(named)
  write_ending(edit page, Cast.new(seed, :plain), ending)
  expect page.lines.all(line => line.size < 80)
  text = page.lines.join(" ").words().list().join(" ")
  (ending, text)
}

// How many of the steps in this part of an ending say that the snake is attached.
fn times_cleared(text: Str, name: Str) -> Int {
  text.split('*').list()[1..].count(step => {
    (subject, rest) = step.cut_text(" attached")
    rest is not none and not subject.contains("That clears") and subject.contains(name)
  })
}

// The ending without those of the player's olives that it goes back on.
fn route_in(text: Str) -> Text {
  (mine, some(rest)) = text.cut_text("go back to ") else return text
  (start, some(route)) = rest.cut('.') else panic("the sentence ends")
  sections = mine.split_text("That leaves ").list()
  kept = if start == "breakfast" {
    0
  } else {
    olive = "You gave {start.trim_prefix("just after ").trim_suffix("'s olive")} an olive"
    sections.find_where(section => section.contains(olive)) else panic("it was given")
  }

  sections[..kept + 1].join("That leaves ") + route
}

test "before any olive that I didn't give, the ending has cleared all that I could have" {
  set_time_limit(120s)
  seed = each(0..40)
  var rng = random.new(seed)
  (ending, text) = ending_text(seed, rng.sample(everyone, seed % 4), 0)
  mine = text.cut_text("Had you given").0
  cast = Cast.new(seed, :plain)
  expect everyone.filter(snake => times_cleared(mine, cast.name(snake)) == 0)
    == possible_strangers(ending.evidence)
  for eater in everyone { expect_true_of_olive(text, cast, ending, eater) }
}

test "however the olives are spent, the ending clears all eleven and names the stranger" (
  seed: Int,
  eaters: List<Snake>,
  named: Snake,
  difficulty: Difficulty,
) {
  set_time_limit(120s)
  (ending, text) = ending_text(seed, eaters, named, difficulty)
  cast = Cast.new(seed, :plain)
  stranger = ending.ring.stranger()
  route = route_in(text)
  for snake in everyone {
    expect times_cleared(route, cast.name(snake)) == if snake == stranger { 0 } else { 1 }
  }

  expect text.contains("That leaves only {cast.name(stranger)},")
  expect text.contains("you are right") == (named == stranger)
  expect route.count("You gave") + route.count("Had you given")
    <= if difficulty is :hard { 2 } else { 3 }
  for eater in everyone { expect_true_of_olive(text, cast, ending, eater) }
}

// An olive that was given is retold as it was heard, and any other as the ring would answer it.
fn expect_true_of_olive(text: Str, cast: Cast, ending: Ending, eater: Snake) {
  name = cast.name(eater)
  heard = ending.evidence.olives.first_where(olive => olive.eater == eater)
  if text.cut_text("You gave {name} an olive, and ").1 is some(rest) {
    expect heard is some(olive) and rest.starts_with("{cast.list(olive.objectors)} objected.")
  }

  if text.cut_text("Had you given {name} an olive, ").1 is some(rest) {
    expect heard is none
    expect [false, true].any(
      bluffs => rest.starts_with(
        "{cast.list(ending.ring.hear_olive(eater, bluffs).objectors)} would have objected."
      )
    )
  }
}

// In seed 7, Hilda (7) is the stranger, Lois (11) is a suspect and Doris (3) isn't.
test "the last line tells reasoning from luck" {
  expect ending_text(7, [7], 7).1.ends_with("You found Hilda, and you had heard enough to be sure.")
  expect ending_text(7, [], 7).1.ends_with(
    "with some luck. On what you had heard, it might have been Beryl, Cynthia, Gordon, Ivor or Lois."
  )
  expect ending_text(7, [], 11).1.ends_with(
    "it might have been Lois, but it might have been Beryl, Cynthia, Gordon, Hilda or Ivor."
  )
  expect ending_text(7, [], 3).1.contains("You had heard enough to clear Doris")
}

test "the explanation follows the player's olives, and goes on where they stopped" {
  (_, text) = ending_text(7, [0, 2], 3)
  expect text.contains("You gave Audrey an olive, and Felix and Ivor objected.")
  expect text.contains("Had you given Hilda an olive, nobody would have objected.")
}

// In seed 87, Basil says that it tastes figs. Only Ingrid ate any, and Basil ignores Ingrid's
// olive.
test "the ending says so when an olive catches the stranger in a lie" {
  (_, text) = ending_text(87, [8], 1)
  expect text.contains(
    "Cynthia, Enid and Horace are attached: Basil can't be tasting figs, so it's the one making things up. Ingrid ate figs, but had an olive that Basil didn't taste. That leaves only Basil,"
  )
}

test "the ending shows what my own olives proved, before any that I didn't give" {
  (_, text) = ending_text(15, [3, 2, 8], 7)
  expect text.cut_text("Had you given").0.contains("Hubert is attached. Suppose that")
  expect text.ends_with(
    "You had heard enough to clear Hubert, who will be bringing this up for years."
  )
}

test "an ending that calls me sure needs no olive but mine" {
  (_, text) = ending_text(4, [4], 8)
  expect text.contains("You gave Ernest an olive") and not text.contains("Had you given")
  expect text.ends_with("You found Ingrid, and you had heard enough to be sure.")
}

test "where my olives left two, the ending clears my snake and then goes on to the stranger" {
  (_, text) = ending_text(104, [0, 3, 10], 1)
  (mine, some(route)) = text.cut_text("Had you given") else panic("it needs other olives")
  expect mine.contains("Bernard and Ivor are attached.") and mine.contains("leaves Edna and Hubert")
  expect route.contains("That leaves only Edna,") and text.count("Had you given") <= 3
  expect text.ends_with(
    "You had heard enough to clear Bernard, who will be bringing this up for years."
  )
}

test "with no chain, the ending says that Medusa has tried every ring" {
  expect ending_text(28, [5], 0).1
    .contains("Medusa has tried every way of laying out the ring without")
}

test "the route goes back only to the last point at which some olive was safe" {
  expect ending_text(104, [0, 3, 10], 1).1.contains("go back to just after Audrey's olive.")
}
