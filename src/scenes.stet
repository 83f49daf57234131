// What the player reads while the game is on. Nothing here is given the ring.
import ./breakfast { Difficulty }
import ./cast { Cast }
import ./command { Mistake }
import ./crosses { Crosses }
import ./evidence { Evidence, Food, Olive, Snake, Tastes, everyone }
import ./game { Refusal }
import ./heads { write_heads }
import ./page { Page }
import ./quarrel { write_quarrel }

pub fn write_opening(
  edit page: Page,
  cast: Cast,
  evidence: Evidence,
  difficulty: Difficulty,
  seed: Int,
) {
  kind = if difficulty is :hard { "hard, " } else { "" }
  page.line("ONE SNAKE TOO MANY ({kind}seed {seed})")
  page.gap()
  page.paragraph(
    "Medusa has eleven snakes, and this morning twelve are asking for breakfast. She has counted twice, and she keeps no mirror."
  )
  page.gap()
  page.paragraph(
    "\"One of them isn't mine,\" she says, very quietly, with her eyes shut for your sake. \"Would you mind?\" You have {difficulty.olive_count} olives left in the jar."
  )
  page.gap()
  write_rules(edit page, difficulty)
  page.gap()
  write_breakfast(edit page, cast, evidence)
  page.gap()
  write_commands(edit page)
}

pub fn write_breakfast(edit page: Page, cast: Cast, evidence: Evidence) {
  write_heads(edit page, cast)
  write_quarrel(edit page, cast, evidence)
}

pub fn write_help(edit page: Page, difficulty: Difficulty) {
  write_rules(edit page, difficulty)
  page.gap()
  write_commands(edit page)
}

fn write_rules(edit page: Page, difficulty: Difficulty) {
  page.item(
    "* Her own snakes grow in a ring, somewhere under the tangle. Each tastes what its two neighbors swallow, and never lies about a taste, though it may mention only one of the two. A snake's complaint is never about its own mouthful."
  )
  page.item(
    "* The stranger tastes nothing of theirs, and makes its complaints up. Nobody ever tastes what it eats."
  )
  page.item(
    "* Give a real snake an olive, and both its neighbors will object. The stranger may pretend to as well."
  )
  page.item(
    "* You can see what each one eats. Faces, manners and grudges tell you nothing, and nor does the order that they're drawn in."
  )
  if difficulty is :hard {
    page.item(
      "* This is a hard morning, and only one first olive is safe. An olive is safe if, whoever objects to it, the olives left after it can surely be spent so that only one snake could be the stranger."
    )
  }
}

fn write_commands(edit page: Page) {
  page.line("  olive NAME   give that snake an olive (its initial will do)")
  page.line("  name NAME    name the stranger; you get one try")
  page.line("  cross NAMES  cross snakes off (or x); uncross NAMES rubs their crosses out")
  page.line("  notes        who ate what, and who tastes what, in a table")
  page.line("  look         see the heads and the quarrel again")
  page.line("  hint         have Medusa take one step of the reasoning")
  page.line("  help, quit")
}

// The snakes are grouped by dish, since the question is always who could be behind a taste.
pub fn write_notes(edit page: Page, cast: Cast, evidence: Evidence, crosses: Crosses) {
  page.line("  ATE      SNAKE     SAYS IT TASTES")
  for food in Food.all {
    for snake in evidence.eaters(food) {
      mark = if crosses.snakes.has(snake) { "x" } else { " " }
      page.line(
        "{mark} {food.name.pad_end(9)}{cast.name(snake).pad_end(10)}{tastes_note(evidence.tastes(snake))}"
      )
    }
  }

  if not evidence.olives.is_empty() { page.gap() }
  for olive in evidence.olives { page.item(olive_note(cast, olive)) }
}

fn tastes_note(tastes: Tastes) -> Text {
  match tastes {
    :one(food) => "{food} and ?"
    :both(food, other) => "{food} and {other}"
  }
}

fn olive_note(cast: Cast, olive: Olive) -> Text {
  "{cast.name(olive.eater)} had an olive, and {cast.list(olive.objectors)} objected."
}

pub fn crosses_text(cast: Cast, crosses: Crosses) -> Text {
  if crosses.snakes.is_empty() { return "Nobody is crossed off." }
  "Crossed off: {cast.list(crosses.snakes)}."
}

pub fn prompt(olives_left: Size) -> Text {
  if olives_left == 0 { return "The jar is empty. Which one will you name?" }
  "You have {olives_left.with_noun("olive", "olives")}. What now?"
}

pub fn refusal_text(cast: Cast, refusal: Refusal, eater: Snake) -> Text {
  match refusal {
    :no_olives_left =>
      "{cast.name(eater)} looks into the jar, and then at you. There are none left."
    :has_had_one =>
      "{cast.name(eater)} has had one, and another would tell you nothing new. You keep the olive."
  }
}

pub fn mistake_text(cast: Cast, mistake: Mistake) -> Text {
  example = cast.name(0)
  match mistake {
    :blank | :not_a_command => "You can say: olive NAME, name NAME, cross NAMES, uncross NAMES, notes, look, hint, help or quit."
    :olive_for_nobody => "Twelve mouths open. Say whose, as in \"olive {example}\"."
    :name_of_nobody => "Say which, as in \"name {example}\"."
    :cross_for_nobody => "Say which, as in \"cross {example}\"."
    :uncross_for_nobody => "Say which, as in \"uncross {example}\"."
    :no_such_snake => "Nobody answers to that. They are {cast.list(everyone)}."
    :only_a_name(snake) => {
      name = cast.name(snake)
      "{name} looks up. Say \"olive {name}\" to feed it, or \"name {name}\" to call it the stranger."
    }
  }
}

pub fn write_leaving(edit page: Page, difficulty: Difficulty, seed: Int) {
  flag = if difficulty is :hard { "--hard " } else { "" }
  page.gap()
  page.paragraph("You tiptoe out, and all twelve wave. To come back, use {flag}--seed {seed}.")
}
