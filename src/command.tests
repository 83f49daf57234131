import server/scenarios
import ./player { play }

// In this cast, the first two snakes are Audrey and Beryl.
fn read(line: Str) -> Command { parse(line, Cast.new(7, :plain)) }

const nobody_answers: Str = "Nobody answers to that. They are Audrey, Beryl, Cynthia, Doris, Ernest, Felix, Gordon, Hilda, Ivor, Julian, Kitty and Lois."

test "there are several ways to give an olive" {
  line = each(
    "olive Beryl",
    " O  b ",
    "feed BERYL",
    "give Beryl an olive.",
    "give an olive to beryl",
    "olive to b",
  )
  expect read(line) == :olive(1)
}

test "any snake can be named in full or by its initial" (seed: Int, snake: Snake) {
  cast = Cast.new(seed, :plain)
  expect parse("name {cast.name(snake)}", cast) == :name(snake)
  expect parse("accuse {cast.name(snake)[..1]}", cast) == :name(snake)
}

test "a command's other names get the same answer" with scenarios {
  (other, usual) = each(("quarrel", "look"), ("rules", "help"), ("?", "help"), ("Hint!", "hint"))
  expect play("--seed 7", [other]).printed == play("--seed 7", [usual]).printed
}

test "a line that isn't clear is refused" {
  expect read("  ") fails :blank
  expect read("Beryl") fails :only_a_name(1)
  expect read("olive") fails :olive_for_nobody
  expect read("name") fails :name_of_nobody
  expect read(
    each("name Basil", "olive Beryls", "feed BER", "name b?", "olive 2")
  ) fails :no_such_snake
  expect read(each("name a snake", "olive a b", "give a olive", "n b", "é")) fails :not_a_command
}

test "half a command is answered with how to finish it" with scenarios {
  (line, answer) = each(
    (
      "Hilda",
      `Hilda looks up. Say "olive Hilda" to feed it, or "name Hilda" to call it the stranger.`,
    ),
    ("give olive", `Twelve mouths open. Say whose, as in "olive Audrey".`),
    ("accuse", `Say which, as in "name Audrey".`),
  )
  expect play("--seed 7", [line]).replies.starts_with("{answer} You have 3 olives. What now?")
}

test "a line that's no command is told of cross and uncross too, and costs nothing" with scenarios {
  lines = [
    "crosss e",
    "",
    "olive Lois and Doris",
    "olive off Lois",
    "name Julian, Lois",
    "olive Lois,",
  ]
  you_can_say = "You can say: olive NAME, name NAME, cross NAMES, uncross NAMES, notes, look, hint, help or quit."
  prompt = " You have 2 olives. What now? "
  expect play("--hard --seed 7", lines).replies
    .starts_with("{you_can_say}{prompt}".repeat(5) + "{nobody_answers}{prompt}")
}

test "lines that aren't understood cost nothing" with scenarios {
  lines = ["", "olive", "olive Zeus", "name", "name Zeus", "Hilda", "help", "look"]
  expect play("--seed 7", lines).replies.count("You have 3 olives. What now?") == lines.size
}

test "snakes are crossed and uncrossed by whole names or initials" {
  expect read(each("cross Beryl a", " X  b AUDREY. ")) == :cross([1, 0])
  expect read("uncross b Audrey b") == :uncross([1, 0, 1])
}

test "crossing takes at least one snake, and nothing but snakes" {
  expect read(each("cross", "x")) fails :cross_for_nobody
  expect read("uncross") fails :uncross_for_nobody
  verb = each("cross", "x", "uncross")
  words = each("Zeus", "a Zeus", "Zeus a", "a Ber", "a or b", "a; b", "ab", "olive a", "name a")
  expect read("{verb} {words}") fails :no_such_snake
}

test "any list that the game writes can be crossed off" (seed: Int, snakes: List<Snake>) {
  if snakes.is_empty() { return }
  cast = Cast.new(seed, :plain)
  expect parse("cross off {cast.list(snakes)}.", cast) == :cross(snakes)
  expect parse("uncross {cast.list(snakes)}", cast) == :uncross(snakes)
}

table Gap | text: Str {
  space   | " "
  comma   | ","
  both    | ", "
  several | " ,\t,"
}

type Verb = cross | x | uncross
type Filler = Int where 0 <= it < 3
type Word = name(Snake) | initial(Snake) | filler(Filler)

test "a line of crosses means just its snakes, whatever is passed over between them" (
  verb: Verb,
  words: List<(Gap, Word, Bool)>,
  last_gap: Gap?,
) {
  cast = Cast.new(7, :plain)
  var line: Text = verb.name, snakes = List<Snake>()
  for (gap, word, is_shouted) in words {
    text: Text = match word {
      :name(snake) => cast.name(snake)
      :initial(snake) => cast.name(snake)[..1]
      :filler(at) => ["and", "off", "out"][at]
    }

    line.add(gap.text + if is_shouted { text.upper_ascii() } else { text.lower_ascii() })
    if word is :name(snake) | :initial(snake) { snakes.push(snake) }
  }

  if last_gap is some(gap) { line.add(gap.text) }
  match (verb, snakes.is_empty()) {
    (:uncross, true) => expect read(line) fails :uncross_for_nobody
    (:uncross, false) => expect read(line) == :uncross(snakes)
    (_, true) => expect read(line) fails :cross_for_nobody
    (_, false) => expect read(line) == :cross(snakes)
  }

  expect read("{line},{each("Zeus", "offer", "or b")}") fails :no_such_snake
}

test "what comes before the verb isn't passed over" {
  expect read(each(",cross b", ", x b", "and uncross b", "off cross b")) fails :not_a_command
}

test "a comma at the end of a list counts as a space, whichever side of the full stop it's on" {
  expect read(each("x b.,", "x b,.")) == :cross([1])
  expect read("x b.,.") fails :no_such_snake
}

test "crosses can be written as the game writes them, with off, commas and and" with scenarios {
  text = play("--hard --seed 7", [
    "cross off Ernest",
    "Cross Gordon OFF.",
    "x out h,i",
    "uncross Ernest, Gordon, and Hilda",
  ]).replies
  expect text.split_text(" You have 2 olives. What now? ").list()[..4] == [
    "Crossed off: Ernest.",
    "Crossed off: Ernest and Gordon.",
    "Crossed off: Ernest, Gordon, Hilda and Ivor.",
    "Crossed off: Ivor.",
  ]
}

test "a line with no snake, or with a word that isn't one, changes no cross" with scenarios {
  said = play("--hard --seed 7", [
    "notes", "cross e Perseus", "notes", "cross", "uncross", "x g", "uncross g Perseus", "x a",
  ]).answers
  expect said[1] == nobody_answers
  expect said[2] == said[0]
  expect said[3] == `Say which, as in "cross Audrey".`
  expect said[4] == `Say which, as in "uncross Audrey".`
  expect said[6] == said[1] and said[7] == "Crossed off: Audrey and Gordon."
  expect play("--seed 9", ["x"]).answers == [`Say which, as in "cross Agnes".`]
}

test "off, commas and and name no snake, and excuse no other word" with scenarios {
  said = play("--hard --seed 7", [
    "notes",
    "cross off",
    "x ,",
    "uncross and",
    "cross off Ernest and Perseus",
    "cross Ernest or Gordon",
    "notes",
  ]).answers
  expect said[1] == `Say which, as in "cross Audrey".` and said[2] == said[1]
  expect said[3] == `Say which, as in "uncross Audrey".`
  expect said[4] == nobody_answers and said[5] == nobody_answers
  expect said[6] == said[0]
}

// Every way to spend an olive or the guess.
const spendings: List<Text> = [
  "olive WHO",
  "o WHO",
  "give WHO",
  "feed WHO",
  "olive to WHO",
  "olive for WHO",
  "give WHO an olive",
  "feed WHO an olive",
  "give olive WHO",
  "give olive to WHO",
  "give an olive to WHO",
  "name WHO",
  "accuse WHO",
]

// The help offers a snake's name or its initial. Any other piece of a name may be a plain word, as
// "in", "joy", "go" and "do" are.
test "nothing is spent on a snake that the player didn't call as the help says" {
  cast = Cast.new(each(0..20), :plain)
  for snake in everyone {
    name = cast.name(snake).lower_ascii()
    for start in 0..name.size {
      for end in start + 1..=name.size {
        word = name[start..end]
        called = everyone.first_where(
          each => [cast.name(each), cast.name(each)[..1]].any(it => it.equals_no_case_ascii(word))
        )
        for spending in spendings {
          expect spent_on(spending.replace("WHO", word), cast) == called
        }
      }
    }
  }
}

// In seed 1, the snake whose initial is I is Ingrid.
test "giving in doesn't feed Ingrid" with scenarios {
  expect play("--seed 1", ["give in"]).replies.contains("You have 3 olives.")
}

test "no line of crosses spends anything" (verb: Verb, gap: Gap, rest: Text) {
  for words in spendings + [rest] {
    line = "{verb}{gap.text}{words.replace("WHO", "b")}"
    expect spent_on(line, Cast.new(7, :plain)) is none
  }
}

test "nothing is passed over in a line that would spend an olive or the guess" {
  extra = each(",", " , ", " and ", " off ", " out ")
  for spending in spendings {
    line = " {spending.replace("WHO", "Beryl")} "
    for at, char in line.bytes {
      if char != ' ' { continue }
      expect spent_on("{line[..at]}{extra}{line[at..]}", Cast.new(7, :plain)) is none
    }
  }
}

fn spent_on(line: Str, cast: Cast) -> Snake? {
  command = parse(line, cast) catch _ { return none }
  match command {
    :olive(snake) | :name(snake) => snake
    else => none
  }
}
