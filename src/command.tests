// In this cast, the first two snakes are Audrey and Beryl.
fn read(line: Str) -> Command { parse(line, Cast.new(7, :plain)) }

test "there are several ways to give an olive" {
  line = each(
    "olive Beryl",
    " O  b ",
    "feed BERYL",
    "give Beryl an olive.",
    "give an olive to beryl",
    "olive to b",
  )
  expect read(line) == :olive(1)
}

test "any snake can be named in full or by its initial" (seed: Int, snake: Snake) {
  cast = Cast.new(seed, :plain)
  expect parse("name {cast.name(snake)}", cast) == :name(snake)
  expect parse("accuse {cast.name(snake)[..1]}", cast) == :name(snake)
}

test "a line that isn't clear is refused" {
  expect read("  ") fails :blank
  expect read("Beryl") fails :only_a_name(1)
  expect read("olive") fails :olive_for_nobody
  expect read("name") fails :name_of_nobody
  expect read(
    each("name Basil", "olive Beryls", "feed BER", "name b?", "olive 2")
  ) fails :no_such_snake
  expect read(each("name a snake", "olive a b", "give a olive", "n b", "é")) fails :not_a_command
}

test "snakes are crossed and uncrossed by whole names or initials" {
  expect read(each("cross Beryl a", " X  b AUDREY. ")) == :cross([1, 0])
  expect read("uncross b Audrey b") == :uncross([1, 0, 1])
}

test "crossing takes at least one snake, and nothing but snakes" {
  expect read(each("cross", "x")) fails :cross_for_nobody
  expect read("uncross") fails :uncross_for_nobody
  verb = each("cross", "x", "uncross")
  words = each("Zeus", "a Zeus", "Zeus a", "a Ber", "a, b", "a and b", "ab", "olive a", "name a")
  expect read("{verb} {words}") fails :no_such_snake
}

// Every way to spend an olive or the guess.
const spendings: List<Text> = [
  "olive WHO",
  "o WHO",
  "give WHO",
  "feed WHO",
  "olive to WHO",
  "olive for WHO",
  "give WHO an olive",
  "feed WHO an olive",
  "give olive WHO",
  "give olive to WHO",
  "give an olive to WHO",
  "name WHO",
  "accuse WHO",
]

// The help offers a snake's name or its initial. Any other piece of a name may be a plain word, as
// "in", "joy", "go" and "do" are.
test "nothing is spent on a snake that the player didn't call as the help says" {
  cast = Cast.new(each(0..20), :plain)
  for snake in everyone {
    name = cast.name(snake).lower_ascii()
    for start in 0..name.size {
      for end in start + 1..=name.size {
        word = name[start..end]
        called = everyone.first_where(
          each => [cast.name(each), cast.name(each)[..1]].any(it => it.equals_no_case_ascii(word))
        )
        for spending in spendings {
          expect spent_on(spending.replace("WHO", word), cast) == called
        }
      }
    }
  }
}

fn spent_on(line: Str, cast: Cast) -> Snake? {
  command = parse(line, cast) catch _ { return none }
  match command {
    :olive(snake) | :name(snake) => snake
    else => none
  }
}
