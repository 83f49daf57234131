// In this cast, the first two snakes are Audrey and Beryl.
fn read(line: Str) -> Command { parse(line, Cast.new(7, :plain)) }

test "there are several ways to give an olive" {
  line = each(
    "olive Beryl",
    " O  b ",
    "feed BER",
    "give Beryl an olive.",
    "give an olive to beryl",
    "olive to b",
  )
  expect read(line) == :olive(1)
}

test "any snake can be named in full or by its initial" (seed: Int, snake: Snake) {
  cast = Cast.new(seed, :plain)
  expect parse("name {cast.name(snake)}", cast) == :name(snake)
  expect parse("accuse {cast.name(snake)[..1]}", cast) == :name(snake)
}

test "a line that isn't clear is refused" {
  expect read("  ") fails :blank
  expect read("Beryl") fails :only_a_name(1)
  expect read("olive") fails :olive_for_nobody
  expect read("name") fails :name_of_nobody
  expect read(each("name Basil", "olive Beryls", "name b?", "olive 2")) fails :no_such_snake
  expect read(each("name a snake", "olive a b", "give a olive", "n b", "é")) fails :not_a_command
}
