import ./breakfast { full_report_count }
import ./evidence { Food }
import ./game { Game }
import ./samples

fn foods_in(text: Str) -> Set<Food> { Set.of(Food.all.filter(food => text.contains(food.name))) }

test "each snake's speech names its dish and its tastes, and no other food" {
  seed = each(0..12)
  cast = Cast.new(seed, :plain)
  evidence = Game.deal(seed).evidence
  var page = Page.new()
  write_quarrel(edit page, cast, evidence)
  speeches =
    page.lines.join("\n").replace("\n    ", " ").lines().map(line => "{line.trim()}").sorted()
  expect speeches.size == 12
  for snake in everyone {
    (manner, some(words)) = speeches[snake].cut(':') else panic("a speech has a colon")
    tastes = Food.all.filter(food => evidence.tastes(snake).sides_with(food) > 0)
    expect manner.starts_with("{cast.name(snake)}, ")
    expect foods_in(manner) == Set.of([evidence.dish(snake)])
    expect foods_in(words) == Set.of(tastes)
  }
}

test "there are phrases for all, even if every full report is of one kind" {
  line = each("figs figs", "figs fish eggs", "figs fish fish")
  var page = Page.new()
  write_quarrel(
    edit page,
    Cast.new(7, :plain),
    samples.breakfast(List.filled(full_report_count, line)),
  )
  expect page.lines.count(row => not row.starts_with("    ")) == 12
}

test "no phrase mentions a food of its own" {
  for phrase in table_manners
      + complaints_of_one
      + complaints_of_two
      + complaints_of_a_double
      + grudges {
    expect foods_in(phrase).is_empty()
  }
}

test "a bluff is worded just as a real objection would be" {
  // Whoever is second of three gets the same words.
  cast = Cast.new(7, :plain)
  var one = Page.new(), other = Page.new()
  write_olive(edit one, cast, Olive { eater: 0, objectors: [1, 2, 9] }, 2)
  write_olive(edit other, cast, Olive { eater: 0, objectors: [1, 3, 9] }, 2)
  expect one.lines.map(line => line.replace(cast.name(2), cast.name(3))) == other.lines
}
