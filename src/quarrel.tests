import ./breakfast { Difficulty, full_report_count }
import ./evidence { Food, Report, Snake }
import ./game { Game }
import ./samples

fn foods_in(text: Str) -> Set<Food> { Set.of(Food.all.filter(food => text.contains(food.name))) }

fn words_of(text: Str) -> List<Text> {
  text.lower_ascii().words().map(word => "{word.trim_chars(ascii_set(`".,!?`))}")
}

fn mentions(text: Str) -> List<Food> { words_of(text).filter_map(word => Food.from_name(word)) }

// Reads a complaint as a player would, without the lists of phrases. Returns none if it's unclear.
// One taste mustn't hint at a second, and two different ones mustn't say which way the ring turns.
fn understand(complaint: Str) -> Tastes? {
  words = words_of(complaint)
  says_both = words.has("both")
  says_which_side = words.has("left") or words.has("right")
  speaks_of_sides = says_both
    or says_which_side
    or words.any(word => ["side", "sides", "neighbors", "between", "twice", "only"].has(word))
  match mentions(complaint) {
    [food] if not speaks_of_sides => :one(food)
    [food] if says_both => :both(food, food)
    [food, other] if food == other => if speaks_of_sides { :both(food, food) } else { :one(food) }
    [food, other] if not says_both and not says_which_side => :both(food, other)
    else => none
  }
}

fn expect_faithful_quarrel(seed: Int, evidence: Evidence) {
  cast = Cast.new(seed, :plain)
  var page = Page.new()
  write_quarrel(edit page, cast, evidence)
  speeches =
    page.lines.join("\n").replace("\n    ", " ").lines().map(line => "{line.trim()}").sorted()
  expect speeches.size == 12
  for snake in everyone {
    (manner, some(words)) = speeches[snake].cut(':') else panic("a speech has a colon")
    expect manner.starts_with("{cast.name(snake)}, ")
    expect mentions(manner) == [evidence.dish(snake)]
    expect understand(words) == evidence.tastes(snake)
  }
}

test "each snake's speech gives its dish and its tastes, and no other food" {
  seed = each(0..12)
  expect_faithful_quarrel(seed, Game.deal(seed).evidence)
}

type FullReports = List<(Snake, Food, Food)> where it.size <= full_report_count

test "a snake speaks of both sides exactly when it tastes one food twice" (
  seed: Int,
  plain: [(Food, Food); 12],
  full: FullReports,
) {
  var reports = samples.all_figs().reports
  for snake, (dish, food) in plain { reports[snake] = Report { dish, tastes: :one(food) } }
  for (snake, food, other) in full { reports[snake].tastes = :both(food, other) }
  expect_faithful_quarrel(seed, Evidence { reports })
}

test "every complaint is clear, and no grudge changes its meaning" {
  grudge = each(grudges)
  for phrase in complaints_of_one {
    expect understand("{grudge} {phrase.replace("FOOD", "figs")}") == :one(:figs)
  }

  for phrase in complaints_of_a_double {
    expect understand("{grudge} {phrase.replace("FOOD", "figs")}") == :both(:figs, :figs)
  }

  for phrase in complaints_of_two {
    expect understand("{grudge} {phrase.replace("FOOD", "figs").replace("OTHER", "fish")}")
      == :both(:figs, :fish)
  }
}

test "there are phrases for all, even if every full report is of one kind" {
  line = each("figs figs", "figs fish eggs", "figs fish fish")
  var page = Page.new()
  write_quarrel(
    edit page,
    Cast.new(7, :plain),
    samples.breakfast(List.filled(full_report_count, line)),
  )
  expect page.lines.count(row => not row.starts_with("    ")) == 12
}

test "no phrase mentions a food of its own" {
  for phrase in table_manners
      + complaints_of_one
      + complaints_of_two
      + complaints_of_a_double
      + grudges {
    expect foods_in(phrase).is_empty()
  }
}

test "a bluff is worded just as a real objection would be" {
  // Whoever is second of three gets the same words.
  cast = Cast.new(7, :plain)
  var one = Page.new(), other = Page.new()
  write_olive(edit one, cast, Olive { eater: 0, objectors: [1, 2, 9] }, 2)
  write_olive(edit other, cast, Olive { eater: 0, objectors: [1, 3, 9] }, 2)
  expect one.lines.map(line => line.replace(cast.name(2), cast.name(3))) == other.lines
}

type Objectors = List<Snake> where it.size <= 3

test "an olive's eater is named, and just its objectors speak" (
  seed: Int,
  eater: Snake,
  objectors: Objectors,
) {
  cast = Cast.new(seed, :plain)
  var page = Page.new()
  write_olive(edit page, cast, Olive { eater, objectors }, each(0..Difficulty.ordinary.olive_count))
  speakers =
    page.lines.filter(line => line.starts_with("  ")).map(line => "{line.trim().cut(':').0}")
  narration = page.lines.filter(line => not line.starts_with("  ")).join(" ")
  expect speakers == objectors.map(snake => "{cast.name(snake)}")
  expect everyone.filter(snake => narration.contains(cast.name(snake))) == [eater]
  expect narration.ends_with(
    if objectors.is_empty() { "Nobody objects at all." } else { "Nobody else objects." }
  )
}
