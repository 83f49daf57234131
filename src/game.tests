import server/scenarios
import ./breakfast { full_report_count, suspect_count }
import ./evidence { Food, Tastes }
import ./player { one_line, play }
import ./safety { safe_eaters }
import ./search { possible_strangers, rings_that_fit }

// A model, written from the spec's words: a ring is a list of eleven, and the twelfth is the
// stranger.
fn could_say(tastes: Tastes, left: Food, right: Food) -> Bool {
  [Tastes.one(left), :one(right), :both(left, right), :both(right, left)].has(tastes)
}

fn is_truthful_at(evidence: Evidence, row: [Snake], at: Int) -> Bool {
  left = row[(at + 10) % 11]
  right = row[(at + 1) % 11]
  could_say(
    evidence.reports[row[at]].tastes,
    evidence.reports[left].dish,
    evidence.reports[right].dish,
  )
}

fn grow(evidence: Evidence, edit row: List<Snake>, edit rings: List<List<Snake>>) {
  if row.size >= 3 and not is_truthful_at(evidence, row, row.size - 2) { return }
  if row.size == 11 {
    if is_truthful_at(evidence, row, 0) and is_truthful_at(evidence, row, 10) { rings.push(row) }

    return
  }

  for next in everyone {
    // Starting from the lowest snake saves finding each ring eleven times.
    if next < row[0] or row.has(next) { continue }
    row.push(next)
    grow(evidence, edit row, edit rings)
    _ = row.pop()
  }
}

fn every_ring(evidence: Evidence) -> List<List<Snake>> {
  var rings = List<List<Snake>>()
  for first in everyone[..2] {
    var row: List<Snake> = [first]
    grow(evidence, edit row, edit rings)
  }

  rings
}

fn left_out_of(ring: [Snake]) -> Snake {
  everyone.first_where(snake => not ring.has(snake)) else panic("eleven isn't twelve")
}

fn neighbors_in(ring: [Snake], snake: Snake) -> List<Snake> {
  at = ring.find(snake) else return []
  [ring[(at + 10) % 11], ring[(at + 1) % 11]].sorted()
}

fn rings_by_answer(rings: [List<Snake>], eater: Snake) -> Map<List<Snake>, List<List<Snake>>> {
  var rings_by_objectors = Map<List<Snake>, List<List<Snake>>>()
  for ring in rings {
    honest = neighbors_in(ring, eater)
    rings_by_objectors.get_or_insert(honest, []).push(ring)
    if ring.has(eater) {
      rings_by_objectors.get_or_insert((honest + [left_out_of(ring)]).sorted(), []).push(ring)
    }
  }

  rings_by_objectors
}

// Whichever ring it is and whenever the stranger bluffs, the olives left after this one can be
// spent so that only one snake could be the stranger.
fn is_safe_in_model(rings: [List<Snake>], eater: Snake, olives_after: Int) -> Bool {
  rings_by_answer(rings, eater).all((_, remaining) => {
    remaining.all(ring => not ring.has(left_out_of(remaining[0])))
      or (olives_after > 0
        and everyone.any(next => is_safe_in_model(remaining, next, olives_after - 1)))
  })
}

// Follows Medusa's olives in all these rings, with the stranger both bluffing and keeping quiet at
// each olive.
fn always_finds_stranger(evidence: Evidence, rings: [List<Snake>], olives: Size) -> Bool {
  if possible_strangers(evidence) is [last] { return rings.all(ring => left_out_of(ring) == last) }
  eater = best_eater(evidence, olives) else return false
  rings_by_answer(rings, eater).all((objectors, remaining) => {
    always_finds_stranger(evidence.with_olive(Olive { eater, objectors }), remaining, olives - 1)
  })
}

test "the search lists the same rings as the model" {
  breakfast = Game.deal(each(0..4)).evidence
  expect rings_that_fit(breakfast).map(ring => copy ring.members()).sorted()
    == every_ring(breakfast)
}

test "the olives find the stranger in every ring that breakfast allows" {
  set_time_limit(120s)
  breakfast = Game.deal(each(0..24)).evidence
  rings = every_ring(breakfast)
  expect everyone.filter(snake => rings.any(ring => left_out_of(ring) == snake))
    == suspects(breakfast)
  expect always_finds_stranger(breakfast, rings, 3)
}

test "before each olive, the safe ones are those that the model finds" {
  set_time_limit(120s)
  seed = each(0..12)
  var game = Game.deal(seed), rng = random.new(seed), rings = every_ring(game.evidence)
  for eater in rng.sample(everyone, game.olives_left()) {
    unfed = everyone.filter(snake => not game.evidence.has_had_olive(snake))
    expect safe_eaters(game.evidence, game.olives_left())
      == unfed.filter(snake => is_safe_in_model(rings, snake, game.olives_left() - 1))
    objectors = game.give_olive(eater).objectors
    rings.retain(ring => neighbors_in(ring, eater) == objectors.filter(snake => ring.has(snake)))
  }
}

test "real snakes tell the truth, and nobody tastes the stranger" (seed: Int, eater: Snake) {
  set_time_limit(120s)
  var game = Game.deal(seed)
  ring = copy game.ring.members()
  for at in 0..11 { expect is_truthful_at(game.evidence, ring, at) }
  expect game.evidence.reports.count(report => report.tastes is :both(_, _)) == full_report_count

  objectors = game.give_olive(eater).objectors
  expect objectors.filter(snake => ring.has(snake)) == neighbors_in(ring, eater)
}

test "the stranger is any of the suspects, and sometimes bluffs" {
  set_time_limit(120s)
  var times_drawn = [0; suspect_count], bluffs = 0
  for seed in 0..120 {
    var game = Game.deal(seed)
    at = suspects(game.evidence).find(game.ring.stranger()) else panic("the stranger is a suspect")
    times_drawn[at] += 1
    if game.give_olive(game.ring.members()[0]).objectors.size == 3 { bluffs += 1 }
  }

  expect times_drawn.all(times => 10 <= times <= 30)
  expect 25 <= bluffs <= 55
}

test "an olive brings objections, which go into the notes" with scenarios {
  text = play("--seed 7", ["olive Audrey", "notes"]).replies
  expect text.contains("Felix: \"") and text.contains("Ivor: \"") and text.count(": \"") == 2
  expect text.contains("onions Audrey fish and cheese") and text.contains("honey Kitty figs and ?")
  expect text.contains("Audrey had an olive, and Felix and Ivor objected. You have 2 olives.")
  expect play("--seed 7", ["olive Hilda"]).replies.contains("Nobody objects at all.")
}

test "a second helping and a fourth olive are refused" {
  var game = Game.deal(1)
  _ = game.give_olive(0)
  expect game.give_olive(0) fails :has_had_one
  expect game.olives_left() == 2
  _ = game.give_olive(1)
  _ = game.give_olive(2)
  expect game.give_olive(3) fails :no_olives_left
}

test "a second helping is refused, and an empty jar is the first reason" with scenarios {
  said = play("--seed 7", ["o a", "feed Audrey an olive", "o b", "o c", "o a"]).answers
  expect said[1]
    == "Audrey has had one, and another would tell you nothing new. You keep the olive."
  expect said[4] == "Audrey looks into the jar, and then at you. There are none left."
}

test "an olive that's refused costs nothing" with scenarios {
  expect play("--seed 7", ["o a", "o a"]).replies.count("You have 2 olives.") == 2
  expect play("--seed 7", ["o a", "o b", "o c", "o d"]).replies.contains("There are none left.")
}

test "the solution keeps all that it can of the player's olives, and adds only sure ones" {
  set_time_limit(120s)
  seed = each(0..32)
  var game = Game.deal(seed), rng = random.new(seed), kept = copy game.evidence
  for eater in rng.sample(everyone, seed % 4) {
    _ = game.give_olive(eater)
    if can_solve(game.evidence, game.olives_left()) { kept = copy game.evidence }
  }

  solution = game.name(0).solution
  expect solution.olives.first_items(kept.olives.size) == kept.olives
  for olive in solution.olives[kept.olives.size..] {
    expect best_eater(kept, 3 - kept.olives.size) == olive.eater
    kept.olives.push(olive)
  }
}

test "in the model, a hard morning has six suspects and one safe first olive, and two olives will do" {
  set_time_limit(120s)
  breakfast = Game.deal(each(0..12), :hard).evidence
  rings = every_ring(breakfast)
  expect everyone.count(snake => rings.any(ring => left_out_of(ring) == snake)) == 6
  expect everyone.count(snake => is_safe_in_model(rings, snake, 1)) == 1
  expect always_finds_stranger(breakfast, rings, 2)
}

test "a hard morning refuses a third olive" {
  var game = Game.deal(1, :hard)
  _ = game.give_olive(0)
  _ = game.give_olive(1)
  expect game.give_olive(2) fails :no_olives_left
}

test "a hard morning counts two olives, and says how to come back" with scenarios {
  set_time_limit(120s)
  text = one_line(play("--hard --seed 7", ["o a", "o b", "o c", "quit"]).output)
  expect text.contains("You have 2 olives left in the jar.")
  expect text.contains("help, quit You have 2 olives. What now?")
  expect text.count("The jar is empty.") == 2 and text.count("There are none left.") == 1
  expect text.ends_with("To come back, use --hard --seed 7.")
}
