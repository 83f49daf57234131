import random
import server/scenarios
import ./evidence { Report, Tastes }
import ./player { one_line, play }
import ./samples { all_figs, breakfast, honey_for_lois }
import ./skeptic { Skeptic }

// In this cast the snakes are Audrey, Beryl, Cynthia, Doris, Ernest, Felix and so on.
fn step_for(evidence: Evidence, snakes: [Snake]) -> Text? {
  var uncleared = copy snakes
  plain_step(Cast.new(7, :plain), evidence, edit uncleared)
}

fn after_olive(objectors: [Snake]) -> Evidence {
  all_figs().with_olive(Olive { eater: 0, objectors })
}

test "there's no step when nobody can be cleared" { expect step_for(all_figs(), everyone) is none }

test "each outcome of an olive has its argument" {
  expect step_for(after_olive([]), [0, 1, 2])
    == "Beryl and Cynthia are attached: only the stranger's olive goes untasted, and Audrey's did."
  expect step_for(after_olive([1, 2]), [1, 3])
    == "Beryl is attached: Audrey's olive was tasted, so Audrey has two neighbors, and two objections leave no room for a bluff."
  expect step_for(after_olive([1, 2, 3]), [0, 1])
    == "Audrey is attached: Audrey can't have three neighbors, so Beryl, Cynthia or Doris was bluffing about that olive."
}

test "a needed snake's step says why the other eaters won't do" {
  expect step_for(breakfast(["fish figs", "fish figs", "figs fish fish"]), everyone)
    == "Audrey and Beryl are attached, or Cynthia couldn't be tasting fish on both sides."
  expect step_for(breakfast(["fish figs", "fish figs figs", "eggs fish"]), [0])
    == "Audrey is attached, or Cynthia couldn't be tasting fish. Beryl ate fish too, but tastes only figs, and Cynthia ate eggs."
  expect step_for(breakfast(["fish figs", "fish figs figs", "eggs fish", "fish figs figs"]), [0])
    == "Audrey is attached, or Cynthia couldn't be tasting fish. Beryl and Doris ate fish too, but taste only figs, and Cynthia ate eggs."

  evidence = breakfast(["fish figs", "fish figs", "eggs fish"])
  expect step_for(evidence.with_olive(Olive { eater: 1, objectors: [5, 6] }), [0])
    == "Audrey is attached, or Cynthia couldn't be tasting fish. Beryl ate fish too, but had an olive that Cynthia didn't taste."
  expect step_for(evidence.with_olive(Olive { eater: 2, objectors: [0, 5, 6] }), [0])
    == "Audrey is attached, or Cynthia couldn't be tasting fish. Beryl ate fish too, but didn't taste Cynthia's olive."
}

test "the rules and the steps say that a snake's own mouthful doesn't count" with scenarios {
  rule = "A snake's complaint is never about its own mouthful."
  expect one_line(play("--seed 7", []).output).count(rule) == 1
  text = play("--seed 7", ["help", "name Hilda"]).replies
  expect text.count(rule) == 1
  expect text.contains("Doris is attached, or Ernest couldn't be tasting onions from a neighbor.")
}

test "a taste that nobody can give clears all but its taster at once" {
  evidence = breakfast(["fish figs", "fish figs figs", "eggs fish fish", "figs eggs"])
  expect step_for(evidence, [0, 1, 2, 3])
    == "Audrey, Beryl and Doris are attached: Cynthia can't be tasting fish on both sides, so it's the one making things up. Beryl ate fish, but tastes only figs, and Cynthia ate eggs."
}

// In seed 87, Basil says that it tastes figs. Only Ingrid ate any, and Basil ignores Ingrid's
// olive.
test "the ending says so when an olive catches the stranger in a lie" with scenarios {
  text = play("--seed 87", ["o i", "name b"]).last_answer()
  expect text.contains(
    "Cynthia, Enid and Horace are attached: Basil can't be tasting figs, so it's the one making things up. Ingrid ate figs, but had an olive that Basil didn't taste. That leaves only Basil,"
  )
}

test "a crowded snake's step says what there's no room for" {
  expect step_for(breakfast(["fish figs", "fish figs", "figs fish", "figs fish", "figs fish"]), [0])
    == "Audrey is attached, or Cynthia, Doris and Ernest would all be tasting fish from Beryl, who has only two sides."
  expect step_for(breakfast(["fish figs", "fish figs", "eggs fish", "eggs fish"]), [0])
    == "Audrey is attached, or Cynthia and Doris would both be tasting fish from Beryl, who'd have no side left for its own taste of figs."
}

test "a step tells each dish once, and names together those whom it rules out" {
  expect step_for(breakfast(["fish figs", "fish figs figs", "eggs fish", "fish figs fish"]), [0])
    == "Audrey is attached, or Cynthia couldn't be tasting fish. Beryl and Doris ate fish too, but Beryl tastes only figs, and Doris tastes only figs and fish, while Cynthia ate eggs."

  evidence = breakfast(["fish figs", "fish figs", "eggs fish", "eggs fish", "fish figs figs"])
  expect step_for(evidence, [0])
    == "Audrey is attached, or Cynthia and Doris would both be tasting fish from Beryl, who'd have no side left for its own taste of figs. Ernest ate fish too, but tastes only figs, while Cynthia and Doris ate eggs."
  expect dishes_eaten(Cast.new(15, :plain), honey_for_lois(), [0, 3, 4])
    == "Audrey ate cheese, Daphne ate eggs and Edna ate honey"
}

test "a step says once what Doris tastes, and rules Doris out for both who need onions"
    with scenarios {
  expect play("--seed 7", ["name Hilda"]).replies.contains(
    "Audrey is attached, or Doris, Ivor and Lois would all be tasting onions from Ernest, who has only two sides. Doris ate onions too, but tastes only cheese and onions, while Ivor ate fish and Lois ate eggs. *"
  )
}

test "a host that tastes one food twice isn't crowded by a guest that it can't be tasting" {
  evidence = breakfast(["fish figs", "fish figs figs", "figs fish", "eggs fish"])
  expect step_for(evidence, [0])
    == "Audrey is attached, or Doris couldn't be tasting fish. Beryl ate fish too, but tastes only figs, and Doris ate eggs."
}

test "a chain has a sentence for each link" {
  var uncleared: List<Snake> = [5, 7]
  expect checkable_step(Cast.new(15, :plain), honey_for_lois(), edit uncleared)
    == "Hubert is attached. Suppose that it's the stranger. Edna tasted Daphne's olive, and so lies beside it. Edna tasted Irene's olive, and so lies beside it. Edna lies between Daphne and Irene, and so has no side left for Lois. Fergus tastes only figs and cheese, and so can't lie beside Lois. Then Lois couldn't be tasting honey."
  expect uncleared == [5]
}

test "with no chain, Medusa says that she has tried every ring" {
  // These eight can only lie beside each other, but no one pair of them has to.
  evidence = breakfast(List.filled(4, "eggs fish fish") + List.filled(4, "fish eggs eggs"))
  var uncleared: List<Snake> = [11]
  expect checkable_step(Cast.new(7, :plain), evidence, edit uncleared) is none
  expect next_step(Cast.new(7, :plain), evidence, edit uncleared, "I have")
    == "Lois is attached: I have tried every way of laying out the ring without Lois, and none fits."
  expect uncleared == []
}

// Any breakfast at which the ring tells the truth, whether or not it's a fair one.
fn honest_breakfast(edit rng: random.Rng, ring: Ring) -> Evidence {
  menu = Food.all[..rng.between(2, 6)]
  dishes = List.filled_by(12, _ => menu[rng.below(menu.size)])
  var reports = [Report { dish: :figs, tastes: :one(:figs) }; 12]
  for snake in everyone {
    sides = if snake == ring.stranger() {
      rng.sample(dishes, 2)
    } else {
      rng.sample([dishes[ring.left(snake)], dishes[ring.right(snake)]], 2)
    }

    tastes: Tastes = if rng.chance(0.4) { :both(sides[0], sides[1]) } else { :one(sides[0]) }
    reports[snake] = Report { dish: dishes[snake], tastes }
  }

  Evidence { reports }
}

// A hint may be asked for at any time, so this starts again from twelve after each olive.
test "every step convinces a skeptic, and names just the snakes that it clears" {
  set_time_limit(120s)
  seed = each(0..400)
  cast = Cast.new(seed, :plain)
  var rng = random.new(seed)
  ring = Ring.of(rng.sample(everyone, 12)) else panic("a shuffle has each snake once")
  var evidence = honest_breakfast(edit rng, ring)
  for eater in rng.sample(everyone, 4) {
    var uncleared = copy everyone[..], unnamed = copy everyone[..]
    while checkable_step(cast, evidence, edit uncleared) is some(step) {
      cleared = Skeptic { cast, evidence }.check(step)
      expect cleared.all(snake => unnamed.has(snake))
      unnamed.retain(snake => not cleared.has(snake))
      expect uncleared == unnamed
    }

    evidence.olives.push(ring.hear_olive(eater, rng.chance(0.5)))
  }
}
