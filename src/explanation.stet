// Puts the steps of reasoning into sentences.
import ./cast { Cast }
import ./evidence { Evidence, Food, Olive, Snake, everyone }
import ./reasoning { Reason, dependents, obstacle, reason_to_clear }

pub const method: Str = "To clear a snake, suppose that it's the stranger. Then the other eleven are all telling the truth, and none of them tastes its dish."

// Clears one or more of the snakes in doubt, and says why. Returns none if it can't clear any.
pub fn next_step(cast: Cast, evidence: Evidence, edit in_doubt: List<Snake>) -> Text? {
  reasons =
    in_doubt.filter_map(snake => reason_to_clear(evidence, snake).map(reason => (snake, reason)))
  (first, reason) = try reasons.min_by(((_, each)) => difficulty(evidence, each))

  // Who would be crowded depends on who's left out, so that argument covers one snake at a time.
  cleared: List<Snake> = if reason is :would_crowd(_) {
    [first]
  } else {
    reasons.filter(((_, each)) => each == reason).map(((snake, _)) => snake)
  }

  in_doubt.retain(snake => not cleared.has(snake))
  subject = "{cast.list(cleared)} {if cleared.size == 1 { "is" } else { "are" }} attached"
  match reason {
    :by_olive(olive) => "{subject}: {olive_argument(cast, olive)}"
    :needed_by(taster, food) => "{subject}, or {need_argument(cast, evidence, taster, food)}"
    :would_crowd(host) => "{subject}, or {crowd_argument(cast, evidence, host, first)}"
  }
}

// The easiest steps are told first.
fn difficulty(evidence: Evidence, reason: Reason) -> Int {
  match reason {
    :by_olive(_) => 0
    :needed_by(_, food) => 1 + evidence.eaters(food).size
    :would_crowd(_) => 2 + everyone.size
  }
}

fn olive_argument(cast: Cast, olive: Olive) -> Text {
  eater = cast.name(olive.eater)
  match olive.objectors.size {
    0 => "only the stranger's olive goes untasted, and {eater}'s did."
    2 => "{eater}'s olive was tasted, so {eater} has two neighbors, and two objections leave no room for a bluff."
    else => "{eater} can't have three neighbors, so {cast.list(olive.objectors, "or")} was bluffing about that olive."
  }
}

fn need_argument(cast: Cast, evidence: Evidence, taster: Snake, food: Food) -> Text {
  sides = if evidence.tastes(taster).sides_with(food) == 2 { " on both sides" } else { "" }
  "{cast.name(taster)} couldn't be tasting {food}{sides}."
    + exclusions(cast, evidence, taster, food, evidence.eaters(food))
}

fn crowd_argument(cast: Cast, evidence: Evidence, host: Snake, suspect: Snake) -> Text {
  guests = dependents(evidence, host, suspect)
  food = evidence.dish(host)
  var text = if guests.size > 2 {
    "{cast.list(guests)} would all be tasting {food} from {cast.name(host)}, who has only two sides."
  } else {
    unmet = Food.all.first_where(
      each => evidence.tastes(host).sides_with(each)
        > guests.count(guest => evidence.dish(guest) == each)
    ) else panic("the guests don't account for the host's tastes")
    amount = if guests.any(guest => evidence.dish(guest) == unmet) {
      "second taste"
    } else {
      "taste"
    }

    "{cast.list(guests)} would both be tasting {food} from {cast.name(host)}, who'd have no side left for its own {amount} of {unmet}."
  }

  others = evidence.eaters(food).filter(eater => eater != host and eater != suspect)
  for guest in guests { text += exclusions(cast, evidence, guest, food, others) }
  text
}

// Says why some of these eaters are no use to the taster.
fn exclusions(cast: Cast, evidence: Evidence, taster: Snake, food: Food, eaters: [Snake]) -> Text {
  var eaters_by_excuse = Map<Text, List<Snake>>()
  for eater in eaters {
    if eater != taster and excuse(cast, evidence, taster, eater) is some(why) {
      eaters_by_excuse.get_or_insert(why, []).push(eater)
    }
  }

  eaters_by_excuse
    .map((why, excused) => " {cast.list(excused)} ate {food} too, but {why}.")
    .join("")
}

fn excuse(cast: Cast, evidence: Evidence, taster: Snake, eater: Snake) -> Text? {
  name = cast.name(taster)
  match (obstacle(evidence, eater, taster), obstacle(evidence, taster, eater)) {
    (some(:tastes_other_dishes), _) =>
      "tastes only {foods_tasted(evidence, eater)}, and {name} ate {evidence.dish(taster)}"
    (some(:ignored_olive), _) => "didn't taste {name}'s olive"
    (none, some(:ignored_olive)) => "had an olive that {name} didn't taste"
    // The taster does taste this eater's food, so its other tastes are no obstacle.
    (none, some(:tastes_other_dishes) | none) => none
  }
}

fn foods_tasted(evidence: Evidence, snake: Snake) -> Text {
  Food.all
    .filter(food => evidence.tastes(snake).sides_with(food) > 0)
    .map(food => food.name)
    .join(" and ")
}
