// Puts the steps of reasoning into sentences.
part chain_wording

import ./cast { Cast }
import ./chain { Link, clears }
import ./chain_search { find_chain }
import ./evidence { Evidence, Food, Olive, Snake, everyone }
import ./reasoning {
  Reason, dependents, has_only_suspects, keeps_suspects, obstacle, reason_applies, reason_to_clear,
  suspects,
}
import ./ring { Ring, could_be_stranger, has_only_possible, is_honest }
import ./search { impossible_among }

pub const method: Str = "To clear a snake, suppose that it's the stranger. Then the other eleven are all telling the truth, and none of them tastes its dish."

data Step { cleared: List<Snake>, reason: Reason }

// Begins every sentence that says who's left, in a hint or in the ending.
pub fn that_leaves(cast: Cast, possible: [Snake], evidence: Evidence) -> Text {
  proved require every snake: Snake { possible.has(snake) == could_be_stranger(evidence, snake) }

  "That leaves {if possible.size == 1 { "only " } else { "" }}{cast.list(possible)}"
}

// Whichever ring is the true one, its stranger stays uncleared. It may not have been on the list to
// begin with, if the player crossed it off.
spec fn spares_the_stranger(before: [Snake], after: [Snake], evidence: Evidence) -> Bool {
  every ring: Ring {
    if is_honest(ring, evidence) and before.has(ring.stranger()) { after.has(ring.stranger()) }
  }
}

// Clears one or more of the uncleared snakes, and says why. Returns none if any of them could be
// the stranger. Medusa is "I" in a hint, and is named in the ending, so `medusa_has` is "I have" or
// "Medusa has".
pub fn next_step(
  cast: Cast,
  evidence: Evidence,
  edit uncleared: List<Snake>,
  medusa_has: Str,
) -> Text? {
  claim spares_the_stranger(old uncleared, uncleared, evidence)
  claim every snake in uncleared { (old uncleared).has(snake) }
  claim (result is none) == has_only_possible(old uncleared, evidence)
  claim (result is none) == every snake in old uncleared { uncleared.has(snake) }
  claim if result is none {
    uncleared == old uncleared
  } else {
    uncleared.size < (old uncleared).size
  }

  if checkable_step(cast, evidence, edit uncleared) is some(step) { return step }
  cleared = try impossible_among(uncleared, evidence).first()
  uncleared.retain(snake => snake != cleared)
  name = cast.name(cleared)
  "{name} is attached: {medusa_has} tried every way of laying out the ring without {name}, and none fits."
}

// Takes the plainest step that the player can check, if there is one.
pub fn checkable_step(cast: Cast, evidence: Evidence, edit uncleared: List<Snake>) -> Text? {
  claim spares_the_stranger(old uncleared, uncleared, evidence)
  claim if result is none {
    uncleared == old uncleared and has_only_suspects(uncleared, evidence)
  } else {
    uncleared.size < (old uncleared).size
  }

  if plain_step(cast, evidence, edit uncleared) is some(step) { return step }
  impossible = impossible_among(uncleared, evidence)
  chain = try impossible.filter_map(snake => find_chain(evidence, snake)).min_by(each => each.size)
  cleared = impossible.filter(snake => clears(chain, evidence, snake))
  uncleared.retain(snake => not cleared.has(snake))
  "{attached(cast, cleared)}. {chain_argument(cast, evidence, cleared, chain)}"
}

fn attached(cast: Cast, cleared: [Snake]) -> Text {
  "{cast.list(cleared)} {if cleared.size == 1 { "is" } else { "are" }} attached"
}

// Takes a step that needs only a sentence or two, if there is one.
fn plain_step(cast: Cast, evidence: Evidence, edit uncleared: List<Snake>) -> Text? {
  claim spares_the_stranger(old uncleared, uncleared, evidence)
  claim if keeps_suspects(old uncleared, evidence) { keeps_suspects(uncleared, evidence) }
  claim every snake in uncleared { (old uncleared).has(snake) }
  claim (result is none) == has_only_suspects(old uncleared, evidence)
  claim if result is none {
    uncleared == old uncleared
  } else {
    uncleared.size < (old uncleared).size
  }

  Step { cleared, reason } = try easiest_step(evidence, uncleared)
  uncleared.retain(snake => not cleared.has(snake))
  subject = attached(cast, cleared)
  match reason {
    :by_olive(olive) => "{subject}: {olive_argument(cast, olive)}"
    :caught_lying(liar, food) => "{subject}: {lie_argument(cast, evidence, liar, food)}"
    :needed_by(taster, food) => "{subject}, or {need_argument(cast, evidence, taster, food)}"
    :would_crowd(host) => "{subject}, or {crowd_argument(cast, evidence, host, cleared[0])}"
  }
}

fn easiest_step(evidence: Evidence, uncleared: [Snake]) -> Step? {
  claim (result is none) == has_only_suspects(uncleared, evidence)

  // The reason that's given is true of every snake that it's given for.
  claim if result is some(step) {
    not step.cleared.is_empty() and every snake in step.cleared {
      uncleared.has(snake)
        and not suspects(evidence).has(snake)
        and reason_applies(evidence, snake, step.reason)
    }
  }

  reasons =
    uncleared.filter_map(snake => reason_to_clear(evidence, snake).map(reason => (snake, reason)))
  prove every pair in reasons {
    uncleared.has(pair.0) and reason_to_clear(evidence, pair.0) == pair.1
  }

  prove reasons.is_empty() == has_only_suspects(uncleared, evidence)
  (first, reason) = try reasons.min_by(((_, each)) => complexity(evidence, each))
  prove reasons.has((first, reason))

  // Who would be crowded depends on who's left out, so that argument covers one snake at a time.
  cleared: List<Snake> = if reason is :would_crowd(_) {
    [first]
  } else {
    reasons.filter(((_, each)) => each == reason).map(((snake, _)) => snake)
  }

  prove every snake in cleared { reasons.has((snake, reason)) }
  Step { cleared, reason }
}

// Ranks the reasons, so that the easiest steps are told first.
fn complexity(evidence: Evidence, reason: Reason) -> Int {
  match reason {
    :by_olive(_) => 0
    :caught_lying(_, _) => 1
    :needed_by(_, food) => 1 + evidence.eaters(food).size
    :would_crowd(_) => 2 + everyone.size
  }
}

fn olive_argument(cast: Cast, olive: Olive) -> Text {
  eater = cast.name(olive.eater)
  match olive.objectors.size {
    0 => "only the stranger's olive goes untasted, and {eater}'s did."
    2 => "{eater}'s olive was tasted, so {eater} has two neighbors, and two objections leave no room for a bluff."
    else => "{eater} can't have three neighbors, so {cast.list(olive.objectors, "or")} was bluffing about that olive."
  }
}

fn lie_argument(cast: Cast, evidence: Evidence, liar: Snake, food: Food) -> Text {
  "{cast.name(liar)} can't be {tasting(evidence, liar, food)}, so it's the one making things up."
    + exclusions(cast, evidence, [liar], evidence.eaters(food), "ate {food}")
}

fn need_argument(cast: Cast, evidence: Evidence, taster: Snake, food: Food) -> Text {
  "{cast.name(taster)} couldn't be {tasting(evidence, taster, food)}."
    + exclusions(cast, evidence, [taster], evidence.eaters(food), "ate {food} too")
}

fn tasting(evidence: Evidence, taster: Snake, food: Food) -> Text {
  sides = if evidence.tastes(taster).sides_with(food) == 2 { " on both sides" } else { "" }
  source = if evidence.dish(taster) == food { " from a neighbor" } else { "" }
  "tasting {food}{source}{sides}"
}

fn crowd_argument(cast: Cast, evidence: Evidence, host: Snake, suspect: Snake) -> Text {
  guests = dependents(evidence, host, suspect)
  food = evidence.dish(host)
  text = if guests.size > 2 {
    "{cast.list(guests)} would all be tasting {food} from {cast.name(host)}, who has only two sides."
  } else {
    unmet = Food.all.first_where(
      each => evidence.tastes(host).sides_with(each)
        > guests.count(guest => evidence.dish(guest) == each)
    ) else panic("the guests don't account for the host's tastes")
    "{cast.list(guests)} would both be tasting {food} from {cast.name(host)}, who'd have no side left for its own taste of {unmet}."
  }

  others = evidence.eaters(food).filter(eater => eater != host and eater != suspect)
  text + exclusions(cast, evidence, guests, others, "ate {food} too")
}

// Says why some of these eaters are no use to the tasters, as in "Beryl {ate}, but ...". It's one
// sentence, so that nobody's dish or tastes need be told twice.
fn exclusions(cast: Cast, evidence: Evidence, tasters: [Snake], eaters: [Snake], ate: Str) -> Text {
  var eaters_by_excuse = Map<Text, List<Snake>>(), excused = List<Snake>()
  for eater in eaters {
    for why in excuses(cast, evidence, tasters, eater) {
      eaters_by_excuse.get_or_insert(why, []).push(eater)
      excused.push_unique(eater)
    }
  }

  if excused.is_empty() { return "" }
  are_alike = eaters_by_excuse.all((_, group) => group == excused)
  clauses = eaters_by_excuse.map((why, group) => {
    agreeing = if group.size == 1 { why } else { why.replace("tastes only", "taste only") }
    if are_alike { agreeing } else { "{cast.list(group)} {agreeing}" }
  })

  // What an eater tastes is only an excuse beside what the taster ate.
  untasted = tasters.filter(
    taster => not excused.has(taster)
      and excused.any(eater => obstacle(evidence, eater, taster) == :tastes_other_dishes)
  )
  dishes = dishes_eaten(cast, evidence, untasted)
  joint = if clauses.size == 1 and untasted.size == 1 { "and" } else { "while" }
  contrast = if untasted.is_empty() { "" } else { ", {joint} {dishes}" }
  " {cast.list(excused)} {ate}, but {clauses.join(", and ")}{contrast}."
}

// The tasters do taste this eater's food, so their other tastes are no obstacle.
fn excuses(cast: Cast, evidence: Evidence, tasters: [Snake], eater: Snake) -> List<Text> {
  var ignored = List<Snake>(), ignorers = List<Snake>(), tastes_other_dishes = false
  for taster in tasters {
    if taster == eater { continue }
    match obstacle(evidence, eater, taster) {
      some(:tastes_other_dishes) => tastes_other_dishes = true
      some(:ignored_olive) => ignored.push(taster)
      none => if obstacle(evidence, taster, eater) == :ignored_olive { ignorers.push(taster) }
    }
  }

  var whys = List<Text>()
  if not ignored.is_empty() { whys.push("didn't taste {cast.list(ignored, "or")}'s olive") }
  if not ignorers.is_empty() {
    whys.push("had an olive that {cast.list(ignorers)} didn't taste")
  }

  if tastes_other_dishes { whys.push("tastes only {foods_tasted(evidence, eater)}") }
  whys
}

// As in "Ivor ate fish and Lois ate eggs".
fn dishes_eaten(cast: Cast, evidence: Evidence, snakes: [Snake]) -> Text {
  var dishes = snakes
    .group_by(snake => evidence.dish(snake))
    .map((food, eaters) => "{cast.list(eaters)} ate {food}")
  last = dishes.pop() else return ""
  if dishes.is_empty() { last } else { "{dishes.join(", ")} and {last}" }
}

fn foods_tasted(evidence: Evidence, snake: Snake) -> Text {
  Food.all
    .filter(food => evidence.tastes(snake).sides_with(food) > 0)
    .map(food => food.name)
    .join(" and ")
}
