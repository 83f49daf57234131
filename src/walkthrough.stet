// The part of the ending that's headed "HOW IT COULD BE KNOWN". The functions that write come in
// the order in which the player first meets their words.
import ./cast { Cast }
import ./evidence { Evidence, Olive, Snake, everyone }
import ./explanation { checkable_step, method, next_step, that_leaves }
import ./game { Ending }
import ./page { Page }
import ./reasoning { has_only_suspects }
import ./ring { could_be_stranger, has_only_possible, is_honest, keeps_possible }
import ./search { impossible_among, possible_strangers }

// How far the walkthrough has got.
data Point {
  known: Evidence,         // Breakfast, and the olives that have been told on the way here.
  uncleared: List<Snake>,  // Those who have had no step on the way here.
}

// There are two routes from breakfast: the player's olives, and the solution's. They begin with the
// same olives, perhaps none, and part at the fork.
pub fn write_walkthrough(edit page: Page, cast: Cast, ending: Ending) {
  page.line("HOW IT COULD BE KNOWN")
  page.gap()
  page.paragraph("{method} From breakfast alone:")
  var breakfast = Point { known: ending.evidence.at_breakfast(), uncleared: everyone[..] }
  write_steps(edit page, cast, ending, edit breakfast)

  kept = olives_in_common(ending.evidence.olives, ending.solution.olives)
  shared = ending.evidence.before_olive(kept)
  fork = write_olives(edit page, cast, ending, breakfast, shared)
  heard = write_olives(edit page, cast, ending, fork, ending.evidence)
  if heard.uncleared.size == 1 { return write_conclusion(edit page, cast, ending, heard) }

  // This starts again from the fork, so the steps under the player's later olives no longer count.
  // The solution has to stand without those olives, or it could need too many.
  if shared != ending.evidence { write_going_back(edit page, cast, ending, heard, shared) }
  solved = write_olives(edit page, cast, ending, fork, ending.solution)
  write_conclusion(edit page, cast, ending, solved)
}

// Gives the steps that follow from what's known, for those who haven't had one.
fn write_steps(edit page: Page, cast: Cast, ending: Ending, edit point: Point) {
  proved require keeps_possible(point.uncleared, point.known)

  claim point.known == (old point).known and is_up_to_date(point, ending)

  // Trying every ring waits for the last olive, since a later olive may give a step that can be
  // checked.
  if is_end_of_route(point.known, ending) {
    while next_step(cast, point.known, edit point.uncleared, "Medusa has") is some(step) {
      decreases point.uncleared.size

      page.item("* {step}")
    }
  } else {
    while checkable_step(cast, point.known, edit point.uncleared) is some(step) {
      decreases point.uncleared.size

      page.item("* {step}")
    }
  }
}

// Carries on from `start` through the rest of the olives in `route`, and returns where that gets
// to. `start` is left as it was, so the walkthrough can go back to it.
fn write_olives(
  edit page: Page,
  cast: Cast,
  ending: Ending,
  start: Point,
  route: Evidence,
) -> Point {
  proved require is_up_to_date(start, ending) and route.adds_to(start.known)
  proved require is_honest(ending.ring, route)

  claim is_up_to_date(result, ending) and route.adds_to(result.known)
  claim result.known == route or result.uncleared == [ending.ring.stranger()]

  // So there's a step for every snake that the last line says the player could have cleared.
  claim if is_end_of_route(route, ending) {
    every snake: Snake {
      result.uncleared.has(snake) == could_be_stranger(route, snake)
    }
  }

  var point = copy start
  for olive in route.olives[start.known.olives.size..] {
    // Once all eleven have had their steps, another olive has nothing to show.
    if point.uncleared.size == 1 { break }
    write_olive(edit page, cast, ending, edit point, olive)
  }

  point
}

// Says who's left, who objected to this olive, and what follows.
fn write_olive(edit page: Page, cast: Cast, ending: Ending, edit point: Point, olive: Olive) {
  proved require is_up_to_date(point, ending)

  claim point.known.is_after((old point).known, olive) and is_up_to_date(point, ending)

  possible = possible_strangers(point.known)
  page.gap()
  page.paragraph("{who_is_left_text(cast, point, possible)} {olive_text(cast, ending, olive)}")

  uncleared_count = point.uncleared.size
  point.known.olives.push(olive)
  write_steps(edit page, cast, ending, edit point)
  has_no_step = point.uncleared.size == uncleared_count
  if has_no_step and impossible_among(possible, point.known).is_empty() {
    page.item("* That clears nobody new.")
  }
}

// A snake's step may come some olives after the one that rules it out.
fn who_is_left_text(cast: Cast, point: Point, possible: [Snake]) -> Text {
  proved require every snake: Snake { possible.has(snake) == could_be_stranger(point.known, snake) }

  opening = that_leaves(cast, possible, point.known)
  waiting = point.uncleared.filter(snake => not possible.has(snake))
  if waiting.is_empty() { return "{opening}." }
  verb = if waiting.size == 1 { "is" } else { "are" }
  "{opening}. {cast.list(waiting)} {verb} ruled out too, but that's hard to show yet."
}

fn olive_text(cast: Cast, ending: Ending, olive: Olive) -> Text {
  eater = cast.name(olive.eater)
  objectors = cast.list(olive.objectors)
  if ending.evidence.olives.has(olive) {
    "You gave {eater} an olive, and {objectors} objected."
  } else {
    "Had you given {eater} an olive, {objectors} would have objected."
  }
}

// Says whom all the player's olives left, and where the routes part.
fn write_going_back(edit page: Page, cast: Cast, ending: Ending, heard: Point, shared: Evidence) {
  proved require every snake: Snake {
    heard.uncleared.has(snake) == could_be_stranger(ending.evidence, snake)
  }

  fork = if shared.olives.last() is some(olive) {
    "just after {cast.name(olive.eater)}'s olive"
  } else {
    "breakfast"
  }

  page.gap()
  page.paragraph(
    "{that_leaves(cast, heard.uncleared, ending.evidence)}, and nothing that you heard can tell them apart. For a sure way to the stranger, go back to {fork}."
  )
}

fn write_conclusion(edit page: Page, cast: Cast, ending: Ending, end: Point) {
  // Every snake but the stranger has had its step.
  proved require every snake: Snake {
    end.uncleared.has(snake) == (snake == ending.ring.stranger())
  }

  page.gap()
  page.paragraph(
    "{that_leaves(cast, end.uncleared, ending.solution)}, who made up every complaint."
  )
}

// How many olives these two begin with alike.
fn olives_in_common(one: [Olive], other: [Olive]) -> Size {
  claim result <= min(one.size, other.size) and one[..result] == other[..result]

  for at, olive in one {
    if other.get(at) != olive { return at }
  }

  one.size
}

// Whether this ends with the player's last olive, or the solution's.
fn is_end_of_route(known: Evidence, ending: Ending) -> Bool {
  known == ending.evidence or known == ending.solution
}

// The stranger is still uncleared, and no short step would clear anyone who is. At the end of a
// route, nothing else would either.
spec fn is_up_to_date(point: Point, ending: Ending) -> Bool {
  keeps_possible(point.uncleared, point.known)
    and has_only_suspects(point.uncleared, point.known)
    and (has_only_possible(point.uncleared, point.known)
      or not is_end_of_route(point.known, ending))
}
