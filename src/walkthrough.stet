// The part of the ending that's headed "HOW IT COULD BE KNOWN".
import ./cast { Cast }
import ./evidence { Evidence, Olive, Snake, everyone }
import ./explanation { checkable_step, method, next_step, that_leaves }
import ./game { Ending }
import ./page { Page }
import ./reasoning { has_only_suspects }
import ./ring { could_be_stranger, has_only_possible, keeps_possible }
import ./search { impossible_among, possible_strangers }

pub fn write_walkthrough(edit page: Page, cast: Cast, ending: Ending) {
  page.line("HOW IT COULD BE KNOWN")
  page.gap()
  in_doubt = write_reasoning(edit page, cast, ending)
  page.gap()
  page.paragraph("{that_leaves(cast, in_doubt, ending.solution)}, who made up every complaint.")
}

// Returns those whom no step has cleared.
fn write_reasoning(edit page: Page, cast: Cast, ending: Ending) -> List<Snake> {
  claim every snake: Snake { result.has(snake) == (snake == ending.ring.stranger()) }

  page.paragraph("{method} From breakfast alone:")
  var known = ending.evidence.at_breakfast(), in_doubt = copy everyone[..]
  write_steps(edit page, cast, ending, known, edit in_doubt)
  kept = olives_in_common(ending.evidence.olives, ending.solution.olives)
  write_olives(edit page, cast, ending, ending.evidence.olives[..kept], edit known, edit in_doubt)
  possible = write_rest_of_heard(edit page, cast, ending, known, in_doubt)
  if possible.size == 1 { return possible }

  if kept < ending.evidence.olives.size {
    // The solution has to stand without the olives that it drops, or it could need too many.
    start = if kept == 0 {
      "breakfast"
    } else {
      "just after {cast.name(known.olives[kept - 1].eater)}'s olive"
    }

    page.gap()
    page.paragraph(
      "{that_leaves(cast, possible, ending.evidence)}, and nothing that you heard can tell them apart. For a sure way to the stranger, go back to {start}."
    )
  }

  write_olives(edit page, cast, ending, ending.solution.olives[kept..], edit known, edit in_doubt)
  in_doubt
}

// How many olives these two begin with alike.
fn olives_in_common(one: [Olive], other: [Olive]) -> Size {
  claim result <= min(one.size, other.size) and one[..result] == other[..result]

  for at, olive in one {
    if other.get(at) != olive { return at }
  }

  one.size
}

// Tells the player's remaining olives, and all that follows from them. Returns those who are left.
fn write_rest_of_heard(
  edit page: Page,
  cast: Cast,
  ending: Ending,
  take known: Evidence,
  take in_doubt: List<Snake>,
) -> List<Snake> {
  proved require ending.evidence.adds_to(known) and is_up_to_date(in_doubt, known, ending)

  // So there's a step for every snake that the last line says the player could have cleared.
  claim every snake: Snake {
    result.has(snake) == could_be_stranger(ending.evidence, snake)
  }

  rest = ending.evidence.olives[known.olives.size..]
  write_olives(edit page, cast, ending, rest, edit known, edit in_doubt)
  in_doubt
}

// Whether this ends with the player's last olive, or the solution's.
fn is_end_of_route(known: Evidence, ending: Ending) -> Bool {
  known == ending.evidence or known == ending.solution
}

// The stranger is still on the list, and no short step would clear anyone who is. At the end of a
// route, nothing else would either.
spec fn is_up_to_date(in_doubt: [Snake], known: Evidence, ending: Ending) -> Bool {
  keeps_possible(in_doubt, known)
    and has_only_suspects(in_doubt, known)
    and (has_only_possible(in_doubt, known) or not is_end_of_route(known, ending))
}

fn write_olives(
  edit page: Page,
  cast: Cast,
  ending: Ending,
  olives: [Olive],
  edit known: Evidence,
  edit in_doubt: List<Snake>,
) {
  proved require is_up_to_date(in_doubt, known, ending)

  claim known.reports == (old known).reports and known.olives == (old known).olives + olives
  claim is_up_to_date(in_doubt, known, ending)

  for olive in olives {
    left = possible_strangers(known)
    doubted = in_doubt.size
    if doubted > 1 {
      page.gap()
      page.paragraph(
        "{who_is_left_text(cast, known, left, in_doubt)} {olive_text(cast, ending, olive)}"
      )
    }

    known.olives.push(olive)
    write_steps(edit page, cast, ending, known, edit in_doubt)
    if doubted > 1 and in_doubt.size == doubted and impossible_among(left, known).is_empty() {
      page.item("* That clears nobody new.")
    }
  }
}

// A snake is in doubt until it has had its step, which may come some olives after it's ruled out.
fn who_is_left_text(cast: Cast, known: Evidence, left: [Snake], in_doubt: [Snake]) -> Text {
  proved require every snake: Snake { left.has(snake) == could_be_stranger(known, snake) }

  opening = that_leaves(cast, left, known)
  waiting = in_doubt.filter(snake => not left.has(snake))
  if waiting.is_empty() { return "{opening}." }
  verb = if waiting.size == 1 { "is" } else { "are" }
  "{opening}. {cast.list(waiting)} {verb} ruled out too, but that's hard to show yet."
}

fn olive_text(cast: Cast, ending: Ending, olive: Olive) -> Text {
  eater = cast.name(olive.eater)
  objectors = cast.list(olive.objectors)
  if ending.evidence.olives.has(olive) {
    "You gave {eater} an olive, and {objectors} objected."
  } else {
    "Had you given {eater} an olive, {objectors} would have objected."
  }
}

fn write_steps(
  edit page: Page,
  cast: Cast,
  ending: Ending,
  known: Evidence,
  edit in_doubt: List<Snake>,
) {
  proved require keeps_possible(in_doubt, known)

  claim is_up_to_date(in_doubt, known, ending)

  // Trying every ring waits for the last olive, since a later olive may give a step that can be
  // checked.
  if is_end_of_route(known, ending) {
    write_last_steps(edit page, cast, known, edit in_doubt)
  } else {
    write_checkable_steps(edit page, cast, known, edit in_doubt)
  }
}

fn write_checkable_steps(edit page: Page, cast: Cast, known: Evidence, edit in_doubt: List<Snake>) {
  proved require keeps_possible(in_doubt, known)

  claim keeps_possible(in_doubt, known) and has_only_suspects(in_doubt, known)

  while checkable_step(cast, known, edit in_doubt) is some(step) {
    decreases in_doubt.size

    page.item("* {step}")
  }
}

fn write_last_steps(edit page: Page, cast: Cast, known: Evidence, edit in_doubt: List<Snake>) {
  proved require keeps_possible(in_doubt, known)

  claim every snake: Snake { in_doubt.has(snake) == could_be_stranger(known, snake) }

  while next_step(cast, known, edit in_doubt, "Medusa has") is some(step) {
    decreases in_doubt.size

    page.item("* {step}")
  }
}
