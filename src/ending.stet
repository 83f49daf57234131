// What happens once a snake has been named.
import ./cast { Cast, pick }
import ./evidence { Evidence, Olive, Snake, everyone }
import ./explanation { checkable_step, method, next_step, that_leaves }
import ./gamble { gamble_text }
import ./game { Ending }
import ./page { Page }
import ./reasoning { has_only_suspects }
import ./ring { could_be_stranger, has_only_possible, keeps_possible }
import ./search { impossible_among, possible_strangers }

const parting_words: [Str; 8] = [
  "YEARS years, come the spring. I only came in out of the rain, and then it seemed rude to mention it. Thank you for having me.",
  "Quite right. It has been YEARS years, and I have never had a warmer head. I'll see myself out.",
  "Ah. I did mean to say something, but after the first year it gets awkward, and it's been YEARS. You have all been very kind.",
  "I was on my way to Corinth, YEARS years ago, and somebody passed me a plate. It's been a lovely visit.",
  "YEARS years I've lived here, and I never once tasted what you were all so cross about. It sounded wonderful. Good morning.",
  "Yes, that's fair. I have been holding on with my tail for YEARS years, and I wouldn't have missed a day. Do keep the pillow.",
  "I hope I haven't been a trouble. It's only been YEARS years. Please thank whoever does the breakfasts.",
  "Well done. I have lived here YEARS years, and you're the first to ask. I shall miss the view, madam, and the company.",
]

const exits: [Str; 4] = [
  "It slides down Medusa's shoulder, nods to a statue, and leaves by the garden door.",
  "It unwinds itself from the tangle, folds its napkin, and leaves.",
  "It says goodbye to each of the eleven by name, and pours itself out of the window.",
  "It drops lightly to the floor, pushes in a chair, and leaves, still smiling.",
]

const afterthoughts: [Str; 4] = [
  "Medusa counts to eleven, twice. \"It could come on Sundays,\" she says.",
  "\"Thank you,\" says Medusa. After a while she adds, \"That was the one I liked.\"",
  "For a moment nobody complains about anything. Medusa leaves the twelfth dish on the step.",
  "\"Eleven,\" says Medusa, and feels the place where it was. \"It's a little drafty.\"",
]

// Where the player had to guess, the list is everyone else whom it might have been.
type Verdict = certain | lucky(List<Snake>) | unlucky(List<Snake>) | careless

pub fn write_ending(edit page: Page, cast: Cast, ending: Ending) {
  claim never panics except ["deep recursion"]
  claim terminates

  stranger = ending.ring.stranger()
  if ending.named == stranger {
    write_departure(edit page, cast, stranger)
  } else {
    write_blunder(edit page, cast, ending)
  }

  page.gap()
  write_solution(edit page, cast, ending)
  page.gap()
  write_ring(edit page, cast, ending)
  page.gap()
  if not ending.evidence.olives.is_empty() {
    page.paragraph(gamble_text(cast, ending.evidence, ending.difficulty.olive_count))
    page.gap()
  }

  page.paragraph(verdict_text(cast, ending.named, judge(ending)))
}

// This tries every ring, so that a player who out-reasons the explanation isn't called lucky.
fn judge(ending: Ending) -> Verdict {
  claim (result is :certain | :lucky(_)) == (ending.named == ending.ring.stranger())
  claim (result is :careless) == not could_be_stranger(ending.evidence, ending.named)
  claim (result is :certain) == every snake: Snake {
    could_be_stranger(ending.evidence, snake) == (snake == ending.named)
  }

  claim if result is :lucky(others) | :unlucky(others) {
    every snake: Snake {
      others.has(snake) == (snake != ending.named and could_be_stranger(ending.evidence, snake))
    }
  }

  possible = possible_strangers(ending.evidence)
  others = possible.filter(snake => snake != ending.named)
  if ending.named == ending.ring.stranger() {
    if others.is_empty() { :certain } else { :lucky(others) }
  } else if possible.has(ending.named) {
    :unlucky(others)
  } else {
    :careless
  }
}

fn verdict_text(cast: Cast, snake: Snake, verdict: Verdict) -> Text {
  named = cast.name(snake)
  match verdict {
    :certain => "You found {named}, and you had heard enough to be sure."
    :lucky(others) => "You found {named}, with some luck. On what you had heard, it might have been {cast.list(others, "or")}."
    :unlucky(others) => "On what you had heard it might have been {named}, but it might have been {cast.list(others, "or")}."
    :careless => "You had heard enough to clear {named}, who will be bringing this up for years."
  }
}

fn write_solution(edit page: Page, cast: Cast, ending: Ending) {
  page.line("HOW IT COULD BE KNOWN")
  page.gap()
  in_doubt = write_reasoning(edit page, cast, ending)
  page.gap()
  page.paragraph("{that_leaves(cast, in_doubt, ending.solution)}, who made up every complaint.")
}

// Returns those whom no step has cleared.
fn write_reasoning(edit page: Page, cast: Cast, ending: Ending) -> List<Snake> {
  claim every snake: Snake { result.has(snake) == (snake == ending.ring.stranger()) }

  page.paragraph("{method} From breakfast alone:")
  var known = ending.evidence.at_breakfast(), in_doubt = copy everyone[..]
  write_steps(edit page, cast, ending, known, edit in_doubt)
  kept = olives_in_common(ending.evidence.olives, ending.solution.olives)
  write_olives(edit page, cast, ending, ending.evidence.olives[..kept], edit known, edit in_doubt)
  possible = write_rest_of_heard(edit page, cast, ending, known, in_doubt)
  if possible.size == 1 { return possible }

  if kept < ending.evidence.olives.size {
    // The solution has to stand without the olives that it drops, or it could need too many.
    start = if kept == 0 {
      "breakfast"
    } else {
      "just after {cast.name(known.olives[kept - 1].eater)}'s olive"
    }

    page.gap()
    page.paragraph(
      "{that_leaves(cast, possible, ending.evidence)}, and nothing that you heard can tell them apart. For a sure way to the stranger, go back to {start}."
    )
  }

  write_olives(edit page, cast, ending, ending.solution.olives[kept..], edit known, edit in_doubt)
  in_doubt
}

// How many olives these two begin with alike.
fn olives_in_common(one: [Olive], other: [Olive]) -> Size {
  claim result <= min(one.size, other.size) and one[..result] == other[..result]

  for at, olive in one {
    if other.get(at) != olive { return at }
  }

  one.size
}

// Tells the player's remaining olives, and all that follows from them. Returns those who are left.
fn write_rest_of_heard(
  edit page: Page,
  cast: Cast,
  ending: Ending,
  take known: Evidence,
  take in_doubt: List<Snake>,
) -> List<Snake> {
  proved require ending.evidence.adds_to(known) and is_up_to_date(in_doubt, known, ending)

  // So there's a step for every snake that the last line says the player could have cleared.
  claim every snake: Snake {
    result.has(snake) == could_be_stranger(ending.evidence, snake)
  }

  rest = ending.evidence.olives[known.olives.size..]
  write_olives(edit page, cast, ending, rest, edit known, edit in_doubt)
  in_doubt
}

// Whether this ends with the player's last olive, or the solution's.
fn is_end_of_route(known: Evidence, ending: Ending) -> Bool {
  known == ending.evidence or known == ending.solution
}

// The stranger is still on the list, and no short step would clear anyone who is. At the end of a
// route, nothing else would either.
spec fn is_up_to_date(in_doubt: [Snake], known: Evidence, ending: Ending) -> Bool {
  keeps_possible(in_doubt, known)
    and has_only_suspects(in_doubt, known)
    and (has_only_possible(in_doubt, known) or not is_end_of_route(known, ending))
}

fn write_olives(
  edit page: Page,
  cast: Cast,
  ending: Ending,
  olives: [Olive],
  edit known: Evidence,
  edit in_doubt: List<Snake>,
) {
  proved require is_up_to_date(in_doubt, known, ending)

  claim known.reports == (old known).reports and known.olives == (old known).olives + olives
  claim is_up_to_date(in_doubt, known, ending)

  for olive in olives {
    left = possible_strangers(known)
    doubted = in_doubt.size
    if doubted > 1 {
      page.gap()
      page.paragraph(
        "{who_is_left_text(cast, known, left, in_doubt)} {olive_text(cast, ending, olive)}"
      )
    }

    known.olives.push(olive)
    write_steps(edit page, cast, ending, known, edit in_doubt)
    if doubted > 1 and in_doubt.size == doubted and impossible_among(left, known).is_empty() {
      page.item("* That clears nobody new.")
    }
  }
}

// A snake is in doubt until it has had its step, which may come some olives after it's ruled out.
fn who_is_left_text(cast: Cast, known: Evidence, left: [Snake], in_doubt: [Snake]) -> Text {
  proved require every snake: Snake { left.has(snake) == could_be_stranger(known, snake) }

  opening = that_leaves(cast, left, known)
  waiting = in_doubt.filter(snake => not left.has(snake))
  if waiting.is_empty() { return "{opening}." }
  verb = if waiting.size == 1 { "is" } else { "are" }
  "{opening}. {cast.list(waiting)} {verb} ruled out too, but that's hard to show yet."
}

fn olive_text(cast: Cast, ending: Ending, olive: Olive) -> Text {
  eater = cast.name(olive.eater)
  objectors = cast.list(olive.objectors)
  if ending.evidence.olives.has(olive) {
    "You gave {eater} an olive, and {objectors} objected."
  } else {
    "Had you given {eater} an olive, {objectors} would have objected."
  }
}

fn write_steps(
  edit page: Page,
  cast: Cast,
  ending: Ending,
  known: Evidence,
  edit in_doubt: List<Snake>,
) {
  proved require keeps_possible(in_doubt, known)

  claim is_up_to_date(in_doubt, known, ending)

  // Trying every ring waits for the last olive, since a later olive may give a step that can be
  // checked.
  if is_end_of_route(known, ending) {
    write_last_steps(edit page, cast, known, edit in_doubt)
  } else {
    write_checkable_steps(edit page, cast, known, edit in_doubt)
  }
}

fn write_checkable_steps(edit page: Page, cast: Cast, known: Evidence, edit in_doubt: List<Snake>) {
  proved require keeps_possible(in_doubt, known)

  claim keeps_possible(in_doubt, known) and has_only_suspects(in_doubt, known)

  while checkable_step(cast, known, edit in_doubt) is some(step) {
    decreases in_doubt.size

    page.item("* {step}")
  }
}

fn write_last_steps(edit page: Page, cast: Cast, known: Evidence, edit in_doubt: List<Snake>) {
  proved require keeps_possible(in_doubt, known)

  claim every snake: Snake { in_doubt.has(snake) == could_be_stranger(known, snake) }

  while next_step(cast, known, edit in_doubt, "Medusa has") is some(step) {
    decreases in_doubt.size

    page.item("* {step}")
  }
}

fn write_departure(edit page: Page, cast: Cast, stranger: Snake) {
  var rng = cast.rng_for(:farewell)
  page.paragraph("\"{cast.name(stranger)},\" you say, and you are right. The table goes quiet.")
  page.gap()
  words = pick(edit rng, parting_words).replace("YEARS", "{rng.between(3, 400)}")
  page.item("{cast.name(stranger)}: \"{words}\"")
  page.gap()
  page.paragraph("{pick(edit rng, exits)} {pick(edit rng, afterthoughts)}")
}

fn write_blunder(edit page: Page, cast: Cast, ending: Ending) {
  named = cast.name(ending.named)
  neighbors = [ending.ring.left(ending.named), ending.ring.right(ending.named)]
  page.paragraph(
    "\"{named},\" you say. Medusa gives {named} a small tug. \"Ow,\" say Medusa, {named}, {cast.list(neighbors)}."
  )
  page.gap()
  page.paragraph(
    "That one is attached. The stranger was {cast.name(ending.ring.stranger())}, who asks if there is any more, and stays for lunch."
  )
}

// Draws the ring as a loop, with each snake's dish beside its name.
fn write_ring(edit page: Page, cast: Cast, ending: Ending) {
  members = ending.ring.members()
  top = members[..6]
  bottom = members[6..].reversed()
  page.paragraph("Under the tangle, with what each one ate:")
  page.gap()
  page.line("    {top.map(snake => ending.evidence.dish(snake).name.pad_end(11)).join("")}")
  page.line("  .-{top.map(snake => link(cast, snake)).join("")}.")
  page.line("  |{" ".repeat(67)}|")
  page.line("  '------{bottom.map(snake => link(cast, snake)).join("")}------'")
  page.line("         {bottom.map(snake => ending.evidence.dish(snake).name.pad_end(11)).join("")}")
}

fn link(cast: Cast, snake: Snake) -> Text { cast.name(snake).pad_end(11, '-') }
