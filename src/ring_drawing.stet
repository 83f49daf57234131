// Draws the ring as a loop, with each snake's dish beside its name.
import ./cast { Cast }
import ./evidence { Snake }
import ./game { Ending }
import ./page { Page }

pub fn write_ring(edit page: Page, cast: Cast, ending: Ending) {
  members = ending.ring.members()
  top = members[..6]
  bottom = members[6..].reversed()
  page.paragraph("Under the tangle, with what each one ate:")
  page.gap()
  page.line("    {top.map(snake => ending.evidence.dish(snake).name.pad_end(11)).join("")}")
  page.line("  .-{top.map(snake => link(cast, snake)).join("")}.")
  page.line("  |{" ".repeat(67)}|")
  page.line("  '------{bottom.map(snake => link(cast, snake)).join("")}------'")
  page.line("         {bottom.map(snake => ending.evidence.dish(snake).name.pad_end(11)).join("")}")
}

fn link(cast: Cast, snake: Snake) -> Text { cast.name(snake).pad_end(11, '-') }
