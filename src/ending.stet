// What's printed once a snake has been named. Each part has a module of its own.
import ./cast { Cast }
import ./farewell { write_farewell }
import ./gamble { gamble_text }
import ./game { Ending }
import ./page { Page }
import ./ring_drawing { write_ring }
import ./verdict { verdict_text }
import ./walkthrough { write_walkthrough }

pub fn write_ending(edit page: Page, cast: Cast, ending: Ending) {
  claim never panics except ["deep recursion"]
  claim terminates

  write_farewell(edit page, cast, ending)
  page.gap()
  write_walkthrough(edit page, cast, ending)
  page.gap()
  write_ring(edit page, cast, ending)
  page.gap()
  if not ending.evidence.olives.is_empty() {
    page.paragraph(gamble_text(cast, ending.evidence, ending.difficulty.olive_count))
    page.gap()
  }

  page.paragraph(verdict_text(cast, ending))
}
