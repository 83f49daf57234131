// Draws the twelve heads as crayon scribbles, with their roots lost in the tangle.
import random { Rng }
import ./cast { Cast, pick }
import ./evidence { Snake, everyone, snake_count }
import ./page { Page }

const heads_per_row = 6
const head_width = 13
const face_rows = 5
const neck_rows = 3
const tangle_rows = 2

// In the parts of a head, # is colored in, = is a shaky line, and % is an eye. The face is
// left white, since hatching would hide the smile.
const crowns: [Str; 4] = ["  .====.", "  ,====,", "   .===.", "  _.==._"]
const brows: [Str; 4] = [` /######\`, " (######)", ` /######)`, ` (######\`]
const eye_rows: [Str; 4] = ["(  %  %  )", `{  % %   )`, `(   %  % }`, "( %   %  )"]
const cheeks: [Str; 4] = ["( SMILE )", `{ SMILE )`, "( SMILE }", "(.SMILE.)"]
const chins: [Str; 3] = [" `=.##.='", " '=,##,='", ` "=.##.=^`]

const eyes: [Str; 7] = ["o", "O", "o", "O", "@", "^", "0"]
const smiles: [Str; 4] = [`\____/`, `\_vv_/`, "`.__.'", `\___,/`]
const tongues: [Str; 4] = ["", "", "-<", "~<"]
const hatchings: [Str; 4] = ["////'", `\\\\'`, "::::.", ";;;;,"]
const squiggles: [Str; 10] = ["~", "s", "S", "(", ")", "&", "~", "8", "e", "%"]

fn scribble(edit rng: Rng, part: Str, hatching: Str) -> Text {
  var row = ""
  for mark in part.bytes {
    match mark {
      '#' => row.push_char(Char(hatching[rng.below(hatching.size)]))
      '=' => row.add(pick(edit rng, ["-", "~"]))
      '%' => row.add(pick(edit rng, eyes))
      else => row.push_char(Char(mark))
    }
  }

  row
}

// Returns the rows of one head and its neck, none of them wider than `head_width`.
fn draw_head(cast: Cast, snake: Snake) -> List<Text> {
  claim result.size == face_rows + neck_rows

  var rng = cast.rng_for(:head, snake)
  hatching = pick(edit rng, hatchings)
  mouth = pick(edit rng, cheeks).replace("SMILE", pick(edit rng, smiles)) + pick(edit rng, tongues)
  var parts: List<Text> = [
    pick(edit rng, crowns),
    pick(edit rng, brows),
    pick(edit rng, eye_rows),
    mouth,
    pick(edit rng, chins),
  ]

  var sway = 3, is_swaying_right = rng.chance(0.5)
  for _ in 0..neck_rows {
    parts.push(" ".repeat(sway) + if is_swaying_right { "(##(" } else { ")##)" })
    sway += if is_swaying_right { 1 } else { -1 }
    if rng.chance(0.7) { is_swaying_right = not is_swaying_right }
  }

  var rows = List<Text>()
  for part in parts { rows.push(scribble(edit rng, part, hatching)) }
  rows
}

fn write_row_of_heads(edit page: Page, cast: Cast, snakes: [Snake]) {
  labels = snakes.map(
    snake => (" ".repeat((10 - cast.name(snake).size) / 2) + cast.name(snake)).pad_end(head_width)
  )
  page.line(" " + labels.join(""))

  heads = snakes.map(snake => draw_head(cast, snake))
  for row in 0..heads[0].size {
    var line = " "
    for at, snake in snakes {
      line.add(cast.paint(snake, heads[at][row].pad_end(head_width)))
    }

    page.line(line)
  }
}

// The tangle's colors are random, so that they don't show who lies beside whom.
fn tangle_line(edit rng: Rng, cast: Cast) -> Text {
  var line = " "
  for _ in 0..heads_per_row * head_width / 3 - 1 {
    line.add(cast.paint(rng.below(snake_count), rng.sample(squiggles, 3).join("")))
  }

  line
}

pub fn write_heads(edit page: Page, cast: Cast) {
  var rng = cast.rng_for(:tangle)
  for snakes in everyone.chunks(heads_per_row) {
    write_row_of_heads(edit page, cast, snakes)
    for _ in 0..tangle_rows { page.line(tangle_line(edit rng, cast)) }
    page.gap()
  }
}

test "every head smiles, and keeps to its column" (seed: Int, snake: Snake) {
  rows = draw_head(Cast.new(seed, :plain), snake)
  expect smiles.any(smile => rows[3].contains(smile))
  expect rows.all(row => row.size < head_width)
}
