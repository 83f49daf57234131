// One Snake Too Many. This is the only module that reads or prints.
import cli
import terminal
import ./cast { Cast }
import ./game { Game }
import ./heads { write_heads }
import ./page { Page }
import ./quarrel { write_quarrel }

// A seed that's chosen for the player is short enough to tell a friend.
const fresh_seed_limit = 100_000

// Medusa has eleven snakes, and twelve want breakfast. Find the one that isn't attached.
data Options {
  seed: Int?,   // play the morning that has this number
  color: Bool,  // use the crayons even if the output isn't a terminal
}

Options is cli.Cli { seed as "--seed N" }

fn print(page: Page, cast: Cast) {
  for line in page.lines { Console.print(cast.paint_names(line)) }
}

fn main() -> u8 {
  options = cli.read<Options>("snakes") catch e { return cli.report(e) }
  seed = options.seed else Random.below(fresh_seed_limit)
  cast = Cast.new(seed, if options.color { :ansi256 } else { terminal.palette(:output) })
  var page = Page.new()
  write_heads(edit page, cast)
  write_quarrel(edit page, cast, Game.deal(seed).evidence)
  print(page, cast)
  0
}
