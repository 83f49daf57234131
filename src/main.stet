// One Snake Too Many. This is the only module that reads or prints.
import cli
import io
import terminal
import ./cast { Cast }
import ./command
import ./crosses { Crosses }
import ./ending { write_ending }
import ./evidence { Snake }
import ./game { Game }
import ./hints { Hints }
import ./page { Page }
import ./quarrel { write_olive }
import ./ring { Ring, is_honest, keeps_possible }
import ./scenes

// A seed that's chosen for the player is short enough to tell a friend.
const fresh_seed_limit = 100_000

// Medusa has eleven snakes, and twelve want breakfast. Find the one that isn't attached.
data Options {
  seed: Int?,   // play the morning that has this number
  hard: Bool,   // play with two olives, and only one safe way to spend the first
  color: Bool,  // use the crayons even if the output isn't a terminal
}

Options is cli.Cli { seed as "--seed N" }

fn print(page: Page, cast: Cast) {
  for line in page.lines { Console.print(cast.paint_names(line)) }
}

fn offer_olive(edit page: Page, cast: Cast, edit game: Game, eater: Snake) {
  claim every ring: Ring {
    if is_honest(ring, game.evidence) { is_honest(ring, (old game).evidence) }
  }

  earlier = game.evidence.olives.size
  olive = game.give_olive(eater) catch refusal {
    return page.paragraph(scenes.refusal_text(cast, refusal, eater))
  }

  write_olive(edit page, cast, olive, earlier)
}

fn opening(game: Game, cast: Cast, seed: Int) -> Page {
  var page = Page.new()
  scenes.write_opening(edit page, cast, game.evidence, game.difficulty, seed)
  page
}

// Two games with the same difficulty and breakfast open alike, whoever their strangers are.
pub proof fn opening_keeps_the_secret(one: Game, other: Game, cast: Cast, seed: Int) {
  require one.difficulty == other.difficulty and one.evidence == other.evidence

  claim identical(opening(one, cast, seed), opening(other, cast, seed))
}

// It has no clock and no source of chance, so the same commands give the same morning.
fn play(take game: Game, cast: Cast, seed: Int) uses Console, Stdin, files.read {
  // A test shows that the quarrel has enough phrases to draw.
  claim never panics except ["deep recursion", quarrel.draw]

  // An olive or the one guess is only spent on a line that was understood to ask for it.
  claim before Game.give_olive(_, eater) {
    last command.parse returned :olive(asked) and asked == eater
  }

  claim before Game.name(_, named) { last command.parse returned :name(asked) and asked == named }

  // Nor does the player leave, except by quitting or at the end of the input.
  claim before scenes.write_leaving(_, _, _) {
    last command.parse returned :quit or last io.Reader.read_line returned none
  }

  var hints = Hints.new(), crosses = Crosses.new()
  var input = io.stdin(), page = opening(game, cast, seed)
  loop {
    invariant keeps_possible(hints.uncleared, game.evidence)

    page.gap()
    page.line(scenes.prompt(game.olives_left()))
    print(page, cast)

    line = input.read_line() else break
    page = Page.new()
    page.gap()
    wish = command.parse(line.utf8_lossy(), cast) catch mistake {
      page.paragraph(scenes.mistake_text(cast, mistake))
      continue
    }

    match wish {
      :olive(eater) => offer_olive(edit page, cast, edit game, eater)
      :name(snake) => {
        write_ending(edit page, cast, game.name(snake))
        return print(page, cast)
      }
      :cross(snakes) => {
        crosses.add(snakes)
        page.paragraph(scenes.crosses_text(cast, crosses))
      }
      :uncross(snakes) => {
        crosses.rub_out(snakes)
        page.paragraph(scenes.crosses_text(cast, crosses))
      }
      :notes => scenes.write_notes(edit page, cast, game.evidence, crosses)
      :look => scenes.write_breakfast(edit page, cast, game.evidence)
      :hint => hints.write_next(edit page, cast, game.evidence, game.difficulty, crosses)
      :help => scenes.write_help(edit page, game.difficulty)
      :quit => break
    }
  }

  page = Page.new()
  scenes.write_leaving(edit page, game.difficulty, seed)
  print(page, cast)
}

fn main() -> u8 {
  options = cli.read<Options>("snakes") catch e { return cli.report(e) }
  seed = options.seed else Random.below(fresh_seed_limit)
  cast = Cast.new(seed, if options.color { :ansi256 } else { terminal.palette(:output) })
  game = Game.deal(seed, if options.hard { :hard } else { :ordinary })
  play(game, cast, seed) catch e { return io.report(2, "snakes: {e}") }
  0
}
