import server/scenarios
import ./command { Command }
import ./player { play }

// The command is generated, so one that's added later has to be offered too.
test "the help, and the answer to a line that's no command, offer every command" (
  command: Command,
) {
  var help = Page.new()
  write_commands(edit help)
  cast = Cast.new(7, :plain)
  verb: Text = "{command}".cut('(').0
  for text in [help.lines.join(" "), mistake_text(cast, each(Mistake.blank, :not_a_command))] {
    expect text.words().any(word => word.trim_chars(ascii_set(",.")) == verb)
  }
}

test "the opening and the help have a line for crossing off" with scenarios {
  lines = play("--seed 7", ["help"]).output.lines()
  expect lines.count(line => line.starts_with("  cross ") and line.contains("uncross")) == 2
}

test "only a hard morning's opening and help say that one first olive is safe" with scenarios {
  (options, times) = each(("--hard --seed 7", 2), ("--seed 7", 0))
  expect play(options, ["help"]).output.count("only one first olive is safe") == times
}
