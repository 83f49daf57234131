import ./command { Command }

// The command is generated, so one that's added later has to be offered too.
test "the help, and the answer to a line that's no command, offer every command" (
  command: Command,
) {
  var help = Page.new()
  write_commands(edit help)
  cast = Cast.new(7, :plain)
  verb: Text = "{command}".cut('(').0
  for text in [help.lines.join(" "), mistake_text(cast, each(Mistake.blank, :not_a_command))] {
    expect text.words().any(word => word.trim_chars(ascii_set(",.")) == verb)
  }
}
