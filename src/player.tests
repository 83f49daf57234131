// Plays a whole game with the real main, on a simulated machine, for the tests of several modules.
//
// Many of them play seed 7. On its ordinary morning Hilda is the stranger, and Audrey lies between
// Felix and Ivor.
import server/scenarios { run_command }
import ./main

pub data Transcript {
  output: Text,         // All that was printed.
  printed: List<Text>,  // The answer to each line as it was printed, without the prompts.
  answers: List<Text>,  // The same, with each answer as one line.
  replies: Text,        // All that came after the first prompt, with the prompts, as one line.
}

// Types these lines, and then ends the input. Every game has to end cleanly and fit a terminal.
pub fn play(options: Str, lines: [Str]) -> Transcript {
  var output = ""
  with_tool(() => {
    outcome = run_command(options, input: lines.map(line => "{line}\n").join(""))
    expect outcome.exit_code == 0 and outcome.stderr == ""
    output = outcome.stdout
  })

  expect output.ends_with("\n") and output.lines().all(line => line.size < 80)
  (_, some(rest)) = output.cut_text("What now?") else panic("there is a prompt")
  printed = output.lines()
    .split_where(line => line.ends_with("What now?") or line.starts_with("The jar is empty."))[1..]
    .first_items(lines.size)
    .map(rows => "{rows.join("\n").trim()}")
  answers = printed.map(answer => one_line(answer))
  Transcript { output, printed, answers, replies: one_line(rest) }
}

// The answer to the last line, which is the ending if that line named a snake.
pub fn Transcript.last_answer(self) -> Text { @answers.last() else panic("a line was typed") }

// Undoes the wrapping of lines.
pub fn one_line(text: Str) -> Text { text.words().list().join(" ") }

// For a test of something that `play` hides, such as a terminal or an exit code.
pub fn with_tool(scene: fn()) { scenarios.run(main.main, autostart: false, scene) }

// This is more hints than Medusa can have steps.
pub const every_hint: [Str; 12] = ["hint"; 12]

pub const cross_everyone: Str = "x a b c d e f g h i j k l"
