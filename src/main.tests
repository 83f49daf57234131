// The options, the input and output, and what the whole program keeps secret. The tests of any
// other rule are with the module that has the rule.
import random
import server/scenarios { becomes_true, run_command, start_command }
import ./breakfast { Difficulty }
import ./evidence { everyone }
import ./player { with_tool }
import ./reasoning { suspects }

test "a seed repeats its morning, and another seed doesn't" with scenarios {
  with_tool(() => {
    morning = run_command("--seed 7")
    expect morning.exit_code == 0 and morning.stderr == ""
    expect run_command("--seed 7") == morning
    expect run_command("--seed 8") != morning
  })
}

test "a seed has to be a number" with scenarios {
  with_tool(() => { expect run_command("--seed figs").exit_code == 2 })
}

test "a seed may be negative" with scenarios {
  said = player.play("--seed -1", ["o a", "name b"]).answers
  expect said[0].starts_with("Agnes") and said[0].count(": \"") == 2
  expect said[0].contains("Doris: \"") and said[0].contains("Lavinia: \"")
  expect said[1].contains(
    "The stranger was Gladys, who asks if there is any more, and stays for lunch."
  )
  expect said[1].contains(
    ".-Lavinia----Beryl------Ingrid-----Cynthia----Kenneth----Enid-------. | | '------Agnes------Doris------Flora------Horace-----Julian-----------'"
  )
}

test "a seed may be the largest number" with scenarios {
  said = player.play("--hard --seed 9223372036854775807", ["o a", "name b"]).answers
  expect said[0].contains("Alfred") and said[0].count(": \"") == 3
  expect ["Clive", "Hilda", "Keith"].all(name => said[0].contains("{name}: \""))
  expect said[1].contains("The stranger was Clive,")
  expect said[1].ends_with(
    "Your olive to Alfred was a gamble. Had Fergus and Keith objected, Bernard, Clive, Ivor and Julian would have been left, and with 1 olive you couldn't have been sure to tell them apart. You got away with it. The only safe one was Fergus. You had heard enough to clear Bernard, who will be bringing this up for years."
  )
}

test "--hard goes with the other options in any order" with scenarios {
  set_time_limit(120s)
  with_tool(() => {
    morning = run_command("--hard --seed 7")
    expect morning.stdout.starts_with("ONE SNAKE TOO MANY (hard, seed 7)\n")
    expect run_command("--seed 7 --hard") == morning
    in_color = run_command("--color --hard --seed 7").stdout
    expect in_color.contains("(hard, seed 7)") and in_color.contains("\u{1b}[38;5;")
  })
}

test "a hard morning has another breakfast than its seed's ordinary one" with scenarios {
  expect player.play("--hard --seed 7", ["notes"]).replies.cut_text("You have").0
    != player.play("--seed 7", ["notes"]).replies.cut_text("You have").0
}

test "there are crayons on a terminal or on request, and none in a pipe" with scenarios {
  with_tool(() => {
    expect not run_command("--seed 7").stdout.contains("\u{1b}")
    expect run_command("--seed 7 --color").stdout.contains("\u{1b}[38;5;")
    expect run_command("--seed 7", has_terminal: true).stdout.contains("\u{1b}[")
    expect not run_command("NO_COLOR=1 --seed 7", has_terminal: true).stdout.contains("\u{1b}")
  })
}

test "each line is answered before the next is typed" with scenarios {
  with_tool(() => {
    tool = start_command("--seed 7")
    expect becomes_true(1s, () => tool.stdout().ends_with("You have 3 olives. What now?\n"))
    tool.type_text("olive a\n")
    expect becomes_true(1s, () => tool.stdout().ends_with("You have 2 olives. What now?\n"))
    tool.type_text("name h\n")
    expect tool.wait_for_exit(1s) == 0
  })
}

test "a line that isn't UTF-8 is only a line that isn't understood" with scenarios {
  not_utf8: [u8; 2] = [0xff, '\n']
  with_tool(() => {
    outcome = run_command("--seed 7", input: not_utf8)
    expect outcome.exit_code == 0 and outcome.stdout.count("You have 3 olives. What now?") == 2
    expect outcome == run_command("--seed 7", input: "figs\n")
  })
}

test "leaving keeps the secret" with scenarios {
  goodbye = "You tiptoe out, and all twelve wave. To come back, use --seed 7."
  expect player.play("--seed 7", [each("quit", "q", "exit"), "name Hilda"]).replies == goodbye
  expect player.play("--seed 7", []).replies == goodbye
}

// Plays a seed's breakfast in color, with the suspect that the second argument counts to as the
// stranger. The third counts to the difficulty.
fn main_with_chosen_stranger() -> u8 {
  [some(seed), some(at), some(kind)] =
    Env.args().map(word => word.to_int())[..] else panic("three numbers")
  difficulty = Difficulty.all[kind]
  breakfast = Game.deal(seed, difficulty).evidence
  var rng = random.new(at)
  game = Game.with_stranger(difficulty, breakfast, suspects(breakfast)[at], edit rng)
  play(game, Cast.new(seed, :ansi256), seed) catch _ { return 2 }
  0
}

test "until an olive or a name, nothing that's printed depends on who the stranger is"
    with scenarios {
  set_time_limit(120s)
  (seed, kind) = each((0, 0), (1, 0), (2, 0), (3, 0), (0, 1), (1, 1))
  scenarios.run(main_with_chosen_stranger, autostart: false, () => {
    names = everyone.map(snake => "{Cast.new(seed, :plain).name(snake)}\n").join("")
    input = "look\nnotes\nhelp\nolive\nname Zeus\n{names}{"hint\n".repeat(8)}quit\n"
    first = run_command("{seed} 0 {kind}", input: input)
    expect first.exit_code == 0 and first.stdout.contains("Whoever objects")
    for at in 1..6 {
      expect run_command("{seed} {at} {kind}", input: input) == first
    }

    // The strangers really do differ.
    expect run_command("{seed} 0 {kind}", input: "name a\n")
      != run_command("{seed} 1 {kind}", input: "name a\n")
  })
}
