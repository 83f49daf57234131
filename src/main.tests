// These tests run the real main on a simulated machine.
import random
import server/scenarios { becomes_true, run_command, start_command }
import ./breakfast { Difficulty }
import ./evidence { everyone }
import ./player { with_tool }
import ./reasoning { suspects }

test "a seed repeats its morning, and another seed doesn't" with scenarios {
  with_tool(() => {
    morning = run_command("--seed 7")
    expect morning.exit_code == 0 and morning.stderr == ""
    expect run_command("--seed 7") == morning
    expect run_command("--seed 8") != morning
  })
}

test "there are crayons on a terminal or on request, and none in a pipe" with scenarios {
  with_tool(() => {
    expect not run_command("--seed 7").stdout.contains("\u{1b}")
    expect run_command("--seed 7 --color").stdout.contains("\u{1b}[38;5;")
    expect run_command("--seed 7", has_terminal: true).stdout.contains("\u{1b}[")
    expect not run_command("NO_COLOR=1 --seed 7", has_terminal: true).stdout.contains("\u{1b}")
  })
}

test "a seed has to be a number" with scenarios {
  with_tool(() => { expect run_command("--seed figs").exit_code == 2 })
}

// Returns what's printed after the first prompt, as one line. In seed 7, Hilda is the stranger, and
// Audrey lies between Felix and Ivor.
fn replies(input: [u8], seed: Int = 7, flags: Str = "") -> Text {
  outcome = run_command("--seed {seed} {flags}", input: input)
  expect outcome.exit_code == 0 and outcome.stderr == ""
  expect outcome.stdout.ends_with("\n") and outcome.stdout.lines().all(line => line.size < 80)
  (_, some(rest)) = outcome.stdout.cut_text("What now?") else panic("there is a prompt")
  rest.words().list().join(" ")
}

test "the right snake says how long it has lived there, and leaves" with scenarios {
  with_tool(() => {
    text = replies("name Hilda\nnotes\n")
    expect text.contains("you are right") and text.contains("years")
    expect text.contains("Felix------Audrey-----Ivor") and not text.contains("What now?")
  })
}

test "a wrong name ends the game too" with scenarios {
  with_tool(() => {
    text = replies("name Audrey\nname Hilda\n")
    expect text.contains("say Medusa, Audrey, Felix and Ivor. That one is attached.")
    expect text.contains("The stranger was Hilda") and not text.contains("you are right")
  })
}

test "leaving keeps the secret" with scenarios {
  with_tool(() => {
    goodbye = "You tiptoe out, and all twelve wave. To come back, use --seed 7."
    expect replies("quit\nname Hilda\n") == goodbye
    expect replies("") == goodbye
  })
}

// Plays a seed's breakfast in color, with the suspect that the second argument counts to as the
// stranger. The third counts to the difficulty.
fn main_with_chosen_stranger() -> u8 {
  [some(seed), some(at), some(kind)] =
    Env.args().map(word => word.to_int())[..] else panic("three numbers")
  difficulty = Difficulty.all[kind]
  breakfast = Game.deal(seed, difficulty).evidence
  var rng = random.new(at)
  game = Game.with_stranger(difficulty, breakfast, suspects(breakfast)[at], edit rng)
  play(game, Cast.new(seed, :ansi256), seed) catch _ { return 2 }
  0
}

test "until an olive or a name, nothing that's printed depends on who the stranger is"
    with scenarios {
  set_time_limit(120s)
  (seed, kind) = each((0, 0), (1, 0), (2, 0), (3, 0), (0, 1), (1, 1))
  scenarios.run(main_with_chosen_stranger, autostart: false, () => {
    names = everyone.map(snake => "{Cast.new(seed, :plain).name(snake)}\n").join("")
    input = "look\nnotes\nhelp\nolive\nname Zeus\n{names}{"hint\n".repeat(8)}quit\n"
    first = run_command("{seed} 0 {kind}", input: input)
    expect first.exit_code == 0 and first.stdout.contains("Whoever objects")
    for at in 1..6 {
      expect run_command("{seed} {at} {kind}", input: input) == first
    }

    // The strangers really do differ.
    expect run_command("{seed} 0 {kind}", input: "name a\n")
      != run_command("{seed} 1 {kind}", input: "name a\n")
  })
}

test "each line is answered before the next is typed" with scenarios {
  with_tool(() => {
    player = start_command("--seed 7")
    expect becomes_true(1s, () => player.stdout().ends_with("You have 3 olives. What now?\n"))
    player.type_text("olive a\n")
    expect becomes_true(1s, () => player.stdout().ends_with("You have 2 olives. What now?\n"))
    player.type_text("name h\n")
    expect player.wait_for_exit(1s) == 0
  })
}

test "a line that isn't UTF-8 is only a line that isn't understood" with scenarios {
  not_utf8: [u8; 2] = [0xff, '\n']
  with_tool(() => {
    outcome = run_command("--seed 7", input: not_utf8)
    expect outcome.exit_code == 0 and outcome.stdout.count("You have 3 olives. What now?") == 2
    expect outcome == run_command("--seed 7", input: "figs\n")
  })
}

test "the rules and the steps say that a snake's own mouthful doesn't count" with scenarios {
  with_tool(() => {
    rule = "A snake's complaint is never about its own mouthful."
    expect run_command("--seed 7").stdout.words().list().join(" ").count(rule) == 1
    text = replies("help\nname Hilda\n")
    expect text.count(rule) == 1
    expect text.contains("Doris is attached, or Ernest couldn't be tasting onions from a neighbor.")
  })
}

test "a step says once what Doris tastes, and rules Doris out for both who need onions"
    with scenarios {
  with_tool(() => {
    expect replies("name Hilda\n").contains(
      "Audrey is attached, or Doris, Ivor and Lois would all be tasting onions from Ernest, who has only two sides. Doris ate onions too, but tastes only cheese and onions, while Ivor ate fish and Lois ate eggs. *"
    )
  })
}

// Types these lines, and then asks for more hints than Medusa can have steps.
fn hints_after(lines: Str, seed: Int) -> Text { replies("{lines}{"hint\n".repeat(12)}", seed) }

// Returns what the ending says below the drawn ring.
fn after_ring(text: Str) -> Text { text.cut_text("------'").1 else panic("the ring is drawn") }

test "the ending says that no olive was a gamble, unless I gave none" with scenarios {
  with_tool(() => {
    expect after_ring(replies("o Beryl\nname Ingrid\n", 3))
      .contains("None of your olives was a gamble. On what you had heard")
    expect not replies("name Ingrid\n", 3).contains("gamble")
  })
}

test "a gamble that went badly is told as it happened, whomever I name" with scenarios {
  with_tool(() => {
    expect after_ring(replies("o Ernest\nname {each("Basil", "Ernest", "Hilda")}\n", 2)).contains(
      "Your olive to Ernest was a gamble. Jasper and Keith did object, which left Basil, Doris, Fergus, Gordon, Hilda and Ingrid, and with 2 olives you couldn't have been sure to tell them apart. The safe ones were Basil, Cedric, Doris, Fergus, Gordon, Hilda, Ingrid and Keith."
    )
  })
}

test "a gamble that I got away with is still a gamble, and I was still sure" with scenarios {
  with_tool(() => {
    expect replies("o Agnes\nname Hubert\n", 14).ends_with(
      "Your olive to Agnes was a gamble. Had only Felix and Gladys objected, Bernard, Enid, Hubert, Irene and Joyce would have been left, and with 2 olives you couldn't have been sure to tell them apart. You got away with it. The safe ones were Bernard, Cedric, Dennis, Enid, Felix, Hubert, Irene and Joyce. You found Hubert, and you had heard enough to be sure."
    )
  })
}

test "my last olive is judged by what the others had told me" with scenarios {
  with_tool(() => {
    expect after_ring(replies("o Daphne\no Cedric\no Irene\nname Fergus\n", 15)).contains(
      "Your olive to Irene was a gamble. Had Kitty and Lois objected, Fergus and Hubert would have been left, with the jar empty and no way to tell them apart. You got away with it. The safe ones were Edna, Fergus, Hubert and Lois."
    )
  })
}

test "only my first gamble is told" with scenarios {
  with_tool(() => {
    text = after_ring(replies("o Audrey\no Dennis\no Kitty\nname Bernard\n", 104))
    expect text.count("gamble") == 1
    expect text.contains(
      "Your olive to Dennis was a gamble. Julian and Lavinia did object, which left Bernard, Edna, Hubert and Ivor, and with 1 olive you couldn't have been sure to tell them apart. The safe ones were Hubert, Julian and Lavinia."
    )
  })
}

test "--hard goes with the other options in any order" with scenarios {
  set_time_limit(120s)
  with_tool(() => {
    morning = run_command("--hard --seed 7")
    expect morning.stdout.starts_with("ONE SNAKE TOO MANY (hard, seed 7)\n")
    expect run_command("--seed 7 --hard") == morning
    in_color = run_command("--color --hard --seed 7").stdout
    expect in_color.contains("(hard, seed 7)") and in_color.contains("\u{1b}[38;5;")
  })
}

test "only a hard morning's opening and help say that one first olive is safe" with scenarios {
  with_tool(() => {
    (options, times) = each(("--hard --seed 7", 2), ("--seed 7", 0))
    expect run_command(options, input: "help\n").stdout.count("only one first olive is safe")
      == times
  })
}

test "a hard morning has another breakfast than its seed's ordinary one" with scenarios {
  with_tool(() => {
    expect replies("notes\n", flags: "--hard").cut_text("You have").0
      != replies("notes\n").cut_text("You have").0
  })
}

// Types these lines, and returns the answer to each as it's printed, without the prompts.
fn printed_answers(lines: [Str], options: Str = "--hard --seed 7") -> List<Text> {
  outcome = run_command(options, input: "{lines.join("\n")}\n")
  expect outcome.exit_code == 0 and outcome.stdout.lines().all(line => line.size < 80)
  outcome.stdout.lines()
    .split_where(
      line => line.ends_with("What now?") or line.starts_with("The jar is empty.")
    )[1..=lines.size]
    .map(rows => "{rows.join("\n").trim()}")
}

// The same, with each answer as one line.
fn answers(lines: [Str], options: Str = "--hard --seed 7") -> List<Text> {
  printed_answers(lines, options).map(answer => answer.words().list().join(" "))
}

test "the opening and the help have a line for crossing off" with scenarios {
  with_tool(() => {
    lines = run_command("--seed 7", input: "help\n").stdout.lines()
    expect lines.count(line => line.starts_with("  cross ") and line.contains("uncross")) == 2
  })
}

test "the ending gives one account of who was left after an olive" with scenarios {
  with_tool(() => {
    text = answers(["o l", "o h", "name c"], "--hard --seed 40542")[2]
    expect text.contains(
      "while Irene ate honey. That leaves Doris, Julian and Kenneth. Felix is ruled out too, but that's hard to show yet. You gave Hilda an olive, and Gwen and Irene objected. * Felix and Julian are attached."
    )
    expect text.contains("did object, which left Doris, Julian and Kenneth, and")
  })
}

test "a snake that's ruled out with no step is left off the list, until the ending goes back"
    with scenarios {
  with_tool(() => {
    text = answers(["o j", "o c", "name a"], "--hard --seed 21399")[2]
    expect text.contains(
      "You gave Jasper an olive, and Basil and Felix objected. That leaves Audrey, Enid, Hubert, Ivor and Keith. Doris is ruled out too, but that's hard to show yet. You gave Clive an olive, and Gordon and Lois objected."
    )
    expect text.contains(
      "go back to breakfast. That leaves Audrey, Doris, Enid, Hubert, Ivor and Keith. Had you given"
    )
  })
}

test "the ending agrees with Medusa that only one was left, and still clears the other"
    with scenarios {
  with_tool(() => {
    expect hints_after("o j\n", 98).contains("That leaves only Gladys.")
    text = answers(["o j", "o a", "name g"], "--seed 98")[2]
    expect text.contains(
      "That leaves only Gladys. Bernard is ruled out too, but that's hard to show yet. You gave Agnes an olive, and Enid and Keith objected. * Bernard is attached:"
    )
    expect text.contains("didn't taste. That leaves only Gladys, who made up every complaint.")
  })
}

test "several snakes that are waiting for their steps share one sentence" with scenarios {
  with_tool(() => {
    expect answers(["o e", "o l", "name a"], "--seed 505")[2].contains(
      "That leaves Alfred and Cynthia. Keith and Lionel are ruled out too, but that's hard to show yet. You gave Lionel"
    )
  })
}

test "the lists are exact among olives that I didn't give, too" with scenarios {
  with_tool(() => {
    expect answers(["o c", "name a"], "--hard --seed 137")[1].contains(
      "That leaves Edna and Jasper. Gordon is ruled out too, but that's hard to show yet. Had you given Edna an olive, Bernard and Irene would have objected."
    )
  })
}

test "each list says who's ruled out too, until the route that it's on has given the step"
    with scenarios {
  with_tool(() => {
    text = answers(["o f", "o j", "o i", "name a"], "--seed 1965")[3]
    list = "That leaves Beryl and Kenneth. Lionel is ruled out too, but that's hard to show yet."
    expect text.count(list) == 3
    for olive in ["You gave Jasper", "You gave Ingrid", "Had you given Beryl"] {
      expect text.contains("{list} {olive}")
    }
  })
}

// After Flora's olive, Lionel is ruled out and has had no step. No olive here rules out another.
test "an olive that rules out nobody new says so, unless it has a step under it" with scenarios {
  with_tool(() => {
    text = answers(["o f", "o j", "o i", "name a"], "--seed 1965")[3]
    expect text.contains("Cynthia and Ingrid objected. * That clears nobody new. That leaves")
    expect text.contains(
      "Jasper and Lionel objected. * Lionel is attached: Ingrid's olive was tasted, so Ingrid has two neighbors, and two objections leave no room for a bluff. That leaves"
    )
    expect answers(["o f", "o g", "name a"], "--seed 1965")[2].contains(
      "Audrey and Flora objected. * Lionel is attached: Medusa has tried every way of laying out the ring without Lionel, and none fits. That leaves"
    )
  })
}

test "q and exit leave too" with scenarios {
  with_tool(() => {
    expect replies("{each("q", "exit")}\nname Hilda\n")
      == "You tiptoe out, and all twelve wave. To come back, use --seed 7."
  })
}

test "once all eleven have had their steps, the ending tells no more olives" with scenarios {
  with_tool(() => {
    text = answers(["o h", "o a", "o b", "name h"], "--seed 7")[3]
    expect text.contains(
      "You gave Hilda an olive, and nobody objected. * Beryl, Cynthia, Gordon, Ivor and Lois are attached: only the stranger's olive goes untasted, and Hilda's did. That leaves only Hilda, who made up every complaint."
    )
    expect text.count("You gave") == 1 and not text.contains("That clears nobody new")
    expect text.ends_with(
      "None of your olives was a gamble. You found Hilda, and you had heard enough to be sure."
    )
  })
}

test "an olive of mine that the route comes back to is told as mine" with scenarios {
  with_tool(() => {
    text = answers(["o l", "o h", "name c"], "--hard --seed 40542")[2]
    (_, some(route)) = text.cut_text("go back to breakfast.") else panic("it goes back")
    (first, some(second)) = route.cut_text(
      "That leaves Doris, Hilda, Kenneth and Lois. You gave Lois an olive, and Audrey and Edna objected."
    ) else panic("the route has Lois's olive")
    expect first.contains("Had you given Felix an olive, Edna and Irene would have objected.")
    expect second.split_text("* ").list()[1..].map(step => step.cut_text(" attached").0)
      == ["Lois is", "Hilda is", "Doris is"]
    expect second.contains("That leaves only Kenneth, who made up every complaint.")
  })
}

test "a seed may be negative" with scenarios {
  with_tool(() => {
    said = answers(["o a", "name b"], "--seed -1")
    expect said[0].starts_with("Agnes") and said[0].count(": \"") == 2
    expect said[0].contains("Doris: \"") and said[0].contains("Lavinia: \"")
    expect said[1].contains(
      "The stranger was Gladys, who asks if there is any more, and stays for lunch."
    )
    expect said[1].contains(
      ".-Lavinia----Beryl------Ingrid-----Cynthia----Kenneth----Enid-------. | | '------Agnes------Doris------Flora------Horace-----Julian-----------'"
    )
  })
}

test "a seed may be the largest number" with scenarios {
  with_tool(() => {
    said = answers(["o a", "name b"], "--hard --seed 9223372036854775807")
    expect said[0].contains("Alfred") and said[0].count(": \"") == 3
    expect ["Clive", "Hilda", "Keith"].all(name => said[0].contains("{name}: \""))
    expect said[1].contains("The stranger was Clive,")
    expect said[1].ends_with(
      "Your olive to Alfred was a gamble. Had Fergus and Keith objected, Bernard, Clive, Ivor and Julian would have been left, and with 1 olive you couldn't have been sure to tell them apart. You got away with it. The only safe one was Fergus. You had heard enough to clear Bernard, who will be bringing this up for years."
    )
  })
}
