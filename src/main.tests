// These tests run the real main on a simulated machine.
import server/scenarios { run_command }

fn with_tool(scene: fn()) { scenarios.run(main, autostart: false, scene) }

test "a seed repeats its morning, and another seed doesn't" with scenarios {
  with_tool(() => {
    morning = run_command("--seed 7")
    expect morning.exit_code == 0 and morning.stderr == ""
    expect run_command("--seed 7") == morning
    expect run_command("--seed 8") != morning
  })
}

test "there are crayons on a terminal or on request, and none in a pipe" with scenarios {
  with_tool(() => {
    expect not run_command("--seed 7").stdout.contains("\u{1b}")
    expect run_command("--seed 7 --color").stdout.contains("\u{1b}[38;5;")
    expect run_command("--seed 7", has_terminal: true).stdout.contains("\u{1b}[")
    expect not run_command("NO_COLOR=1 --seed 7", has_terminal: true).stdout.contains("\u{1b}")
  })
}

test "a seed has to be a number" with scenarios {
  with_tool(() => { expect run_command("--seed figs").exit_code == 2 })
}
