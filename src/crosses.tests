// command.tests has how a line of crosses is read, and hints.tests what Medusa makes of a cross.
import server/scenarios
import ./player { cross_everyone, play }

test "crosses are listed in order, show in the notes, and can be rubbed out" with scenarios {
  said = play("--hard --seed 7", [
    "notes", "cross Hilda e G", "notes", "x e e", "uncross e g h k", "notes",
  ]).printed
  expect said[1] == "Crossed off: Ernest, Gordon and Hilda." and said[3] == said[1]
  expect said[2].lines().filter(row => row.starts_with("x")) == [
    "x figs     Gordon    cheese and ?",
    "x fish     Ernest    honey and ?",
    "x honey    Hilda     fish and ?",
  ]
  expect said[2].replace("\nx", "\n ") == said[0]
  expect said[4] == "Nobody is crossed off." and said[5] == said[0]
}

test "crosses are free, even with the jar empty" with scenarios {
  text = play("--hard --seed 7", ["cross Hilda e G", "o a", "o b", "uncross e g", "x a"]).replies
  expect text.starts_with("Crossed off: Ernest, Gordon and Hilda. You have 2 olives.")
  expect text.contains("Crossed off: Hilda. The jar is empty.")
  expect text.contains("Crossed off: Audrey and Hilda. The jar is empty.")
}

test "crosses change neither who objects nor the ending" with scenarios {
  set_time_limit(120s)
  options = each("--seed 7", "--hard --seed 7")
  expect play(options, [cross_everyone, "uncross b", "o l", "o a", "name h"]).printed[2..]
    == play(options, ["o l", "o a", "name h"]).printed
}

test "crosses are gone when I come back" with scenarios {
  set_time_limit(120s)
  said = play("--hard --seed 7", ["notes", "x e g h i k c", "quit"]).answers
  expect said[2].ends_with("To come back, use --hard --seed 7.")
  expect play("--hard --seed 7", ["notes"]).answers == said[..1]
}
