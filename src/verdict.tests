import server/scenarios
import ./player { play }

// In seed 7, Hilda is the stranger, Lois is a suspect and Doris isn't.
test "the last line tells reasoning from luck" with scenarios {
  expect play("--seed 7", ["o h", "name h"])
    .last_answer()
    .ends_with("You found Hilda, and you had heard enough to be sure.")
  expect play("--seed 7", ["name h"])
    .last_answer()
    .ends_with(
      "with some luck. On what you had heard, it might have been Beryl, Cynthia, Gordon, Ivor or Lois."
    )
  expect play("--seed 7", ["name l"])
    .last_answer()
    .ends_with(
      "it might have been Lois, but it might have been Beryl, Cynthia, Gordon, Hilda or Ivor."
    )
  expect play("--seed 7", ["name d"]).last_answer().contains("You had heard enough to clear Doris")
}
