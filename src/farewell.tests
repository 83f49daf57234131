import server/scenarios
import ./player { play }

test "the right snake says how long it has lived there, and leaves" with scenarios {
  text = play("--seed 7", ["name Hilda", "notes"]).replies
  expect text.contains("you are right") and text.contains("years")
  expect text.contains("Felix------Audrey-----Ivor") and not text.contains("What now?")
}

test "a wrong name ends the game too" with scenarios {
  text = play("--seed 7", ["name Audrey", "name Hilda"]).replies
  expect text.contains("say Medusa, Audrey, Felix and Ivor. That one is attached.")
  expect text.contains("The stranger was Hilda") and not text.contains("you are right")
}
