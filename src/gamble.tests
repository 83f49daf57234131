import server/scenarios
import ./player { play }

// Returns what the ending says below the drawn ring.
fn after_ring(text: Str) -> Text { text.cut_text("------'").1 else panic("the ring is drawn") }

test "the ending says that no olive was a gamble, unless I gave none" with scenarios {
  expect after_ring(play("--seed 3", ["o Beryl", "name Ingrid"]).replies)
    .contains("None of your olives was a gamble. On what you had heard")
  expect not play("--seed 3", ["name Ingrid"]).replies.contains("gamble")
}

test "a gamble that went badly is told as it happened, whomever I name" with scenarios {
  named = each("Basil", "Ernest", "Hilda")
  expect after_ring(play("--seed 2", ["o Ernest", "name {named}"]).replies).contains(
    "Your olive to Ernest was a gamble. Jasper and Keith did object, which left Basil, Doris, Fergus, Gordon, Hilda and Ingrid, and with 2 olives you couldn't have been sure to tell them apart. The safe ones were Basil, Cedric, Doris, Fergus, Gordon, Hilda, Ingrid and Keith."
  )
}

test "a gamble that I got away with is still a gamble, and I was still sure" with scenarios {
  expect play("--seed 14", ["o Agnes", "name Hubert"]).replies.ends_with(
    "Your olive to Agnes was a gamble. Had only Felix and Gladys objected, Bernard, Enid, Hubert, Irene and Joyce would have been left, and with 2 olives you couldn't have been sure to tell them apart. You got away with it. The safe ones were Bernard, Cedric, Dennis, Enid, Felix, Hubert, Irene and Joyce. You found Hubert, and you had heard enough to be sure."
  )
}

test "my last olive is judged by what the others had told me" with scenarios {
  expect after_ring(play("--seed 15", ["o Daphne", "o Cedric", "o Irene", "name Fergus"]).replies)
    .contains(
      "Your olive to Irene was a gamble. Had Kitty and Lois objected, Fergus and Hubert would have been left, with the jar empty and no way to tell them apart. You got away with it. The safe ones were Edna, Fergus, Hubert and Lois."
    )
}

test "only my first gamble is told" with scenarios {
  text = after_ring(play("--seed 104", ["o Audrey", "o Dennis", "o Kitty", "name Bernard"]).replies)
  expect text.count("gamble") == 1
  expect text.contains(
    "Your olive to Dennis was a gamble. Julian and Lavinia did object, which left Bernard, Edna, Hubert and Ivor, and with 1 olive you couldn't have been sure to tell them apart. The safe ones were Hubert, Julian and Lavinia."
  )
}
