import ./samples { all_figs, breakfast }

test "a breakfast that tells nothing clears nobody" { expect suspects(all_figs()).size == 12 }

test "silence after an olive leaves only its eater" {
  expect suspects(all_figs().with_olive(Olive { eater: 3, objectors: [] })) == [3]
}

test "two objections clear the eater and both objectors" {
  evidence = all_figs().with_olive(Olive { eater: 3, objectors: [0, 7] })
  expect suspects(evidence) == [1, 2, 4, 5, 6, 8, 9, 10, 11]
}

test "three objections leave only the objectors" {
  evidence = all_figs().with_olive(Olive { eater: 3, objectors: [0, 7, 9] })
  expect suspects(evidence) == [0, 7, 9]
}

test "the only source of a taste is attached" {
  evidence = breakfast(["fish figs", "figs fish"])
  expect reason_to_clear(evidence, 0) == :needed_by(1, :fish)
  expect reason_to_clear(evidence, 1) is none
}

test "a taste on both sides needs two sources" {
  evidence = breakfast(["fish figs", "fish figs", "figs fish fish"])
  expect reason_to_clear(evidence, each(0, 1)) == :needed_by(2, :fish)
}

test "a snake is no source if it doesn't taste the other in return" {
  expect reason_to_clear(breakfast(["fish figs", "fish figs", "eggs fish"]), 0) is none
  expect reason_to_clear(breakfast(["fish figs", "fish figs figs", "eggs fish"]), 0)
    == :needed_by(2, :fish)
}

test "a snake is no source for one that ignored its olive" {
  evidence = breakfast(["fish figs", "fish figs", "eggs fish"])
  expect reason_to_clear(evidence.with_olive(Olive { eater: 1, objectors: [5, 6] }), 0)
    == :needed_by(2, :fish)
}

test "one eater can't supply three tasters" {
  two = ["fish figs", "fish figs", "figs fish", "figs fish"]
  three = ["fish figs", "fish figs", "figs fish", "figs fish", "figs fish"]
  expect reason_to_clear(breakfast(two), 0) is none
  expect reason_to_clear(breakfast(three), 0) == :would_crowd(1)
}

test "one eater can't supply two tasters if it needs a third snake itself" {
  evidence = breakfast(["fish figs", "fish figs", "eggs fish", "eggs fish"])
  expect reason_to_clear(evidence, 0) == :would_crowd(1)
}
