import ../samples { all_figs, twins }

test "two suspects take one olive, which goes to one of them" {
  expect not passes_filter(twins(), 0)
  expect passes_filter(twins(), 1)
  expect every_outcome_passes(twins(), 10, [10, 11], 1)
}

test "three olives can't be sure of twelve suspects" { expect not passes_filter(all_figs(), 3) }

test "one olive can't be sure of three suspects who could lie anywhere" {
  evidence = all_figs().with_olive(Olive { eater: 3, objectors: [0, 7, 9] })
  expect not passes_filter(evidence, 1)
  expect every_outcome_passes(evidence, 0, [0, 7, 9], 2)
}

test "the outcomes allow for a bluff" {
  outcomes = possible_outcomes(twins(), 0, [10, 11]).map(olive => olive.objectors)
  expect outcomes == [[1, 10], [1, 10, 11], [1, 11], [1, 10, 11]]
}
