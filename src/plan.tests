import ./samples { all_figs, twins }

test "two suspects take one olive, which goes to one of them" {
  expect not can_settle(twins(), 0)
  expect can_settle(twins(), 1)
  expect first_sure_eater(twins(), 1) == 10
}

test "three olives can't be sure of twelve suspects" { expect not can_settle(all_figs(), 3) }

test "one olive can't be sure of three suspects who could lie anywhere" {
  evidence = all_figs().with_olive(Olive { eater: 3, objectors: [0, 7, 9] })
  expect first_sure_eater(evidence, 1) is none
  expect first_sure_eater(evidence, 2) == 0
}

test "the outcomes allow for a bluff" {
  outcomes = possible_outcomes(twins(), 0, [10, 11]).map(olive => olive.objectors)
  expect outcomes == [[1, 10], [1, 10, 11], [1, 11], [1, 10, 11]]
}
