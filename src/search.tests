import ./samples { twins }

test "finds the ring that the complaints describe" {
  ring = ring_without(twins(), 11, everyone) else panic("there is a ring")
  expect ring.stranger() == 11 and ring.members() == everyone[..11]
}

test "finds no ring that leaves out a snake who is needed" {
  expect ring_without(twins(), each(everyone[..10]), everyone) is none
}

test "an olive tells two possible strangers apart" {
  expect possible_strangers(twins()) == [10, 11]
  expect possible_strangers(twins().with_olive(Olive { eater: 0, objectors: [1, 11] })) == [10]
}

test "a bluff leaves both possible" {
  bluffed = twins().with_olive(Olive { eater: 0, objectors: [1, 10, 11] })
  expect possible_strangers(bluffed) == [10, 11]
}

test "a real snake can't object from across the ring" {
  expect ring_without(twins().with_olive(Olive { eater: 0, objectors: [1, 5, 10] }), 11, everyone)
    is none
}

test "lists each ring that fits, in both directions" {
  expect rings_that_fit(twins()).map(ring => ring.stranger()) == [10, 10, 11, 11]
  told_apart = twins().with_olive(Olive { eater: 0, objectors: [1, 10] })
  [forward, backward] = rings_that_fit(told_apart)[..] else panic("one ring has two directions")
  expect forward.members() == everyone[..11]
  expect backward.members() == [0, 10, 9, 8, 7, 6, 5, 4, 3, 2, 1]
}
