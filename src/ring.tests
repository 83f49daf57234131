fn sample_ring() -> Ring {
  Ring.of([4, 0, 9, 2, 11, 7, 1, 10, 3, 8, 6, 5]) else panic("a ring")
}

test "a ring needs every snake once" {
  expect Ring.of(everyone) is not none
  expect Ring.of(everyone[..11]) is none
  expect Ring.of([0, 1, 2, 3, 4, 5, 6, 7, 8, 9, 10, 10]) is none
}

test "both neighbors object to an olive, even where the ring closes" {
  expect sample_ring().hear_olive(9, false).objectors == [0, 2]
  expect sample_ring().hear_olive(4, false).objectors == [0, 6]
  expect sample_ring().hear_olive(6, false).objectors == [4, 8]
}

test "a bluff takes its place among the real objections" {
  expect sample_ring().hear_olive(6, true).objectors == [4, 5, 8]
}

test "nobody objects to the stranger's olive" {
  expect sample_ring().hear_olive(5, each(false, true)).objectors == []
}
