import ./samples { twins }

// Snakes 0 and 9 lie beside whichever twin is real, and the other twin could bluff.
test "an olive that a bluff could spoil is a gamble" { expect safe_eaters(twins(), 1) == [10, 11] }

test "with an olive to spare, any is safe" { expect safe_eaters(twins(), 2) == everyone[..] }

test "once the matter is settled, every olive that can be given is safe" {
  settled = twins().with_olive(Olive { eater: 11, objectors: [] })
  expect safe_eaters(settled, 1) == everyone[..11]
  expect safe_eaters(settled, 0) == []
}
