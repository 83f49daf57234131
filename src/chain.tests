import ./evidence { Olive }
import ./samples { all_figs, breakfast, honey_for_lois }

// Edna (4) lies between Daphne and Irene, and Fergus tastes only cheese and figs. So without
// Hubert, Lois (11) has no honey.
fn chain_for_hubert() -> List<Link> {
  [
    Link { snake: 3, cause: :olive_tasted, others: [4] },
    Link { snake: 8, cause: :olive_tasted, others: [4] },
    Link { snake: 4, cause: :no_side_left(3, 8), others: [11] },
    Link { snake: 5, cause: :other_tastes, others: [11] },
    Link { snake: 11, cause: :too_few_sources(:honey), others: [] },
  ]
}

test "a chain clears only the snake that it's about" {
  expect everyone.filter(snake => clears(chain_for_hubert(), honey_for_lois(), snake)) == [7]
}

test "a chain needs each link, and needs them in order" {
  var chain = chain_for_hubert()
  _ = chain.remove(each(0..5))
  expect not clears(chain, honey_for_lois(), 7)
  expect not clears(chain_for_hubert().reversed(), honey_for_lois(), 7)
}

test "a chain can't use an olive that wasn't given" {
  expect not clears(chain_for_hubert(), honey_for_lois().at_breakfast(), 7)
}

test "an objection shows nothing if it may be the suspect's bluff" {
  evidence = all_figs().with_olive(Olive { eater: 0, objectors: [1, 2, 3] })
  link = Link { snake: 0, cause: :olive_tasted, others: [1] }
  expect link.fits_notes(evidence, 2) and not link.fits_notes(evidence, 1)
}

test "a side is only kept for a taste that the neighbor doesn't give" {
  evidence = breakfast(["figs fish", "fish figs"])
  expect Link { snake: 0, cause: :last_side(2, :fish), others: [3] }.fits_notes(evidence, 11)
  expect not Link { snake: 0, cause: :last_side(1, :fish), others: [3] }.fits_notes(evidence, 11)
  expect not Link { snake: 0, cause: :last_side(2, :fish), others: [1] }.fits_notes(evidence, 11)
}

test "a row's ends may meet once it has all eleven" {
  size = each(2..12)
  link = Link { snake: 0, cause: :short_ring(everyone[..size]), others: [size - 1] }
  expect link.fits_notes(all_figs(), 11) == (size != 2 and size != 11)
}
