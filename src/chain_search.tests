import ./evidence { Olive }
import ./samples { all_figs, breakfast, honey_for_lois }

test "finds the chain that clears Hubert, with no link to spare" {
  expect find_chain(honey_for_lois(), 7) == [
    Link { snake: 3, cause: :olive_tasted, others: [4] },
    Link { snake: 8, cause: :olive_tasted, others: [4] },
    Link { snake: 4, cause: :no_side_left(3, 8), others: [11] },
    Link { snake: 5, cause: :other_tastes, others: [11] },
    Link { snake: 11, cause: :too_few_sources(:honey), others: [] },
  ]
}

test "finds no chain for a snake that could be the stranger" {
  expect find_chain(honey_for_lois(), 5) is none
  expect find_chain(all_figs(), 0) is none
}

test "finds a ring that would close too soon" {
  chain = find_chain(breakfast(["fish fish fish", "fish fish fish", "fish fish fish"]), 3)
  expect chain is some(links) and links.any(link => link.cause is :short_ring([_, _, _]))
}

test "finds an objector that can't be a neighbor" {
  evidence = breakfast(["fish figs", "figs figs figs"])
  expect find_chain(evidence.with_olive(Olive { eater: 0, objectors: [1, 2, 3] }), 2) == [
    Link { snake: 0, cause: :olive_tasted, others: [1] },
    Link { snake: 1, cause: :other_tastes, others: [0] },
    Link { snake: 0, cause: :clash(1), others: [] },
  ]
}
