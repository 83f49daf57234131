// Puts a chain into words, a sentence for each link.
part of explanation

fn chain_argument(cast: Cast, evidence: Evidence, cleared: [Snake], chain: [Link]) -> Text {
  supposed = if cleared.size == 1 { "it's" } else { "one of them is" }
  sentences = chain.map(link => link_sentence(cast, evidence, link))
  "Suppose that {supposed} the stranger. {sentences.join(" ")}"
}

fn link_sentence(cast: Cast, evidence: Evidence, link: Link) -> Text {
  name = cast.name(link.snake)
  all_of = cast.list(link.others)
  any_of = cast.list(link.others, "or")
  is_one = link.others.size == 1
  match link.cause {
    :olive_tasted =>
      "{all_of} tasted {name}'s olive, and so {if is_one { "lies" } else { "lie" }} beside it."
    :only_sources(food) if is_one =>
      "Only {all_of} is left to give {name} its {food}, so they lie side by side."
    :only_sources(food) =>
      "Only {all_of} are left to give {name} its {food}, so it lies between them."
    :olive_ignored => "{all_of} didn't taste {name}'s olive, and so can't lie beside it."
    :other_tastes =>
      "{name} tastes only {foods_tasted(evidence, link.snake)}, and so can't lie beside {any_of}."
    :no_side_left(a, b) =>
      "{name} lies between {cast.list([a, b])}, and so has no side left for {any_of}."
    :last_side(neighbor, food) => "{name} lies beside {cast.name(neighbor)} and needs its other side for {food}, so it can't lie beside {any_of}."
    :short_ring(row) => "{cast.list(row)} lie in a row, so {name} can't lie beside {any_of}, or the ring would close too soon."
    :too_few_sources(food) => "Then {name} couldn't be {tasting(evidence, link.snake, food)}."
    :clash(other) =>
      "Then {cast.list([link.snake, other])} would have to be neighbors, and couldn't be."
  }
}
