// The proof that trying the listed rings is as good as trying them all.
part of safety

// Once only one snake could be the stranger, every olive that can be given is safe.
pub proof fn settled_is_safe(evidence: Evidence, eater: Snake, olives: Int) {
  require is_settled(evidence), olives > 0, not evidence.has_had_olive(eater)

  claim is_safe(evidence, eater, olives)
}

// A ring has no answers but the one with a bluff and the one without.
proof fn answer_is_heard(ring: Ring, olive: Olive) {
  require could_answer(ring, olive)

  spec heard = ring.hear_olive(olive.eater, olive.objectors.has(ring.stranger()))
  claim olive == heard

  same_members_sorted(olive.objectors, heard.objectors, (a, b) => a < b)
}
