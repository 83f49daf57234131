// The proof that olives only ever narrow the suspects down. The filter relies on that when it stops
// at a few suspects.
part of filter

// A snake that has been cleared stays cleared, whatever is heard later.
proof fn suspects_only_shrink(earlier: Evidence, later: Evidence) {
  require later.adds_to(earlier)

  claim every snake in suspects(later) { suspects(earlier).has(snake) }
  claim suspects(later).size <= suspects(earlier).size
  claim if any snake in suspects(earlier) { not suspects(later).has(snake) } {
    suspects(later).size < suspects(earlier).size
  }

  prove every snake: Snake {
    if no_reason_applies(later, snake) { no_reason_applies(earlier, snake) }
  } by {
    was_suspect_before(earlier, later, snake)
  }

  stricter_keeps_fewer(
    everyone,
    snake => reason_to_clear(later, snake) is none,
    snake => reason_to_clear(earlier, snake) is none,
  )
}

// An olive clears its eater if anybody else objects.
proof fn objection_clears_eater(evidence: Evidence, olive: Olive, objector: Snake) {
  require evidence.olives.has(olive), olive.objectors.has(objector), objector != olive.eater

  claim not suspects(evidence).has(olive.eater)

  prove is_cleared_by(olive, olive.eater)
}

// If a snake is still a suspect after its own olive, nobody else is.
proof fn fed_suspect_is_alone(evidence: Evidence, eater: Snake) {
  require evidence.has_had_olive(eater), suspects(evidence).has(eater)

  claim suspects(evidence).size == 1

  if evidence.olives.first_where(each => each.eater == eater) is some(olive) {
    prove not is_cleared_by(olive, eater)

    // Nobody else objected, or the eater would have been cleared.
    prove every snake in olive.objectors { snake == eater } by {
      if snake != eater { objection_clears_eater(evidence, olive, snake) }
    }

    prove every snake: Snake { snake == eater or is_cleared_by(olive, snake) }
    prove every snake: Snake { suspects(evidence).has(snake) == (snake == eater) }
  }
}

proof fn was_suspect_before(earlier: Evidence, later: Evidence, suspect: Snake) {
  require later.adds_to(earlier), no_reason_applies(later, suspect)

  claim no_reason_applies(earlier, suspect)

  prove every taster: Snake {
    every food: Food { not is_needed(earlier, suspect, taster, food) }
  } by {
    need_lasts(earlier, later, suspect, taster, food)
  }

  prove every host: Snake { not would_crowd(earlier, suspect, host) } by {
    crowding_lasts(earlier, later, suspect, host)
  }
}

proof fn obstacles_last(earlier: Evidence, later: Evidence) {
  require later.adds_to(earlier)

  claim every a: Snake {
    every b: Snake {
      if could_be_neighbors(later, a, b) { could_be_neighbors(earlier, a, b) }
    }
  }
}

proof fn need_lasts(earlier: Evidence, later: Evidence, suspect: Snake, taster: Snake, food: Food) {
  require later.adds_to(earlier)

  claim if is_needed(earlier, suspect, taster, food) { is_needed(later, suspect, taster, food) }

  prove every eater: Snake {
    if could_supply(later, eater, food, taster) { could_supply(earlier, eater, food, taster) }
  }
}

proof fn crowding_lasts(earlier: Evidence, later: Evidence, suspect: Snake, host: Snake) {
  require later.adds_to(earlier)

  claim if would_crowd(earlier, suspect, host) { would_crowd(later, suspect, host) }

  obstacles_last(earlier, later)
  spec before = dependents(earlier, host, suspect)
  spec after = dependents(later, host, suspect)
  prove every guest: Snake {
    if depends_on(earlier, guest, host, suspect) { depends_on(later, guest, host, suspect) }
  }

  stricter_keeps_fewer(
    everyone,
    guest => depends_on(earlier, guest, host, suspect),
    guest => depends_on(later, guest, host, suspect),
  )
  prove before.size <= after.size
  prove every guest in before { after.has(guest) }
  prove if before.size == 2 {
    before[0] < before[1] and after.has(before[0]) and after.has(before[1])
  }
}

// This is stated for any list, since the prover would otherwise try each of the ways that twelve
// snakes could pass a test.
proof fn stricter_keeps_fewer<T: Exact>(items: [T], strict: fn(T) -> Bool, loose: fn(T) -> Bool) {
  require every item in items {
    if strict(item) { loose(item) }
  }

  claim items.filter(strict).size <= items.filter(loose).size
  claim if any item in items { loose(item) and not strict(item) } {
    items.filter(strict).size < items.filter(loose).size
  }
}
