// The proof that a breakfast which passes the filter can be solved without luck.
part of filter

// What the filter tests. A plan is a way to spend the olives that short steps alone can finish.
pub spec fn has_plan(evidence: Evidence, olives: Int) -> Bool {
  decreases (max(olives, 0), 1)

  suspects(evidence).size <= olives + 1 or any eater: Snake { is_planned(evidence, eater, olives) }
}

spec fn is_planned(evidence: Evidence, eater: Snake, olives: Int) -> Bool {
  decreases (max(olives, 0), 0)

  olives > 0 and not evidence.has_had_olive(eater) and every olive: Olive {
    if olive.eater == eater and is_foreseen(evidence, olive, suspects(evidence)) {
      has_plan_after(evidence, olive, olives - 1)
    }
  }
}

spec fn has_plan_after(evidence: Evidence, olive: Olive, olives: Int) -> Bool {
  decreases (max(olives, 0), 2)

  every later: Evidence {
    if later.is_after(evidence, olive) { has_plan(later, olives) }
  }
}

spec fn could_flank(evidence: Evidence, eater: Snake, left: Snake, right: Snake) -> Bool {
  left < right
    and could_be_neighbors(evidence, eater, left)
    and could_be_neighbors(evidence, eater, right)
    and evidence.tastes(eater).fit_between(evidence.dish(left), evidence.dish(right))
}

// These two objected to the olive, perhaps with one of the suspects, and nobody else did.
spec fn is_answer_of(olive: Olive, left: Snake, right: Snake, suspected: [Snake]) -> Bool {
  match olive.objectors {
    [a, b] => a == left and b == right
    [a, b, c] => a < b < c and any bluffer in suspected {
      bluffer != olive.eater
        and bluffer != left
        and bluffer != right
        and olive.objectors.has(left)
        and olive.objectors.has(right)
        and olive.objectors.has(bluffer)
    }
    else => false
  }
}

spec fn is_foreseen(evidence: Evidence, olive: Olive, suspected: [Snake]) -> Bool {
  any left: Snake {
    any right: Snake {
      could_flank(evidence, olive.eater, left, right)
        and is_answer_of(olive, left, right, suspected)
    }
  }
}

proof fn plan_is_solution(evidence: Evidence, olives: Int) {
  require olives >= 0, has_plan(evidence, olives)
  decreases (olives, 1)

  claim is_solvable(evidence, olives)

  if suspects(evidence).size > 1 {
    plan_has_next_olive(evidence, olives)
    prove every eater: Snake {
      if is_planned(evidence, eater, olives) { is_safe(evidence, eater, olives) }
    } by {
      planned_is_safe(evidence, eater, olives)
    }
  }
}

proof fn planned_is_safe(evidence: Evidence, eater: Snake, olives: Int) {
  require olives >= 0, is_planned(evidence, eater, olives)
  decreases (olives, 0)

  claim is_safe(evidence, eater, olives)

  prove every ring: Ring {
    every olive: Olive {
      every later: Evidence {
        if is_honest(ring, evidence)
            and olive.eater == eater
            and could_answer(ring, olive)
            and later.is_after(evidence, olive) {
          is_solvable(later, olives - 1)
        }
      }
    }
  } by {
    plan_survives_olive(ring, evidence, olive, later, olives)
    plan_is_solution(later, olives - 1)
  }
}

// With few enough suspects, any of them will do.
proof fn plan_has_next_olive(evidence: Evidence, olives: Int) {
  require has_plan(evidence, olives), suspects(evidence).size > 1

  claim any eater: Snake { is_planned(evidence, eater, olives) }

  if suspects(evidence).size <= olives + 1 {
    spec eater = suspects(evidence)[0]
    if evidence.has_had_olive(eater) { fed_suspect_is_alone(evidence, eater) }
    prove every olive: Olive {
      if olive.eater == eater and is_foreseen(evidence, olive, suspects(evidence)) {
        has_plan_after(evidence, olive, olives - 1)
      }
    } by {
      prove every later: Evidence {
        if later.is_after(evidence, olive) { has_plan(later, olives - 1) }
      } by {
        // Somebody objected, so there's one suspect fewer for the olives that are left.
        objection_clears_eater(
          later,
          olive,
          if olive.objectors[0] == eater { olive.objectors[1] } else { olive.objectors[0] },
        )
        suspects_only_shrink(evidence, later)
      }
    }
  }
}

// Whatever a real ring answers, the plan goes on.
proof fn plan_survives_olive(
  ring: Ring,
  evidence: Evidence,
  olive: Olive,
  later: Evidence,
  olives: Int,
) {
  require is_planned(evidence, olive.eater, olives), is_honest(ring, evidence)
  require could_answer(ring, olive), later.is_after(evidence, olive)

  claim has_plan(later, olives - 1)

  if olive.eater == ring.stranger() {
    fed_suspect_is_alone(later, olive.eater)
  } else {
    answer_is_foreseen(ring, evidence, olive)
  }
}

proof fn answer_is_foreseen(ring: Ring, evidence: Evidence, olive: Olive) {
  require is_honest(ring, evidence), could_answer(ring, olive), olive.eater != ring.stranger()

  claim is_foreseen(evidence, olive, suspects(evidence))

  spec eater = olive.eater
  spec low = min(ring.left(eater), ring.right(eater))
  spec high = max(ring.left(eater), ring.right(eater))
  neighbors_could_be(ring, evidence, eater, low)

  answer_has_shape(olive, low, high, ring.stranger(), suspects(evidence))
}

proof fn answer_has_shape(
  olive: Olive,
  low: Snake,
  high: Snake,
  stranger: Snake,
  suspected: [Snake],
) {
  require low < high, olive.objectors.has(low), olive.objectors.has(high)
  require every snake in olive.objectors { snake == low or snake == high or snake == stranger }
  require olive.objectors.strictly_sorted((a, b) => a < b)
  require suspected.has(stranger), stranger != olive.eater

  claim is_answer_of(olive, low, high, suspected)
}
