// Facts about counting. They're stated for any list, since the prover would otherwise try each of
// the ways that twelve snakes could pass a test.

pub proof fn stricter_keeps_fewer<T: Exact>(
  items: [T],
  strict: fn(T) -> Bool,
  loose: fn(T) -> Bool,
) {
  require every item in items {
    if strict(item) { loose(item) }
  }

  claim items.filter(strict).size <= items.filter(loose).size
  claim if any item in items { loose(item) and not strict(item) } {
    items.filter(strict).size < items.filter(loose).size
  }
}
