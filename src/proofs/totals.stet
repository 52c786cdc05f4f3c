// Why one pass over sorted blocks finds every overlap.
part of totals

spec fn lies_before(first: Block, second: Block) -> Bool {
  sort_key(first) <= sort_key(second) and not first.overlaps(second)
}

proof fn inside_or_after(first: Block, second: Block) {
  require sort_key(first) <= sort_key(second)

  claim first.contains(second) or lies_before(first, second)
}

proof fn before_is_transitive(first: Block, second: Block, third: Block) {
  claim if lies_before(first, second) and lies_before(second, third) { lies_before(first, third) }
}
