// Why adding up sizes counts addresses.
part of totals

spec fn are_separate(blocks: [Block]) -> Bool {
  every i in 0..blocks.size {
    every j in 0..i { not blocks[j].overlaps(blocks[i]) }
  }
}

proof fn counts_add_up(
  items: [Int],
  whole: fn(Int) -> Bool,
  part: fn(Int) -> Bool,
  rest: fn(Int) -> Bool,
) {
  require every item in items {
    whole(item) == (part(item) or rest(item)) and not (part(item) and rest(item))
  }

  claim items.count(whole) == items.count(part) + items.count(rest)
}

proof fn count_below(block: Block, family: Family, limit: Int) {
  require limit >= 0
  decreases limit

  claim range_list(0, limit).count(address => block.has(family, address))
    == if block.family() == family { min(max(limit - block.start(), 0), block.size()) } else { 0 }

  if limit > 0 { count_below(block, family, limit - 1) }
}

proof fn size_counts_the_addresses(block: Block, family: Family) {
  claim all_addresses(family).count(address => block.has(family, address))
    == total_size([block], family)

  fits_its_family(block)
  count_below(block, family, big.power(2, family.bits()))
}

proof fn separate_sizes_add_up(blocks: [Block], family: Family) {
  require are_separate(blocks)
  decreases blocks.size

  claim all_addresses(family).count(address => any_has(blocks, family, address))
    == total_size(blocks, family)

  if blocks.last() is some(last) {
    others = blocks[..blocks.size - 1]
    separate_sizes_add_up(others, family)
    size_counts_the_addresses(last, family)
    prove every address in all_addresses(family) {
      not (any_has(others, family, address) and last.has(family, address))
    } by {
      prove every other in others {
        not (other.has(family, address) and last.has(family, address))
      } by {
        sharing_is_overlapping(other, last, family, address)
      }
    }

    counts_add_up(
      all_addresses(family),
      address => any_has(blocks, family, address),
      address => any_has(others, family, address),
      address => last.has(family, address),
    )
  }
}

spec fn lie_within(inner: [Block], outer: [Block]) -> Bool {
  every block in inner {
    any each in outer { each.contains(block) }
  }
}

proof fn within_has_no_more(inner: [Block], outer: [Block], family: Family, address: Int) {
  require lie_within(inner, outer)

  claim if any_has(inner, family, address) { any_has(outer, family, address) }

  if inner.first_where(block => block.has(family, address)) is some(block)
      and outer.first_where(each => each.contains(block)) is some(holder) {
    all_or_none(holder, block, family, address)
  }
}

proof fn sizes_count_the_addresses(blocks: [Block], separate: [Block], family: Family) {
  require are_separate(separate), lie_within(blocks, separate)
  require every kept in separate { blocks.has(kept) }

  claim all_addresses(family).count(address => any_has(blocks, family, address))
    == total_size(separate, family)

  separate_sizes_add_up(separate, family)
  prove every address in all_addresses(family) {
    any_has(blocks, family, address) == any_has(separate, family, address)
  } by {
    within_has_no_more(blocks, separate, family, address)
  }
}

proof fn blocks_count_as_the_group(
  blocks: [Block],
  group: Group,
  findings: [Finding],
  family: Family,
) {
  require every block: Block {
    blocks.has(block) == any each in findings { group.has(each) and each.route.block == block }
  }

  claim all_addresses(family).count(address => any_has(blocks, family, address))
    == count_in(group, findings, family)

  prove every address in all_addresses(family) {
    any_has(blocks, family, address) == group.holds(findings, family, address)
  }
}

// ## Why the last two totals can be subtractions

proof fn taking_a_part_away(part: Group, whole: Group, findings: [Finding], family: Family) {
  require every address in all_addresses(family) {
    if part.holds(findings, family, address) { whole.holds(findings, family, address) }
  }

  left = count_outside(part, whole, findings, family)
  claim left >= 0, left == count_in(whole, findings, family) - count_in(part, findings, family)
}

proof fn subtracting_is_right(findings: [Finding], family: Family) {
  announced = count_in(:announced, findings, family)
  carried = count_in(:carried, findings, family)
  lasting = count_in(:lasting, findings, family)
  claim lasting <= carried <= announced
  claim announced - carried == count_outside(:carried, :announced, findings, family)
  claim carried - lasting == count_outside(:lasting, :carried, findings, family)

  // Every carried route is an announced one.
  taking_a_part_away(:carried, :announced, findings, family)

  // Every lasting route is a carried one.
  taking_a_part_away(:lasting, :carried, findings, family)
}
