// How the tests on a block's bits relate to the range of addresses that it has.
part of blocks

// Widening a block rounds its start down to a multiple of the new size.
proof fn widening_rounds_down(block: Block, length: Int) {
  require 0 <= length <= block.prefix_length()

  wide = widened(block, length)
  claim wide.family() == block.family(), wide.prefix_length() == length
  claim wide.start() == block.start() - block.start() % wide.size()

  rounds_down(wide, block)
}

proof fn rounds_down(wide: Block, block: Block) {
  require addr.is_network_of(wide.net, block.net.first, wide.net.prefix_length)

  claim wide.start() == block.start() - block.start() % wide.size()

  length = wide.net.prefix_length
  power_is_shift(wide.family().bits() - length)
  if wide.family() is :v6 {
    prove wide.start() == block.start() - block.start() % (1 << (128 - length))
  }
}

proof fn power_is_shift(exponent: Int) {
  require exponent >= 0

  claim big.power(2, exponent) == 1 << exponent
}

proof fn starts_at_a_multiple(block: Block) {
  claim block.start() % block.size() == 0

  widening_rounds_down(block, block.prefix_length())
}

proof fn in_range_is_rounding(start: Int, size: Int, number: Int) {
  require start >= 0, size > 0, number >= 0, start % size == 0

  claim (start <= number < start + size) == (start == number - number % size)
}

// A small aligned range can't cross the edge of a large one.
proof fn no_crossing(edge: Int, large: Int, start: Int, small: Int, times: Int) {
  require edge >= 0, start >= 0, small > 0, times > 0, large == small * times
  require edge % large == 0, start % small == 0

  claim if start < edge { start + small <= edge }
  claim if start < edge + large { start + small <= edge + large }

  // The near edge is a multiple of `small`.
  scaling_keeps_order(start / small, edge / large * times, small)

  // The far edge is a multiple of `small` too.
  scaling_keeps_order(start / small, edge / large * times + times, small)
}

// A block has either all of a smaller block's addresses, or none of them.
pub proof fn all_or_none(outer: Block, inner: Block, family: Family, address: Int) {
  require inner.has(family, address), outer.prefix_length() <= inner.prefix_length()

  claim outer.contains(inner) == outer.has(family, address)

  widening_rounds_down(inner, outer.prefix_length())
  if outer.family() == family {
    starts_at_a_multiple(outer)
    in_range_is_rounding(outer.start(), outer.size(), inner.start())
    extra = inner.prefix_length() - outer.prefix_length()
    big.exponents_add(2, family.bits() - inner.prefix_length(), extra)
    no_crossing(outer.start(), outer.size(), inner.start(), inner.size(), big.power(2, extra))
  }
}

pub proof fn fits_its_family(block: Block) {
  claim 0 <= block.start(), block.start() + block.size() <= big.power(2, block.family().bits())

  power_is_shift(block.family().bits())
  starts_at_a_multiple(block)
  big.exponents_add(2, block.family().bits() - block.prefix_length(), block.prefix_length())

  // The whole family is one large range, whose end the block can't cross.
  no_crossing(
    0,
    big.power(2, block.family().bits()),
    block.start(),
    block.size(),
    big.power(2, block.prefix_length()),
  )
}

proof fn overlapping_is_nesting(first: Block, second: Block) {
  claim first.overlaps(second) == (first.contains(second) or second.contains(first))
}

pub proof fn one_holder_of_each_length(first: Block, second: Block, inner: Block) {
  require first.contains(inner), second.contains(inner)

  claim if first.prefix_length() == second.prefix_length() { first == second }
}

// ## Nesting and halving

proof fn nesting(outer: Block, middle: Block, inner: Block) {
  require middle.contains(inner)

  claim outer.contains(middle)
    == (outer.contains(inner) and outer.prefix_length() <= middle.prefix_length())
}

// The blocks that hold any one block lie one inside another.
pub proof fn holders_nest(inner: Block) {
  claim every outer: Block {
    every middle: Block {
      if middle.contains(inner) {
        outer.contains(middle)
          == (outer.contains(inner) and outer.prefix_length() <= middle.prefix_length())
      }
    }
  } by {
    nesting(outer, middle, inner)
  }

  claim every first: Block {
    every second: Block {
      if first.contains(inner)
          and second.contains(inner)
          and first.prefix_length() == second.prefix_length() {
        first == second
      }
    }
  }
}

pub proof fn holders_of_halves(whole: Block, low: Block, high: Block) {
  require whole.splits_into(low, high)

  claim every outer: Block { outer.encloses(low) == outer.contains(whole) } by { holders_nest(low) }
  claim every outer: Block { outer.encloses(high) == outer.contains(whole) } by {
    // The upper half is like the lower.
    holders_nest(high)
  }
}

pub proof fn sorts_before_its_parts(outer: Block, inner: Block) {
  claim if outer.encloses(inner) { sort_key(outer) < sort_key(inner) }
}

proof fn contains_by_numbers(outer: Block, inner: Block) {
  claim outer.contains(inner)
    == (outer.prefix_length() <= inner.prefix_length() and outer.has(inner.family(), inner.start()))

  if outer.prefix_length() <= inner.prefix_length() {
    all_or_none(outer, inner, inner.family(), inner.start())
  }
}

spec fn number_of(address: Addr) -> Int {
  match address {
    :v4(number) => number
    :v6(high, low) => Int(high) * (1 << 64) + low
  }
}

spec fn is_middle(block: Block, address: Addr) -> Bool {
  not block.is_single()
    and (address is :v4(_)) == (block.family() is :v4)
    and number_of(address)
      == block.start() + (1 << (block.family().bits() - block.prefix_length() - 1))
}

proof fn aligned_is_kept(block: Block, address: Addr) {
  require addr.is_network_of(block.net, address, block.net.prefix_length)
  require number_of(address) % block.size() == 0

  claim block.start() == number_of(address)

  length = block.net.prefix_length
  power_is_shift(block.family().bits() - length)
  if block.family() is :v6 {
    prove block.start() == number_of(address) - number_of(address) % (1 << (128 - length))
  }
}

proof fn halves_by_numbers(whole: Block, middle: Addr, low: Block, high: Block) {
  require Net.new(whole.net.first, whole.prefix_length() + 1) == some(low.net)
  require is_middle(whole, middle), Net.new(middle, whole.prefix_length() + 1) == some(high.net)

  claim low.family() == whole.family(), high.family() == whole.family()
  claim whole.size() == 2 * low.size(), high.size() == low.size()
  claim low.start() == whole.start()
  claim high.start() == whole.start() + low.size()

  power_is_shift(low.family().bits() - low.prefix_length())
  prove low.net.first == whole.net.first
  starts_at_a_multiple(low)
  aligned_is_kept(high, middle)
}

proof fn these_are_halves(whole: Block, middle: Addr, low: Block, high: Block) {
  require Net.new(whole.net.first, whole.prefix_length() + 1) == some(low.net)
  require is_middle(whole, middle), Net.new(middle, whole.prefix_length() + 1) == some(high.net)

  claim whole.splits_into(low, high)

  halves_by_numbers(whole, middle, low, high)
  prove every inner: Block {
    whole.encloses(inner) == (low.contains(inner) or high.contains(inner))
  } by {
    contains_by_numbers(whole, inner)
    contains_by_numbers(low, inner)
    contains_by_numbers(high, inner)
    if whole.contains(inner) { one_holder_of_each_length(whole, inner, inner) }
  }

  prove every first: Block {
    every second: Block {
      if low.contains(first) and high.contains(second) { sort_key(first) < sort_key(second) }
    }
  }
}

// ## Why one pass over sorted blocks finds every overlap

spec fn lies_before(first: Block, second: Block) -> Bool {
  sort_key(first) <= sort_key(second) and not first.overlaps(second)
}

spec fn are_in_order(blocks: [Block]) -> Bool {
  every i in 0..blocks.size {
    every j in 0..i { lies_before(blocks[j], blocks[i]) }
  }
}

proof fn inside_or_after(first: Block, second: Block) {
  require sort_key(first) <= sort_key(second)

  claim first.contains(second) or lies_before(first, second)
}

proof fn before_is_transitive(first: Block, second: Block, third: Block) {
  claim if lies_before(first, second) and lies_before(second, third) { lies_before(first, third) }

  // As ranges of numbers, each ends before the next starts.
  before_by_numbers(second, third)
  before_by_numbers(first, second)
  before_by_numbers(first, third)
}

proof fn before_by_numbers(first: Block, second: Block) {
  claim lies_before(first, second)
    == if first.family() == second.family() {
      first.start() + first.size() <= second.start()
    } else {
      first.family() is :v4
    }

  overlapping_is_nesting(first, second)
  sharing_is_overlapping(first, second, second.family(), second.start())
  if first.contains(second) { all_or_none(first, second, second.family(), second.start()) }
}

pub proof fn sharing_is_overlapping(first: Block, second: Block, family: Family, address: Int) {
  claim if first.has(family, address) and second.has(family, address) { first.overlaps(second) }

  if first.has(family, address) and second.has(family, address) {
    if first.prefix_length() <= second.prefix_length() {
      all_or_none(first, second, family, address)
    } else {
      all_or_none(second, first, family, address)
    }
  }
}

// `after` is where `inner` would go among the blocks.
proof fn only_the_last_can_hold(separate: [Block], after: Int, inner: Block) {
  require are_in_order(separate), 0 <= after <= separate.size
  require after == 0 or sort_key(separate[after - 1]) <= sort_key(inner)
  require after == separate.size or sort_key(inner) < sort_key(separate[after])

  claim every i in 0..separate.size {
    if separate[i].contains(inner) { i == after - 1 }
  } by {
    sorts_before_its_parts(separate[i], inner)
    overlapping_is_nesting(separate[i], inner)
    if i < after - 1 {
      inside_or_after(separate[after - 1], inner)
      before_is_transitive(separate[i], separate[after - 1], inner)
      overlapping_is_nesting(separate[i], separate[after - 1])
      holders_nest(inner)
    }
  }
}
