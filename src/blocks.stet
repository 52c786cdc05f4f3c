// Address blocks, and finding the ones that hold a block without looking at all the others.
part proofs/blocks

import addr { Addr, Net }
import big

// A network with no bit set after its prefix. So equal blocks are `==`.
pub type Block { pub readonly net: Net } where Net.new(net.first, net.prefix_length) == some(net)

pub Block is Shown {
  fn text(self) -> Text { "{@net}" }
}

pub Block is FromText {
  misfit = "must be an address and a prefix length, with no bits set after the prefix"

  fn read(text: Str) -> Block? {
    claim if result is not none { text.has('/') }

    // `parse_net` would take a bare address for a /32 or a /128.
    if not text.has('/') { return none }

    Block { net: try addr.parse_net(text) }
  }
}

pub fn Block.prefix_length(self) -> Int { @net.prefix_length }

// Whether every address of `other` is in this block.
pub fn Block.contains(self, other: Block) -> Bool { @net.contains_net(other.net) }

pub fn Block.overlaps(self, other: Block) -> Bool { @net.overlaps(other.net) }

pub fn address_bits(block: Block) -> Int {
  if block.net.first is :v4(_) { 32 } else { 128 }
}

// Returns the block with a prefix of this length that holds `block`.
fn widened(block: Block, length: Int) -> Block {
  require 0 <= length <= block.prefix_length()

  net = Net.new(block.net.first, length) else panic("a shorter prefix is always in range")
  Block { net }
}

// Returns every block that holds this one, from /0 down to the block itself.
pub fn holders(block: Block) -> List<Block> {
  claim every other: Block { result.has(other) == other.contains(block) }

  List.filled_by(block.prefix_length() + 1, length => widened(block, length))
}

// Returns the items that are filed under `block` or a broader one.
pub fn holding<T: Copy + Equal>(by_block: Map<Block, List<T>>, block: Block) -> List<T> {
  claim every item in result {
    any holder, items in by_block { holder.contains(block) and items.has(item) }
  }

  claim every holder, items in by_block {
    if holder.contains(block) {
      every item in items { result.has(item) }
    }
  }

  var found = List<T>()
  candidates = holders(block)
  for at, holder in candidates {
    invariant every done in candidates[..at] {
      if by_block.get(done) is some(items) {
        every item in items { found.has(item) }
      }
    }

    if by_block.get(holder) is some(items) { found.extend(items) }
  }

  found
}

// Orders blocks by address, with IPv4 first, and a block before its subdivisions.
pub fn sort_key(block: Block) -> (Int, u64, u64, Int) {
  match block.net.first {
    :v4(address) => (4, 0, address, block.prefix_length())
    :v6(high, low) => (6, high, low, block.prefix_length())
  }
}

// Returns blocks that hold the same addresses, and don't overlap.
pub fn outermost(blocks: [Block]) -> List<Block> {
  claim every kept in result { blocks.has(kept) }
  claim every block in blocks {
    any kept in result { kept.contains(block) }
  }

  claim every i in 0..result.size {
    every j in 0..i { not result[j].overlaps(result[i]) }
  }

  claim are_in_order(result)

  // In this order, a block's subdivisions come straight after it.
  in_order = blocks.sorted_by(block => sort_key(block))
  var kept = List<Block>()
  for at, block in in_order {
    invariant every each in kept { in_order[..at].has(each) }
    invariant every done in in_order[..at] {
      any each in kept { each.contains(done) }
    }

    invariant are_in_order(kept)

    if kept.last() is some(last) {
      proof inside_or_after(last, block)
      prove every each in kept {
        if lies_before(each, last) and lies_before(last, block) { lies_before(each, block) }
      } by {
        before_is_transitive(each, last, block)
      }
    }

    if not (kept.last() is some(last) and last.contains(block)) { kept.push(block) }
  }

  kept
}

// Some blocks and their subdivisions. It's quick to ask about, however many blocks there are.
pub type Region { separate: List<Block> }
  claim are_in_order(@separate)

pub fn Region.new(blocks: [Block]) -> Region {
  claim every inner: Block { result.contains(inner) == any_contains(blocks, inner) } by {
    holders_nest(inner)
  }

  Region { separate: outermost(blocks) }
}

pub fn Region.contains(self, inner: Block) -> Bool {
  claim result == any_contains(@separate, inner)

  // They don't overlap, so only the last that doesn't sort after it can hold it.
  after = @separate.partition_point(block => sort_key(block) <= sort_key(inner))
  proof only_the_last_can_hold(@separate, after, inner)
  after > 0 and @separate[after - 1].contains(inner)
}

// Returns all of IPv4 and all of IPv6.
pub fn address_spaces() -> [Block; 2] {
  claim result[0].prefix_length() == 0, result[1].prefix_length() == 0
  claim every block: Block { result[0].contains(block) or result[1].contains(block) }
  claim result[0].precedes(result[1])

  v4 = Net.new(:v4(0), 0) else panic("/0 is always in range")
  v6 = Net.new(:v6(0, 0), 0) else panic("/0 is always in range")
  [Block { net: v4 }, Block { net: v6 }]
}

// Returns the first address of the block's upper half.
fn middle_of(block: Block) -> Addr {
  require not block.is_single()
  claim is_middle(block, result)

  length = block.prefix_length()
  match block.net.first {
    :v4(address) => :v4(address + (u32(1) << (31 - length)))
    :v6(high, low) if length < 64 => :v6(high + (u64(1) << (63 - length)), low)
    :v6(high, low) => :v6(high, low + (u64(1) << (127 - length)))
  }
}

// Returns the lower half and the upper half, or none if the block is a single address.
pub fn Block.halves(self) -> [Block; 2]? {
  claim (result is none) == @is_single()
  claim if result is some(both) { @splits_into(both[0], both[1]) }

  low = try Net.new(@net.first, @prefix_length() + 1)
  high = try Net.new(middle_of(self), @prefix_length() + 1)
  proof these_are_halves(self, middle_of(self), Block { net: low }, Block { net: high })
  [Block { net: low }, Block { net: high }]
}

// Returns the block whose halves these are, if there is one.
fn joined(low: Block, high: Block) -> Block? {
  claim if result is some(whole) {
    every address: Address {
      whole.contains(address) == (low.contains(address) or high.contains(address))
    }
  }

  if low.prefix_length() == 0 { return none }

  whole = widened(low, low.prefix_length() - 1)
  if whole.halves() == some([low, high]) { whole } else { none }
}

// Returns the fewest blocks that hold just the same addresses, given some that don't overlap.
pub fn fewest(separate: [Block]) -> List<Block> {
  claim every address: Address {
    any_contains(result, address) == any_contains(separate, address)
  }

  var kept = List<Block>()
  in_order = separate.sorted_by(block => sort_key(block))
  for done, block in in_order {
    invariant every address: Address {
      any_contains(kept, address) == any_contains(in_order[..done], address)
    }

    var merged = block
    while kept.last() is some(last) and joined(last, merged) is some(whole) {
      invariant every address: Address {
        (any_contains(kept, address) or merged.contains(address))
          == any_contains(in_order[..done + 1], address)
      }

      _ = kept.pop()
      merged = whole
    }

    kept.push(merged)
  }

  kept
}

// ## Blocks as sets of smaller blocks, for claims

pub fn Block.is_single(self) -> Bool { @prefix_length() == address_bits(self) }

pub type Address = Block where it.is_single()

pub spec fn any_contains(blocks: [Block], inner: Block) -> Bool {
  any block in blocks { block.contains(inner) }
}

pub spec fn Block.encloses(self, inner: Block) -> Bool { inner != self and @contains(inner) }

// All that's within this block sorts before all that's within the other.
pub spec fn Block.precedes(self, other: Block) -> Bool {
  every first: Block {
    every second: Block {
      if @contains(first) and other.contains(second) { sort_key(first) < sort_key(second) }
    }
  }
}

pub spec fn Block.splits_into(self, low: Block, high: Block) -> Bool {
  low.prefix_length() == @prefix_length() + 1
    and high.prefix_length() == @prefix_length() + 1
    and @contains(low)
    and @contains(high)
    and low.precedes(high)
    and every inner: Block {
      @encloses(inner) == (low.contains(inner) or high.contains(inner))
    }
}

// ## Blocks as ranges of numbers, for claims

pub type Family = v4 | v6

pub spec fn Family.bits(self) -> Int {
  if self is :v4 { 32 } else { 128 }
}

pub spec fn Block.family(self) -> Family {
  if @net.first is :v4(_) { :v4 } else { :v6 }
}

pub spec fn Block.start(self) -> Int {
  match @net.first {
    :v4(address) => address
    :v6(high, low) => Int(high) * (1 << 64) + low
  }
}

pub spec fn Block.size(self) -> Int { big.power(2, @family().bits() - @net.prefix_length) }

pub spec fn Block.has(self, family: Family, address: Int) -> Bool {
  family == @family() and @start() <= address < @start() + @size()
}
