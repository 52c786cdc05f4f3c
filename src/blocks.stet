// Address blocks, and finding the ones that hold a block without looking at all the others.
import addr { Net }

// A network as the parser gives it, with no bit set after the prefix. So equal blocks are `==`.
pub type Block = Net where Net.new(it.first, it.prefix_length) == some(it)

pub fn address_bits(block: Block) -> Int {
  if block.first is :v4(_) { 32 } else { 128 }
}

// Returns the block with a prefix of this length that holds `block`.
fn widened(block: Block, length: Int) -> Block {
  require 0 <= length <= block.prefix_length

  Net.new(block.first, length) else panic("a shorter prefix is always in range")
}

// Returns every block that holds this one, from /0 down to the block itself.
pub fn holders(block: Block) -> List<Block> {
  claim every other: Block { result.has(other) == other.contains_net(block) }

  List.filled_by(Int(block.prefix_length) + 1, length => widened(block, length))
}

// Returns the items that are filed under `block` or a broader one.
pub fn holding<T: Copy + Equal>(by_block: Map<Block, List<T>>, block: Block) -> List<T> {
  claim every item in result {
    any holder, items in by_block { holder.contains_net(block) and items.has(item) }
  }

  claim every holder, items in by_block {
    if holder.contains_net(block) {
      every item in items { result.has(item) }
    }
  }

  var found = List<T>()
  candidates = holders(block)
  for at, holder in candidates {
    invariant every done in candidates[..at] {
      if by_block.get(done) is some(items) {
        every item in items { found.has(item) }
      }
    }

    if by_block.get(holder) is some(items) { found.extend(items) }
  }

  found
}

// Orders blocks by address, with IPv4 first, and a block before its subdivisions.
pub fn sort_key(block: Block) -> (Int, u64, u64, Int) {
  match block.first {
    :v4(address) => (4, 0, address, block.prefix_length)
    :v6(high, low) => (6, high, low, block.prefix_length)
  }
}
