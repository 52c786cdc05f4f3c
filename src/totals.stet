// Counts of addresses, in which overlapping blocks count only once.
part proofs/totals

import big { Nat }
import ./audit { Finding }
import ./blocks {
  Block, Family, address_bits, all_or_none, fits_its_family, overlapping_is_nesting, sort_key,
}

// IPv4 and IPv6 are counted apart, since one IPv6 block would dwarf all of IPv4.
pub data Addresses { v4: Nat, v6: Nat }

pub data Tally { routes: Size, addresses: Addresses }

pub data Totals {
  announced: Tally,
  valid: Tally,
  conflicting: Tally,
  uncovered: Tally,
  // Announced addresses that no valid route holds now.
  without_valid_route: Addresses,
  // Addresses that a valid route holds now, and that none will at some moment of the period.
  losing_valid_route: Addresses,
}

spec fn Addresses.of(self, family: Family) -> Int {
  if family is :v4 { @v4.value() } else { @v6.value() }
}

// Every address of the family, once each. A total is right if it's a count of some of these.
spec fn all_addresses(family: Family) -> [Int] { range_list(0, big.power(2, family.bits())) }

spec fn any_has(blocks: [Block], family: Family, address: Int) -> Bool {
  any block in blocks { block.has(family, address) }
}

// Returns blocks that hold the same addresses, and don't overlap.
fn outermost(blocks: [Block]) -> List<Block> {
  claim every kept in result { blocks.has(kept) }
  claim every block in blocks {
    any kept in result { kept.contains(block) }
  }

  claim every i in 0..result.size {
    every j in 0..i { not result[j].overlaps(result[i]) }
  }

  // In this order, a block's subdivisions come straight after it.
  in_order = blocks.sorted_by(block => sort_key(block))
  var kept = List<Block>()
  for at, block in in_order {
    invariant every each in kept { in_order[..at].has(each) }
    invariant every done in in_order[..at] {
      any each in kept { each.contains(done) }
    }

    invariant every i in 0..kept.size {
      every j in 0..i { lies_before(kept[j], kept[i]) }
    }

    if kept.last() is some(last) {
      proof inside_or_after(last, block)
      prove every each in kept {
        if lies_before(each, last) and lies_before(last, block) { lies_before(each, block) }
      } by {
        before_is_transitive(each, last, block)
      }
    }

    if not (kept.last() is some(last) and last.contains(block)) { kept.push(block) }
  }

  kept
}

spec fn ipv4_size(block: Block) -> Int {
  if block.net.first is :v4(_) { big.power(2, 32 - block.prefix_length()) } else { 0 }
}

spec fn ipv6_size(block: Block) -> Int {
  if block.net.first is :v6(_, _) { big.power(2, 128 - block.prefix_length()) } else { 0 }
}

// The size of ::/0 takes 129 bits.
fn power_of_two(exponent: Size) -> Nat {
  claim result.value() == big.power(2, exponent)

  Nat.from_u64(1).shl(exponent)
}

fn count_addresses(blocks: [Block]) -> Addresses {
  claim result.v4.value() == outermost(blocks).sum(block => ipv4_size(block))
  claim result.v6.value() == outermost(blocks).sum(block => ipv6_size(block))

  // That counts each of their addresses once, and no others.
  claim every family: Family {
    result.of(family) == all_addresses(family).count(address => any_has(blocks, family, address))
  } by {
    sizes_count_the_addresses(blocks, outermost(blocks), family)
  }

  var v4 = Nat.zero(), v6 = Nat.zero()
  separate = outermost(blocks)
  for at, block in separate {
    invariant v4.value() == separate[..at].sum(done => ipv4_size(done))
    invariant v6.value() == separate[..at].sum(done => ipv6_size(done))

    size = power_of_two(address_bits(block) - block.prefix_length())
    match block.net.first {
      :v4(_) => v4 = v4.add(size)
      :v6(_, _) => v6 = v6.add(size)
    }
  }

  Addresses { v4, v6 }
}

fn Addresses.without(self, part: Addresses) -> Addresses {
  Addresses {
    v4: @v4.checked_sub(part.v4) else panic("a part is no larger than the whole"),
    v6: @v6.checked_sub(part.v6) else panic("a part is no larger than the whole"),
  }
}

fn tally(findings: [Finding], is_counted: fn(Finding) -> Bool) -> Tally {
  blocks = findings.filter_map(each => if is_counted(each) { each.route.block } else { none })
  Tally { routes: blocks.size, addresses: count_addresses(blocks) }
}

// An address may pass from one valid route to another, and so always have one. The most specific
// announcement that holds it sees all of those routes as its fallbacks.
fn always_has_valid_route(finding: Finding) -> Bool {
  finding.now.has_valid_route() and finding.changes.all(change => change.after.has_valid_route())
}

pub fn totals(findings: [Finding]) -> Totals {
  announced = tally(findings, _ => true)
  valid = tally(findings, each => each.now.status is :valid)
  lasting = tally(findings, each => always_has_valid_route(each))
  Totals {
    announced,
    valid,
    conflicting: tally(findings, each => each.now.status.is_conflicting()),
    uncovered: tally(findings, each => each.now.status is :uncovered),
    without_valid_route: announced.addresses.without(valid.addresses),
    losing_valid_route: valid.addresses.without(lasting.addresses),
  }
}
