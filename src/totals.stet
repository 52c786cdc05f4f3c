// Counts of addresses, in which overlapping blocks count only once.
part proofs/totals, proofs/groups

import big { Nat }
import ./audit { Finding, audit, has_a_finding, inside, is_right }
import ./blocks {
  Block, Family, address_bits, all_or_none, any_contains, fits_its_family, holders_nest, outermost,
  sharing_is_overlapping,
}
import ./routes { Announcement, Authorization, Status, status }
import ./survey { Survey }

// IPv4 and IPv6 are counted apart, since one IPv6 block would dwarf all of IPv4.
pub data Addresses { v4: Nat, v6: Nat }

pub data Tally { routes: Size, addresses: Addresses }

pub data Totals {
  announced: Tally,
  valid: Tally,
  conflicting: Tally,
  uncovered: Tally,
  // Announced addresses that no valid route holds now.
  without_valid_route: Addresses,
  // Announced addresses that a valid route holds now, and that none will at some moment of the
  // period.
  losing_valid_route: Addresses,
}

spec fn Addresses.of(self, family: Family) -> Int {
  if family is :v4 { @v4.value() } else { @v6.value() }
}

// Every address of the family, once each. A total is right if it's a count of some of these.
spec fn all_addresses(family: Family) -> [Int] { range_list(0, big.power(2, family.bits())) }

spec fn any_has(blocks: [Block], family: Family, address: Int) -> Bool {
  any block in blocks { block.has(family, address) }
}

// Adds up the sizes of the family's blocks, whether or not they overlap.
spec fn total_size(blocks: [Block], family: Family) -> Int {
  blocks.sum(block => if block.family() == family { block.size() } else { 0 })
}

// The size of ::/0 takes 129 bits.
fn power_of_two(exponent: Size) -> Nat {
  claim result.value() == big.power(2, exponent)

  Nat.from_u64(1).shl(exponent)
}

pub fn count_addresses(blocks: [Block]) -> Addresses {
  // Each of their addresses is counted once, and no other is.
  claim every family: Family {
    result.of(family) == all_addresses(family).count(address => any_has(blocks, family, address))
  } by {
    sizes_count_the_addresses(blocks, outermost(blocks), family)
  }

  var v4 = Nat.zero(), v6 = Nat.zero()
  separate = outermost(blocks)
  for at, block in separate {
    invariant v4.value() == total_size(separate[..at], :v4)
    invariant v6.value() == total_size(separate[..at], :v6)

    size = power_of_two(address_bits(block) - block.prefix_length())
    match block.net.first {
      :v4(_) => v4 = v4.add(size)
      :v6(_, _) => v6 = v6.add(size)
    }
  }

  Addresses { v4, v6 }
}

fn Addresses.without(self, part: Addresses) -> Addresses {
  proved require part.of(:v4) <= @of(:v4), part.of(:v6) <= @of(:v6)
  claim never panics
  claim every family: Family { result.of(family) == @of(family) - part.of(family) }

  Addresses {
    v4: @v4.checked_sub(part.v4) else panic("a part is no larger than the whole"),
    v6: @v6.checked_sub(part.v6) else panic("a part is no larger than the whole"),
  }
}

// The routes that are counted together. A carried route's block has a valid route now, which may
// be a fallback that isn't among the findings. A lasting route's block always has one.
type Group = announced | valid | conflicting | uncovered | carried | lasting

// An address may pass from one valid route to another, and so always have one. The most specific
// announcement that holds it sees all of those routes as its fallbacks.
fn always_has_valid_route(finding: Finding) -> Bool {
  finding.now.has_valid_route() and finding.changes.all(change => change.after.has_valid_route())
}

fn Group.has(self, finding: Finding) -> Bool {
  match self {
    :announced => true
    :valid => finding.now.status is :valid
    :conflicting => finding.now.status.is_conflicting()
    :uncovered => finding.now.status is :uncovered
    :carried => finding.now.has_valid_route()
    :lasting => always_has_valid_route(finding)
  }
}

spec fn Group.holds(self, findings: [Finding], family: Family, address: Int) -> Bool {
  any each in findings { @has(each) and each.route.block.has(family, address) }
}

spec fn count_in(group: Group, findings: [Finding], family: Family) -> Int {
  opaque
  all_addresses(family).count(address => group.holds(findings, family, address))
}

spec fn count_outside(part: Group, whole: Group, findings: [Finding], family: Family) -> Int {
  opaque
  all_addresses(family).count(address => {
    whole.holds(findings, family, address) and not part.holds(findings, family, address)
  })
}

spec fn Tally.is_of(self, group: Group, findings: [Finding]) -> Bool {
  @routes == findings.count(each => group.has(each))
    and @addresses.of(:v4) == count_in(group, findings, :v4)
    and @addresses.of(:v6) == count_in(group, findings, :v6)
}

fn tally(findings: [Finding], group: Group) -> Tally {
  claim result.is_of(group, findings)

  blocks = findings.filter_map(each => if group.has(each) { each.route.block } else { none })
  prove every family: Family {
    all_addresses(family).count(address => any_has(blocks, family, address))
      == count_in(group, findings, family)
  } by {
    blocks_count_as_the_group(blocks, group, findings, family)
  }

  Tally { routes: blocks.size, addresses: count_addresses(blocks) }
}

pub fn totals(findings: [Finding]) -> Totals {
  claim never panics
  claim result.announced.is_of(:announced, findings), result.valid.is_of(:valid, findings)
  claim result.conflicting.is_of(:conflicting, findings)
  claim result.uncovered.is_of(:uncovered, findings)
  claim every family: Family {
    result.without_valid_route.of(family) == count_outside(:carried, :announced, findings, family)
      and result.losing_valid_route.of(family)
        == count_outside(:lasting, :carried, findings, family)
  }

  proof subtracting_is_right(findings, :v4)
  proof subtracting_is_right(findings, :v6)
  announced = tally(findings, :announced)
  carried = tally(findings, :carried)
  lasting = tally(findings, :lasting)
  Totals {
    announced,
    valid: tally(findings, :valid),
    conflicting: tally(findings, :conflicting),
    uncovered: tally(findings, :uncovered),
    without_valid_route: announced.addresses.without(carried.addresses),
    losing_valid_route: carried.addresses.without(lasting.addresses),
  }
}

// ## What the totals mean, by the listings alone

// `blocks` are those that a report is about. For a full one, they hold every address.

// Whether the address is in a route that's inside the blocks.
spec fn is_announced(survey: Survey, blocks: [Block], family: Family, address: Int) -> Bool {
  any route in survey.announced {
    any_contains(blocks, route.block) and route.block.has(family, address)
  }
}

// Whether it's in such a route that has this status now.
spec fn has_status(
  survey: Survey,
  blocks: [Block],
  wanted: Status,
  family: Family,
  address: Int,
) -> Bool {
  any route in survey.announced {
    any_contains(blocks, route.block)
      and route.block.has(family, address)
      and status(route, survey.authorizations, survey.period.now) == wanted
  }
}

// Whether it's in any route that's valid at this moment, inside the blocks or not.
spec fn is_carried(survey: Survey, at: Moment, family: Family, address: Int) -> Bool {
  any route in survey.announced {
    route.block.has(family, address) and status(route, survey.authorizations, at) is :valid
  }
}

spec fn is_losing(survey: Survey, blocks: [Block], family: Family, address: Int) -> Bool {
  is_announced(survey, blocks, family, address)
    and is_carried(survey, survey.period.now, family, address)
    and any at: Moment {
      survey.period.has(at) and not is_carried(survey, at, family, address)
    }
}

// Each total is what you'd get by asking about every address in turn.
pub proof fn totals_are_right(survey: Survey, blocks: [Block], family: Family) {
  require audit(survey, blocks) returns _

  findings = audit(survey, blocks)
  sums = totals(findings)
  all = all_addresses(family)
  now = survey.period.now
  claim sums.announced.addresses.of(family)
    == all.count(address => is_announced(survey, blocks, family, address))
  claim sums.valid.addresses.of(family)
    == all.count(address => has_status(survey, blocks, :valid, family, address))
  claim sums.conflicting.addresses.of(family) == all.count(address => {
    has_status(survey, blocks, :too_specific, family, address)
      or has_status(survey, blocks, :wrong_origin, family, address)
  })

  claim sums.uncovered.addresses.of(family)
    == all.count(address => has_status(survey, blocks, :uncovered, family, address))
  claim sums.without_valid_route.of(family) == all.count(address => {
    is_announced(survey, blocks, family, address) and not is_carried(survey, now, family, address)
  })

  claim sums.losing_valid_route.of(family)
    == all.count(address => is_losing(survey, blocks, family, address))

  counts_by_the_listings(findings, survey, blocks, family)
}
