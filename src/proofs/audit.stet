// Why a route can be judged by just the entries that hold its block.
part of audit

spec fn files_routes(by_block: Map<Block, List<Announcement>>, all: [Announcement]) -> Bool {
  every _, group in by_block {
    every route in group { all.has(route) }
  }
    and every route in all {
      by_block.get(route.block) is some(group) and group.has(route)
    }
}

spec fn are_the_broader(broader: [Announcement], all: [Announcement], block: Block) -> Bool {
  every other in broader { all.has(other) } and every other in all {
    if other.block.contains(block) { broader.has(other) }
  }
}

proof fn the_rest_is_irrelevant(
  route: Announcement,
  broader: [Announcement],
  announced: [Announcement],
  covering: [Authorization],
  authorizations: [Authorization],
) {
  require are_the_broader(broader, announced, route.block)
  require are_covering(covering, authorizations, route.block)

  claim every at: Moment {
    standing(route, broader, covering, at) == standing(route, announced, authorizations, at)
  } by {
    same_standing(route, broader, announced, covering, authorizations, at)
  }
}

proof fn same_standing(
  route: Announcement,
  broader: [Announcement],
  announced: [Announcement],
  covering: [Authorization],
  authorizations: [Authorization],
  at: Moment,
) {
  require are_the_broader(broader, announced, route.block)
  require are_covering(covering, authorizations, route.block)

  claim standing(route, broader, covering, at) == standing(route, announced, authorizations, at)

  same_status(route, route.block, covering, authorizations, at)
  if standing(route, broader, covering, at).fallback is some(near) {
    same_status(near, route.block, covering, authorizations, at)
  }

  if standing(route, announced, authorizations, at).fallback is some(far) {
    same_status(far, route.block, covering, authorizations, at)
    if standing(route, broader, covering, at).fallback is some(near) {
      one_holder_of_each_length(near.block, far.block, route.block)
    }
  }
}

proof fn same_status(
  other: Announcement,
  block: Block,
  covering: [Authorization],
  authorizations: [Authorization],
  at: Moment,
) {
  require are_covering(covering, authorizations, block), other.block.contains(block)

  claim status(other, covering, at) == status(other, authorizations, at)

  prove every each in authorizations {
    if each.block.contains(other.block) { covering.has(each) }
  } by {
    holding_is_transitive(each.block, other.block, block)
  }
}

proof fn holding_is_transitive(outer: Block, middle: Block, inner: Block) {
  claim if outer.contains(middle) and middle.contains(inner) { outer.contains(inner) }
}

// The authorization that made a broader route valid would cover this one too.
proof fn uncovered_has_no_fallback(
  route: Announcement,
  announced: [Announcement],
  authorizations: [Authorization],
  at: Moment,
) {
  claim if status(route, authorizations, at) is :uncovered {
    standing(route, announced, authorizations, at).fallback is none
  }

  if standing(route, announced, authorizations, at).fallback is some(other) {
    prove every each in authorizations {
      if each.block.contains(other.block) { each.block.contains(route.block) }
    } by {
      holding_is_transitive(each.block, other.block, route.block)
    }
  }
}

pub proof fn has_a_finding(route: Announcement, findings: [Finding], announced: [Announcement]) {
  require is_permutation(findings.map(finding => finding.route), announced)

  claim announced.has(route) == any finding in findings { finding.route == route }
}
