// What it means for the tree to agree with the listings.
part of routing

pub spec fn Network.has_right_times(self, each: Accepted) -> Bool {
  every at: Moment { each.times.has(at) == @accepts(each.route, at) }
}

// Whether an accepted route within the block holds the address.
pub spec fn Network.carries(self, block: Block, address: Block, at: Moment) -> Bool {
  any route in @announced {
    block.contains(route.block) and route.block.contains(address) and @accepts(route, at)
  }
}

pub spec fn are_apart(parts: [Branch]) -> Bool {
  every first in parts {
    every second in parts {
      if first.block.contains(second.block) { first == second }
    }
  }
}

pub spec fn Network.are_right(self, parts: [Branch]) -> Bool {
  are_apart(parts) and every part in parts { @is_right(part) }
}

pub spec fn Network.is_right(self, branch: Branch) -> Bool {
  @has_right_routes(branch)
    and @has_right_summaries(branch)
    and every part in branch.parts { @is_right(part) }
}

// Each route within the branch's block is one of its own, or lies within one of its parts.
spec fn Network.has_right_routes(self, branch: Branch) -> Bool {
  are_apart(branch.parts)
    and (every part in branch.parts { branch.block.encloses(part.block) })
    and (every each in branch.routes {
      @announced.has(each.route) and each.route.block == branch.block and @has_right_times(each)
    })
    and (every route in @announced {
      if route.block == branch.block {
        any each in branch.routes { each.route == route }
      }
    })
    and (every route in @announced {
      if branch.block.encloses(route.block) {
        any part in branch.parts { part.block.contains(route.block) }
      }
    })
}

// This is all that a right answer needs. That the summaries are exact only matters for speed.
spec fn Network.has_right_summaries(self, branch: Branch) -> Bool {
  (every at: Moment {
    every address: Address {
      if branch.everywhere.has(at) and branch.block.contains(address) {
        @carries(branch.block, address, at)
      }
    }
  })
    and (every at: Moment {
      every route in @announced {
        if route.block == branch.block and @accepts(route, at) { branch.everywhere.has(at) }
      }
    })
    and (every at: Moment {
      every route in @announced {
        if branch.block.contains(route.block) and @accepts(route, at) { branch.somewhere.has(at) }
      }
    })
}

spec fn Branch.is_in_both_halves(self, at: Moment) -> Bool {
  @parts.size == 2
    and @block.splits_into(@parts[0].block, @parts[1].block)
    and @parts[0].everywhere.has(at)
    and @parts[1].everywhere.has(at)
}

spec fn Branch.has_own(self, at: Moment) -> Bool {
  any each in @routes { each.times.has(at) }
}

spec fn Branch.sums_up(self) -> Bool {
  (every at: Moment {
    @somewhere.has(at) == (@has_own(at) or any part in @parts { part.somewhere.has(at) })
  })
    and (every at: Moment {
      if @has_own(at) { @everywhere.has(at) }
    })
    and (every at: Moment {
      if @everywhere.has(at) { @has_own(at) or @is_in_both_halves(at) }
    })
}

proof fn summaries_are_right(network: Network, branch: Branch) {
  require network.has_right_routes(branch), branch.sums_up()
  require every part in branch.parts { network.has_right_summaries(part) }

  claim network.has_right_summaries(branch)

  prove every part in branch.parts {
    every inner: Block {
      if part.block.contains(inner) { branch.block.contains(inner) }
    }
  } by {
    holders_nest(inner)
  }
}

spec fn in_address_order(routes: [Announcement]) -> Bool {
  every i in 0..routes.size {
    every j in 0..i { sort_key(routes[j].block) <= sort_key(routes[i].block) }
  }
}

proof fn own_block_sorts_first(block: Block, within: [Announcement], here: Int) {
  require in_address_order(within), every route in within { block.contains(route.block) }
  require 0 <= here <= within.size
  require here == 0 or within[here - 1].block == block
  require here == within.size or within[here].block != block

  claim every route: Announcement {
    within[..here].has(route) == (within.has(route) and route.block == block)
  }

  claim every route: Announcement {
    within[here..].has(route) == (within.has(route) and route.block != block)
  }

  if here < within.size { sorts_before_its_parts(block, within[here].block) }
  prove every i in 0..within.size { (within[i].block == block) == (i < here) } by {
    sorts_before_its_parts(block, within[i].block)
  }
}

proof fn splits_in_two(low: Block, high: Block, within: [Announcement], middle: Int) {
  require in_address_order(within), low.precedes(high)
  require every route in within { low.contains(route.block) or high.contains(route.block) }
  require 0 <= middle <= within.size
  require middle == 0 or low.contains(within[middle - 1].block)
  require middle == within.size or not low.contains(within[middle].block)

  claim every route: Announcement {
    within[..middle].has(route) == (within.has(route) and low.contains(route.block))
  }

  claim every route: Announcement {
    within[middle..].has(route) == (within.has(route) and high.contains(route.block))
  }

  prove every i in 0..middle { not high.contains(within[i].block) }
  prove every i in middle..within.size { not low.contains(within[i].block) }
}
