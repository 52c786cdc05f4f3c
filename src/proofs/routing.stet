// What it means for the tree to agree with the listings.
part of routing

pub spec fn Accepted.has_right_times(self, survey: Survey) -> Bool {
  every at: Moment { @times.has(at) == accepts(survey, @route, at) }
}

// Whether an accepted route within the block holds the address.
pub spec fn carries(survey: Survey, block: Block, address: Block, at: Moment) -> Bool {
  any route in survey.announced {
    block.contains(route.block) and route.block.contains(address) and accepts(survey, route, at)
  }
}

pub spec fn are_apart(parts: [Branch]) -> Bool {
  every first in parts {
    every second in parts {
      if first.block.contains(second.block) { first == second }
    }
  }
}

pub spec fn are_right(survey: Survey, parts: [Branch]) -> Bool {
  are_apart(parts) and every part in parts { part.is_right(survey) }
}

pub spec fn Branch.is_right(self, survey: Survey) -> Bool {
  @has_right_routes(survey)
    and @has_right_summaries(survey)
    and every part in @parts { part.is_right(survey) }
}

// Each route within the branch's block is one of its own, or lies within one of its parts.
spec fn Branch.has_right_routes(self, survey: Survey) -> Bool {
  are_apart(@parts)
    and (every part in @parts { @block.encloses(part.block) })
    and (every each in @routes {
      survey.announced.has(each.route)
        and each.route.block == @block
        and each.has_right_times(survey)
    })
    and (every route in survey.announced {
      if route.block == @block {
        any each in @routes { each.route == route }
      }
    })
    and (every route in survey.announced {
      if @block.encloses(route.block) {
        any part in @parts { part.block.contains(route.block) }
      }
    })
}

// This is all that a right answer needs. That the summaries are exact only matters for speed.
spec fn Branch.has_right_summaries(self, survey: Survey) -> Bool {
  (every at: Moment {
    every address: Address {
      if @everywhere.has(at) and @block.contains(address) { carries(survey, @block, address, at) }
    }
  })
    and (every at: Moment {
      every route in survey.announced {
        if route.block == @block and accepts(survey, route, at) { @everywhere.has(at) }
      }
    })
    and (every at: Moment {
      every route in survey.announced {
        if @block.contains(route.block) and accepts(survey, route, at) { @somewhere.has(at) }
      }
    })
}

spec fn Branch.is_in_both_halves(self, at: Moment) -> Bool {
  @parts.size == 2
    and @block.splits_into(@parts[0].block, @parts[1].block)
    and @parts[0].everywhere.has(at)
    and @parts[1].everywhere.has(at)
}

spec fn Branch.has_own(self, at: Moment) -> Bool {
  any each in @routes { each.times.has(at) }
}

spec fn Branch.sums_up(self) -> Bool {
  (every at: Moment {
    @somewhere.has(at) == (@has_own(at) or any part in @parts { part.somewhere.has(at) })
  })
    and (every at: Moment {
      if @has_own(at) { @everywhere.has(at) }
    })
    and (every at: Moment {
      if @everywhere.has(at) { @has_own(at) or @is_in_both_halves(at) }
    })
}

proof fn summaries_are_right(survey: Survey, branch: Branch) {
  require branch.has_right_routes(survey), branch.sums_up()
  require every part in branch.parts { part.has_right_summaries(survey) }

  claim branch.has_right_summaries(survey)

  prove every part in branch.parts {
    every inner: Block {
      if part.block.contains(inner) { branch.block.contains(inner) }
    }
  } by {
    holders_nest(inner)
  }
}

spec fn in_address_order(routes: [Announcement]) -> Bool {
  every i in 0..routes.size {
    every j in 0..i { sort_key(routes[j].block) <= sort_key(routes[i].block) }
  }
}

proof fn own_block_sorts_first(block: Block, within: [Announcement], here: Int) {
  require in_address_order(within), every route in within { block.contains(route.block) }
  require 0 <= here <= within.size
  require here == 0 or within[here - 1].block == block
  require here == within.size or within[here].block != block

  claim every route: Announcement {
    within[..here].has(route) == (within.has(route) and route.block == block)
  }

  claim every route: Announcement {
    within[here..].has(route) == (within.has(route) and route.block != block)
  }

  if here < within.size { sorts_before_its_parts(block, within[here].block) }
  prove every i in 0..within.size { (within[i].block == block) == (i < here) } by {
    sorts_before_its_parts(block, within[i].block)
  }
}

proof fn splits_in_two(low: Block, high: Block, within: [Announcement], middle: Int) {
  require in_address_order(within), low.precedes(high)
  require every route in within { low.contains(route.block) or high.contains(route.block) }
  require 0 <= middle <= within.size
  require middle == 0 or low.contains(within[middle - 1].block)
  require middle == within.size or not low.contains(within[middle].block)

  claim every route: Announcement {
    within[..middle].has(route) == (within.has(route) and low.contains(route.block))
  }

  claim every route: Announcement {
    within[middle..].has(route) == (within.has(route) and high.contains(route.block))
  }

  prove every i in 0..middle { not high.contains(within[i].block) }
  prove every i in middle..within.size { not low.contains(within[i].block) }
}
