// Why searching a block's halves in turn finds just the outages that there are.
part of outages

spec fn is_listed(outages: [Outage], trouble: Trouble, at: Moment) -> Bool {
  opaque
  any outage in outages { outage.trouble == trouble and outage.span.has(at) }
}

// ## The routes that hold a whole block

// Whether the block would have this trouble if no route were more specific.
spec fn routes_into(
  survey: Survey,
  networks: Set<Asn>,
  block: Block,
  trouble: Trouble,
  at: Moment,
) -> Bool {
  opaque
  match trouble {
    :unreachable => survey.period.includes(at) and not any route in survey.announced {
      route.block.contains(block) and accepts(survey, route, at)
    }
    :diverted(origin) => not networks.has(origin) and any route in survey.announced {
      route.origin == origin and takes_traffic(survey, networks, route, block, at)
    }
  }
}

spec fn any_accepted(holders: [Accepted], at: Moment) -> Bool {
  any each in holders { each.times.has(at) }
}

// Whether the first holder that's accepted is this network's, and is one of the first `count`.
spec fn comes_first(holders: [Accepted], count: Int, origin: Asn, at: Moment) -> Bool {
  holders.find_where(each => each.times.has(at)) is some(first)
    and first < count
    and holders[first].route.origin == origin
}

proof fn first_takes_the_traffic(
  survey: Survey,
  networks: Set<Asn>,
  block: Block,
  holders: [Accepted],
) {
  require every each in holders {
    survey.announced.has(each.route)
      and each.route.block.contains(block)
      and each.has_right_times(survey)
  }

  require every route in survey.announced {
    if route.block.contains(block) {
      any each in holders { each.route == route }
    }
  }

  require every i in 0..holders.size {
    every j in 0..i {
      preference(holders[j].route, networks) <= preference(holders[i].route, networks)
    }
  }

  claim every at: Moment {
    routes_into(survey, networks, block, :unreachable, at)
      == (survey.period.includes(at) and not any_accepted(holders, at))
  }

  claim every origin: Asn {
    every at: Moment {
      routes_into(survey, networks, block, :diverted(origin), at)
        == (not networks.has(origin) and comes_first(holders, holders.size, origin, at))
    }
  } by {
    if holders.find_where(each => each.times.has(at)) is some(first) {
      prove every each in holders {
        if each.times.has(at) { is_no_worse(holders[first].route, each.route, networks) }
      }

      prove takes_traffic(survey, networks, holders[first].route, block, at)
    }
  }
}

// ## What the search of a block has to find

spec fn Search.announces(self, block: Block) -> Bool {
  opaque
  any route in @routing.survey.announced { route.block == block and @networks.has(route.origin) }
}

spec fn Search.owns_below(self, block: Block, address: Block) -> Bool {
  any each: Block {
    @announces(each) and block.encloses(each) and each.contains(address)
  }
}

spec fn carries_below(survey: Survey, block: Block, case: Case) -> Bool {
  any route in survey.announced {
    block.encloses(route.block)
      and route.block.contains(case.address)
      and accepts(survey, route, case.at)
  }
}

spec fn Search.expects(self, block: Block, inherited: [Outage], case: Case) -> Bool {
  opaque
  if not block.contains(case.address) { return false }
  if @announces(block) or @owns_below(block, case.address) {
    return suffers(@routing.survey, @networks, case)
  }

  is_listed(inherited, case.trouble, case.at)
    and not carries(@routing.survey, block, case.address, case.at)
}

spec fn Search.expects_below(self, block: Block, outages: [Outage], case: Case) -> Bool {
  opaque
  if not block.contains(case.address) { return false }
  if @owns_below(block, case.address) { return suffers(@routing.survey, @networks, case) }

  is_listed(outages, case.trouble, case.at) and not carries_below(@routing.survey, block, case)
}

proof fn narrowest_own_decides(search: Search, block: Block, case: Case) {
  require search.announces(block)

  survey = search.routing.survey
  claim if block.contains(case.address) and not search.owns_below(block, case.address) {
    suffers(survey, search.networks, case)
      == (routes_into(survey, search.networks, block, case.trouble, case.at)
        and not carries_below(survey, block, case))
  }

  if block.contains(case.address) and not search.owns_below(block, case.address) {
    prove every route in survey.announced {
      route.block.contains(block)
          == (route.block.contains(case.address)
            and route.block.prefix_length() <= block.prefix_length())
        and (if route.block.contains(case.address) {
          block.encloses(route.block) == (route.block.prefix_length() > block.prefix_length())
        })
    } by {
      holders_nest(case.address)
    }

    prove every own in survey.announced {
      if search.networks.has(own.origin) and own.block.contains(case.address) {
        own.block.prefix_length() <= block.prefix_length()
      }
    }

    if carries_below(survey, block, case) {
      prove not suffers(survey, search.networks, case)
    } else {
      prove every route in survey.announced {
        takes_traffic(survey, search.networks, route, block, case.at)
          == takes_traffic(survey, search.networks, route, case.address, case.at)
      }
    }
  }
}

// ## The branches that the search takes with it

spec fn are_within(survey: Survey, branches: [Branch], block: Block) -> Bool {
  are_right(survey, branches) and every route in survey.announced {
    if block.contains(route.block) {
      any each in branches {
        block.contains(each.block) and each.block.contains(route.block)
      }
    }
  }
}

spec fn are_below(survey: Survey, parts: [Branch], block: Block) -> Bool {
  opaque
  are_right(survey, parts) and every route in survey.announced {
    if block.encloses(route.block) {
      any part in parts {
        block.encloses(part.block) and part.block.contains(route.block)
      }
    }
  }
}

spec fn is_bare(parts: [Branch], block: Block, span: Span) -> Bool {
  every part in parts {
    every at: Moment {
      not (block.contains(part.block) and span.has(at) and part.somewhere.has(at))
    }
  }
}

proof fn starting_out(search: Search, v4: Block, v6: Block) {
  require v4.prefix_length() == 0, v6.prefix_length() == 0
  require every block: Block { v4.contains(block) or v6.contains(block) }

  survey = search.routing.survey
  claim are_within(survey, search.routing.families, v4),
    are_within(survey, search.routing.families, v6)
  claim every case: Case {
    suffers(survey, search.networks, case)
      == (search.expects(v4, [], case) or search.expects(v6, [], case))
  }

  prove every own in survey.announced {
    if search.networks.has(own.origin) { search.announces(own.block) }
  }

  prove every route in survey.announced {
    every part in search.routing.families {
      if part.block.contains(route.block) {
        v4.contains(part.block) == v4.contains(route.block)
          and v6.contains(part.block) == v6.contains(route.block)
      }
    }
  } by {
    holders_nest(route.block)
  }
}

proof fn going_below(survey: Survey, branches: [Branch], block: Block, parts: [Branch]) {
  require are_within(survey, branches, block)
  require if branches.first_where(each => each.block == block) is some(branch) {
    parts == branch.parts
  } else {
    parts == branches
  }

  claim are_below(survey, parts, block)
}

proof fn even_outages_stand(
  search: Search,
  block: Block,
  inner: [Block],
  parts: [Branch],
  outages: [Outage],
  even: [Outage],
  uneven: [Outage],
) {
  require every each: Block {
    inner.has(each) == (block.encloses(each) and search.announces(each))
  }

  require are_below(search.routing.survey, parts, block)
  require every outage: Outage {
    outages.has(outage) == (even.has(outage) or uneven.has(outage))
  }

  require every outage in even { inner.is_empty() and is_bare(parts, block, outage.span) }

  claim every case: Case {
    search.expects_below(block, outages, case)
      == ((block.contains(case.address) and is_listed(even, case.trouble, case.at))
        or search.expects_below(block, uneven, case))
  } by {
    prove is_listed(outages, case.trouble, case.at)
      == (is_listed(even, case.trouble, case.at) or is_listed(uneven, case.trouble, case.at))
    prove if is_listed(even, case.trouble, case.at) {
      not search.owns_below(block, case.address)
        and not carries_below(search.routing.survey, block, case)
    }
  }

  claim if inner.is_empty() and uneven.is_empty() {
    every case: Case { not search.expects_below(block, uneven, case) }
  }
}

proof fn going_into_halves(
  search: Search,
  parts: [Branch],
  block: Block,
  low: Block,
  high: Block,
  outages: [Outage],
) {
  require are_below(search.routing.survey, parts, block), block.splits_into(low, high)

  survey = search.routing.survey
  claim are_within(survey, parts, low), are_within(survey, parts, high)
  claim every case: Case {
    search.expects_below(block, outages, case)
      == (search.expects(low, outages, case) or search.expects(high, outages, case))
  } by {
    same_in_half(search, block, low, outages, case)

    // The upper half is like the lower.
    same_in_half(search, block, high, outages, case)
  }

  branches_of_half(survey, parts, block, low)

  // Its branches are too.
  branches_of_half(survey, parts, block, high)
}

proof fn between_is_in_half(block: Block, half: Block, inner: Block) {
  require block.contains(half), half.prefix_length() == block.prefix_length() + 1

  claim if half.contains(inner) {
    block.contains(inner) and every each: Block {
      if each.contains(inner) { block.encloses(each) == half.contains(each) }
    }
  }

  holders_nest(inner)
}

proof fn branches_of_half(survey: Survey, parts: [Branch], block: Block, half: Block) {
  require are_below(survey, parts, block)
  require block.contains(half), half.prefix_length() == block.prefix_length() + 1

  claim are_within(survey, parts, half)

  prove every route in survey.announced {
    every part in parts {
      if half.contains(route.block)
          and part.block.contains(route.block)
          and block.encloses(part.block) {
        half.contains(part.block)
      }
    }
  } by {
    between_is_in_half(block, half, route.block)
  }

  prove every route in survey.announced {
    if half.contains(route.block) { block.encloses(route.block) }
  } by {
    // What's within a half is within the block, and isn't the whole of it.
    between_is_in_half(block, half, route.block)
  }
}

proof fn same_in_half(search: Search, block: Block, half: Block, outages: [Outage], case: Case) {
  require block.contains(half), half.prefix_length() == block.prefix_length() + 1

  claim search.expects(half, outages, case)
    == (half.contains(case.address) and search.expects_below(block, outages, case))

  between_is_in_half(block, half, case.address)
}
