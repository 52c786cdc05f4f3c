// Which routes the routers accept, and when, as a tree of blocks. It knows nothing of members.
part proofs/routing

import ./backing { Backing }
import ./blocks {
  Address, Block, address_spaces, holders_nest, holders_of_halves, sorts_before_its_parts, sort_key,
}
import ./registry { Registry, are_covering }
import ./routes { Announcement, Authorization, status }
import ./survey { Survey }
import ./times { Times }

pub data Accepted { route: Announcement, times: Times }

pub spec fn accepts(survey: Survey, route: Announcement, at: Moment) -> Bool {
  opaque
  survey.period.includes(at) and status(route, survey.authorizations, at) is :valid | :uncovered
}

// The routes for a block and its subdivisions. The two summaries let a search stop as soon as all
// of a block's addresses fare alike, so that many members can share a block that's full of routes.
pub data Branch {
  block: Block,
  routes: List<Accepted>,  // those for just this block
  parts: List<Branch>,     // at most one in each half
  everywhere: Times,       // when each of its addresses is in one of the branch's accepted routes
  somewhere: Times,        // when any of them is
}

fn Branch.new(block: Block, take routes: List<Accepted>, take parts: List<Branch>) -> Branch {
  claim result.block == block, result.routes == old routes, result.parts == old parts
  claim result.sums_up()

  own = Times.of(routes.flat_map(each => copy each.times.spans))
  prove every at: Moment {
    own.has(at) == any each in routes { each.times.has(at) }
  }

  var somewhere = own, everywhere = own
  for done, part in parts {
    invariant every at: Moment {
      somewhere.has(at)
        == (everywhere.has(at) or any each in parts[..done] { each.somewhere.has(at) })
    }

    somewhere = somewhere.union(part.somewhere)
  }

  if parts is [low, high] and block.halves() == some([low.block, high.block]) {
    everywhere = everywhere.union(low.everywhere.intersection(high.everywhere))
  }

  Branch { block, routes, parts, everywhere, somewhere }
}

type Builder { survey: read Survey, registry: read Registry }
  claim @registry.all == @survey.authorizations

// Routers drop a route while it conflicts.
fn Builder.accepted(self, route: Announcement, covering: [Authorization]) -> Accepted {
  proved require are_covering(covering, @survey.authorizations, route.block)
  claim result.route == route, result.has_right_times(@survey)

  conflicts = Backing(route, covering, @registry.all).conflicts()
  Accepted { route, times: Times.of(conflicts.gaps(@survey.period.span())) }
}

fn Builder.all_accepted(
  self,
  routes: [Announcement],
  _block: Block,
  covering: [Authorization],
) -> List<Accepted> {
  proved require every route in routes { route.block == _block }
  proved require are_covering(covering, @survey.authorizations, _block)
  claim every each in result { routes.has(each.route) and each.has_right_times(@survey) }
  claim every route in routes {
    any each in result { each.route == route }
  }

  routes.map(route => @accepted(route, covering))
}

// `within` has the routes that lie within the block, in order of address, and `broader` has the
// authorizations for the larger blocks that hold it.
fn Builder.branch(self, block: Block, within: [Announcement], broader: [Authorization]) -> Branch? {
  proved require in_address_order(within)
  proved require every route: Announcement {
    within.has(route) == (@survey.announced.has(route) and block.contains(route.block))
  }

  proved require every each: Authorization {
    broader.has(each) == (@registry.all.has(each) and each.block.encloses(block))
  }

  claim (result is none) == within.is_empty()
  claim if result is some(branch) {
    branch.is_right(@survey)
      and block.contains(branch.block)
      and every route in within { branch.block.contains(route.block) }
  }

  if within.is_empty() { return none }

  covering = broader + @registry.filed_under(block)
  here = within.partition_point(route => route.block == block)
  proof own_block_sorts_first(block, within, here)
  var parts = if block.halves() is some(halves) {
    // What covers this block is just what's broader than either half.
    proof holders_of_halves(block, halves[0], halves[1])
    @branches(halves, within[here..], covering)
  } else {
    []
  }

  // A block where nothing is announced and nothing forks would only take up room.
  if here == 0 and parts.size == 1 { return parts.pop() }

  routes = @all_accepted(within[..here], block, covering)
  prove every each in routes {
    within[..here].has(each.route) and each.has_right_times(@survey)
  }

  prove every route in @survey.announced {
    if block.encloses(route.block) { within[here..].has(route) and not block.is_single() }
  } by {
    holders_nest(route.block)
  }

  branch = Branch(block, routes, parts)
  proof summaries_are_right(@survey, branch)
  branch
}

fn Builder.branches(
  self,
  blocks: [Block; 2],
  within: [Announcement],
  broader: [Authorization],
) -> List<Branch> {
  proved require in_address_order(within), blocks[0].precedes(blocks[1])
  proved require every route: Announcement {
    within.has(route)
      == (@survey.announced.has(route)
        and (blocks[0].contains(route.block) or blocks[1].contains(route.block)))
  }

  proved require every block in blocks {
    every each: Authorization {
      broader.has(each) == (@registry.all.has(each) and each.block.encloses(block))
    }
  }

  claim every part in result {
    part.is_right(@survey) and (blocks[0].contains(part.block) or blocks[1].contains(part.block))
  }

  claim are_apart(result)
  claim every route in within {
    any part in result { part.block.contains(route.block) }
  }

  middle = within.partition_point(route => blocks[0].contains(route.block))
  proof splits_in_two(blocks[0], blocks[1], within, middle)
  low = @branch(blocks[0], within[..middle], broader)
  high = @branch(blocks[1], within[middle..], broader)
  prove if low is some(first) and high is some(second) {
    not first.block.contains(second.block) and not second.block.contains(first.block)
  } by {
    if low is some(first) { holders_nest(first.block) }

    // The upper half is like the lower.
    if high is some(second) { holders_nest(second.block) }
  }

  match take (low, high) {
    (some(first), some(second)) => [first, second]
    (some(only), none) | (none, some(only)) => [only]
    (none, none) => []
  }
}

// `families` has a branch for IPv4 and one for IPv6, if they have routes.
pub type Routing {
  pub readonly survey: read Survey,
  pub readonly registry: Registry,
  pub readonly families: List<Branch>,
}
  claim @registry.all == @survey.authorizations
  claim are_right(@survey, @families)
  claim every route in @survey.announced {
    any part in @families { part.block.contains(route.block) }
  }

pub fn Routing.new(survey: Survey) -> Routing {
  claim result.survey == survey

  registry = Registry(survey.authorizations)
  in_order = survey.announced.sorted_by(route => sort_key(route.block))
  families = Builder { survey, registry }.branches(address_spaces(), in_order, [])
  Routing { survey, registry, families }
}

// Returns the routes that hold the whole block.
pub fn Routing.holding(self, block: Block) -> List<Accepted> {
  claim every each in result {
    @survey.announced.has(each.route)
      and each.route.block.contains(block)
      and each.has_right_times(@survey)
  }

  claim every route in @survey.announced {
    if route.block.contains(block) {
      any each in result { each.route == route }
    }
  }

  holding_in(@survey, @families, block)
}

fn holding_in(survey: Survey, parts: [Branch], block: Block) -> List<Accepted> {
  proved require are_right(survey, parts)
  claim every each in result {
    survey.announced.has(each.route)
      and each.route.block.contains(block)
      and each.has_right_times(survey)
  }

  claim every route in survey.announced {
    if route.block.contains(block) and any part in parts { part.block.contains(route.block) } {
      any each in result { each.route == route }
    }
  }

  proof holders_nest(block)
  part = parts.first_where(each => each.block.contains(block)) else return []
  holding_in(survey, part.parts, block) + part.routes
}
