// Which routes the routers accept, and when, as a tree of blocks. It knows nothing of members.
import ./blocks { Block, address_spaces, sort_key }
import ./registry { Backing, Registry }
import ./routes { Announcement, Authorization }
import ./times { Span, Times }

pub data Accepted { route: Announcement, times: Times }

// Routers drop a route while it conflicts.
fn accepted(route: Announcement, covering: [Authorization], span: Span) -> Accepted {
  Accepted { route, times: Times.of(Backing(route, covering).conflicts().gaps(span)) }
}

// The routes for a block and its subdivisions. The two summaries let a search stop as soon as all
// of a block's addresses fare alike, so that many members can share a block that's full of routes.
pub data Branch {
  block: Block,
  routes: List<Accepted>,  // those for just this block
  parts: List<Branch>,     // at most one in each half
  everywhere: Times,       // when each of its addresses is in one of the branch's accepted routes
  somewhere: Times,        // when any of them is
}

fn Branch.new(block: Block, take routes: List<Accepted>, take parts: List<Branch>) -> Branch {
  own = Times.of(routes.flat_map(each => copy each.times.spans))
  var somewhere = own, everywhere = own
  for part in parts { somewhere = somewhere.union(part.somewhere) }
  if parts is [low, high] and block.halves() == some([low.block, high.block]) {
    everywhere = everywhere.union(low.everywhere.intersection(high.everywhere))
  }

  Branch { block, routes, parts, everywhere, somewhere }
}

type Builder { registry: read Registry, span: Span }

// `within` has the routes that lie within the block, in order of address, and `broader` has the
// authorizations for the larger blocks that hold it.
fn Builder.branch(self, block: Block, within: [Announcement], broader: [Authorization]) -> Branch? {
  if within.is_empty() { return none }

  covering = broader + @registry.filed_under(block)
  here = within.partition_point(route => route.block == block)
  var parts = if block.halves() is some(halves) {
    @branches(halves, within[here..], covering)
  } else {
    []
  }

  // A block where nothing is announced and nothing forks would only take up room.
  if here == 0 and parts.size == 1 { return parts.pop() }

  Branch(block, within[..here].map(route => accepted(route, covering, @span)), parts)
}

fn Builder.branches(
  self,
  blocks: [Block; 2],
  within: [Announcement],
  broader: [Authorization],
) -> List<Branch> {
  middle = within.partition_point(route => blocks[0].contains(route.block))
  low = @branch(blocks[0], within[..middle], broader)
  high = @branch(blocks[1], within[middle..], broader)
  match take (low, high) {
    (some(first), some(second)) => [first, second]
    (some(only), none) | (none, some(only)) => [only]
    (none, none) => []
  }
}

// `families` has a branch for IPv4 and one for IPv6, if they have routes.
pub type Routing { pub readonly span: Span, pub readonly families: List<Branch> }

pub fn Routing.new(announced: [Announcement], registry: Registry, span: Span) -> Routing {
  in_order = announced.sorted_by(route => sort_key(route.block))
  Routing { span, families: Builder { registry, span }.branches(address_spaces(), in_order, []) }
}

// Returns the routes that hold the whole block.
pub fn Routing.holding(self, block: Block) -> List<Accepted> { holding_in(@families, block) }

fn holding_in(parts: [Branch], block: Block) -> List<Accepted> {
  part = parts.first_where(each => each.block.contains(block)) else return []
  holding_in(part.parts, block) + part.routes
}
