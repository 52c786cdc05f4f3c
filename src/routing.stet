// Which routes the routers accept, and when, as a tree of blocks. It knows nothing of members.
import ./blocks { Block, address_spaces }
import ./registry { Registry }
import ./routes { Announcement }
import ./times { Span, Times }

pub data Accepted { route: Announcement, times: Times }

// Routers drop a route while it conflicts.
fn accepted(route: Announcement, registry: Registry, span: Span) -> Accepted {
  Accepted { route, times: Times.of(registry.backing(route).conflicts().gaps(span)) }
}

// The routes for a block and its subdivisions. The two summaries let a search stop as soon as all
// of a block's addresses fare alike, so that many members can share a block that's full of routes.
pub data Branch {
  block: Block,
  routes: List<Accepted>,  // those for just this block
  parts: List<Branch>,     // at most one in each half
  everywhere: Times,       // when each of its addresses is in one of the branch's accepted routes
  somewhere: Times,        // when any of them is
}

// Returns the branch for those of the routes that lie within the block, if any do.
fn branch(block: Block, announced: [Announcement], registry: Registry, span: Span) -> Branch? {
  within = announced.filter(route => block.contains(route.block))
  if within.is_empty() { return none }

  here = within.filter(route => route.block == block)
  var parts = List<Branch>(), in_both_halves = Times()
  if here.size < within.size and block.halves() is some(halves) {
    parts = branches(halves, within, registry, span)

    // A block where nothing is announced and nothing forks would only take up room.
    if here.is_empty() and parts.size == 1 { return parts.pop() }
    if parts is [low, high] and [low.block, high.block] == halves {
      in_both_halves = low.everywhere.intersection(high.everywhere)
    }
  }

  routes = here.map(route => accepted(route, registry, span))
  own = Times.of(routes.flat_map(each => copy each.times.spans))
  somewhere = own.union(Times.of(parts.flat_map(part => copy part.somewhere.spans)))
  Branch { block, routes, parts, everywhere: own.union(in_both_halves), somewhere }
}

fn branches(
  blocks: [Block; 2],
  announced: [Announcement],
  registry: Registry,
  span: Span,
) -> List<Branch> {
  blocks.filter_map(block => branch(block, announced, registry, span))
}

// `families` has a branch for IPv4 and one for IPv6, if they have routes.
pub type Routing { pub readonly span: Span, pub readonly families: List<Branch> }

pub fn Routing.new(announced: [Announcement], registry: Registry, span: Span) -> Routing {
  Routing { span, families: branches(address_spaces(), announced, registry, span) }
}

// Returns the routes that hold the whole block.
pub fn Routing.holding(self, block: Block) -> List<Accepted> { holding_in(@families, block) }

fn holding_in(parts: [Branch], block: Block) -> List<Accepted> {
  part = parts.first_where(each => each.block.contains(block)) else return []
  holding_in(part.parts, block) + part.routes
}
