// Which of a member's addresses are unreachable or diverted, and when.
import ./blocks { Block, address_spaces, fewest }
import ./routes { Announcement, Asn }
import ./routing { Branch, Routing }
import ./times { Span, Times }

pub type Trouble = unreachable | diverted(Asn)
pub data Outage { trouble: Trouble, span: Span }

// Every address of the block has this outage.
pub data Loss { block: Block, outage: Outage }

// The most specific route wins, then the member's own networks, and then the lowest number.
fn preference(route: Announcement, networks: Set<Asn>) -> (Int, Bool, Asn) {
  (-route.block.prefix_length(), not networks.has(route.origin), route.origin)
}

// Returns the outages that one of the member's blocks would have if no route were more specific.
fn outages_of(block: Block, networks: Set<Asn>, routing: Routing) -> List<Outage> {
  var pieces = List<Outage>(), taken = Times()
  for holder in routing.holding(block).sorted_by(each => preference(each.route, networks)) {
    if not networks.has(holder.route.origin) {
      trouble = Trouble.diverted(holder.route.origin)
      pieces.extend(holder.times.without(taken).spans.map(span => Outage { trouble, span }))
    }

    taken = taken.union(holder.times)
  }

  pieces.extend(taken.gaps(routing.network.span)
    .map(span => Outage { trouble: :unreachable, span }))
  unbroken(pieces)
}

// Traffic that passes straight from one of a network's routes to another is in a single outage.
fn unbroken(pieces: [Outage]) -> List<Outage> {
  var whole = List<Outage>()
  for trouble, alike in pieces.group_by(piece => piece.trouble) {
    whole.extend(Times.of(alike.map(piece => piece.span)).spans
      .map(span => Outage { trouble, span }))
  }

  whole
}

// Returns what's left of the outages, apart from the times when a route carries the traffic.
fn remaining(outages: [Outage], carried: Times) -> List<Outage> {
  outages.flat_map(outage => carried.gaps(outage.span).map(span => Outage { ..outage, span }))
}

// A search of the address space for one member's losses.
type Search { networks: read Set<Asn>, routing: read Routing }

// Adds the losses in `block`. `own` and `branches` include the member's blocks and the outermost
// branches that lie within it, and `inherited` is what it would suffer if it had no routes within
// it.
fn Search.add_losses(
  self,
  block: Block,
  own: [Block],
  branches: [Branch],
  inherited: [Outage],
  edit found: List<Loss>,
) {
  here = branches.first_where(each => each.block == block)
  outages = if own.has(block) {
    outages_of(block, @networks, @routing)
  } else if here is some(branch) {
    // These routes are more specific than the member's, so whoever's they are, nothing is diverted.
    remaining(inherited, branch.everywhere)
  } else {
    copy inherited
  }

  inner = own.filter(each => each != block and block.contains(each))
  parts = if here is some(branch) { branch.parts[..] } else { branches }
  var uneven = List<Outage>()
  for outage in outages {
    if inner.is_empty() and not carries_any(parts, block, outage.span) {
      found.push(Loss { block, outage })
    } else {
      uneven.push(outage)
    }
  }

  if inner.is_empty() and uneven.is_empty() { return }

  [low, high] = block.halves() else panic("a block with a route inside it has halves")
  @add_losses(low, inner, parts, uneven, edit found)
  @add_losses(high, inner, parts, uneven, edit found)
}

fn carries_any(parts: [Branch], block: Block, span: Span) -> Bool {
  parts.any(part => block.contains(part.block) and part.somewhere.overlaps(span))
}

// Returns each outage of the addresses in `own`, with the fewest blocks that hold just those that
// have it. Outages are cut to the routing's span.
pub fn losses(own: [Block], networks: Set<Asn>, routing: Routing) -> List<Loss> {
  search = Search { networks, routing }
  var pieces = List<Loss>()
  for space in address_spaces() {
    search.add_losses(space, own, routing.families, [], edit pieces)
  }

  var found = List<Loss>()
  for outage, alike in pieces.group_by(piece => piece.outage) {
    found.extend(fewest(alike.map(piece => piece.block)).map(block => Loss { block, outage }))
  }

  found
}
