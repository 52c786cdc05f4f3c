// Which of a member's addresses are unreachable or diverted, and when.
part proofs/outages

import ./blocks { Address, Block, address_spaces, any_contains, fewest, holders_nest }
import ./routes { Announcement, Asn }
import ./routing { Accepted, Branch, Routing, accepts, are_right, carries }
import ./survey { Survey }
import ./times { Span, Times }

pub type Trouble = unreachable | diverted(Asn)
pub data Outage { trouble: Trouble, span: Span }

// Every address of the block has this outage.
pub data Loss { block: Block, outage: Outage }

// That an address has this trouble at this moment, which may or may not be so.
pub data Case { address: Address, trouble: Trouble, at: Moment }

// The most specific route wins, then the member's own networks, and then the lowest number.
fn preference(route: Announcement, networks: Set<Asn>) -> (Int, Bool, Asn) {
  (-route.block.prefix_length(), not networks.has(route.origin), route.origin)
}

// Returns the outages that one of the member's blocks would have if no route were more specific.
fn outages_of(block: Block, networks: Set<Asn>, routing: Routing) -> List<Outage> {
  claim every trouble: Trouble {
    every at: Moment {
      is_listed(result, trouble, at) == routes_into(routing.survey, networks, block, trouble, at)
    }
  }

  holders = routing.holding(block).sorted_by(each => preference(each.route, networks))
  proof first_takes_the_traffic(routing.survey, networks, block, holders)
  unbroken(first_come(holders, networks, routing.survey.period.span()))
}

// Gives each moment to the first of the holders that's accepted then.
fn first_come(holders: [Accepted], networks: Set<Asn>, whole: Span) -> List<Outage> {
  claim every at: Moment {
    is_listed(result, :unreachable, at) == (whole.has(at) and not any_accepted(holders, at))
  }

  claim every origin: Asn {
    every at: Moment {
      is_listed(result, :diverted(origin), at)
        == (not networks.has(origin) and comes_first(holders, holders.size, origin, at))
    }
  }

  var pieces = List<Outage>(), taken = Times()
  for done, holder in holders {
    invariant every at: Moment {
      taken.has(at) == any i in 0..done { holders[i].times.has(at) }
    }

    invariant every at: Moment { not is_listed(pieces, :unreachable, at) }
    invariant every origin: Asn {
      every at: Moment {
        is_listed(pieces, :diverted(origin), at)
          == (not networks.has(origin) and comes_first(holders, done, origin, at))
      }
    }

    if not networks.has(holder.route.origin) {
      add_outages(edit pieces, :diverted(holder.route.origin), holder.times.without(taken).spans)
    }

    taken = taken.union(holder.times)
  }

  add_outages(edit pieces, :unreachable, taken.gaps(whole))
  pieces
}

fn add_outages(edit outages: List<Outage>, trouble: Trouble, spans: [Span]) {
  claim every other: Trouble {
    every at: Moment {
      is_listed(outages, other, at)
        == (is_listed(old outages, other, at)
          or (other == trouble and any span in spans { span.has(at) }))
    }
  }

  outages.extend(spans.map(span => Outage { trouble, span }))
}

// Traffic that passes straight from one of a network's routes to another is in a single outage.
fn unbroken(pieces: [Outage]) -> List<Outage> {
  claim every trouble: Trouble {
    every at: Moment {
      is_listed(result, trouble, at) == is_listed(pieces, trouble, at)
    }
  }

  var whole = List<Outage>()
  by_trouble = pieces.group_by(piece => piece.trouble)
  for trouble, alike in by_trouble {
    invariant every other: Trouble {
      every at: Moment {
        is_listed(whole, other, at)
          == (by_trouble.has(other) and not _rest.has(other) and is_listed(pieces, other, at))
      }
    }

    times = Times.of(alike.map(piece => piece.span))
    prove every at: Moment { times.has(at) == is_listed(pieces, trouble, at) }
    add_outages(edit whole, trouble, times.spans)
  }

  whole
}

// Returns what's left of the outages, apart from the times when a route carries the traffic.
fn remaining(outages: [Outage], carried: Times) -> List<Outage> {
  claim every trouble: Trouble {
    every at: Moment {
      is_listed(result, trouble, at) == (is_listed(outages, trouble, at) and not carried.has(at))
    }
  }

  var left = List<Outage>()
  for outage in outages {
    add_outages(edit left, outage.trouble, carried.gaps(outage.span))
  }

  left
}

// A search of the address space for one member's losses.
type Search { networks: read Set<Asn>, routing: read Routing }

// Adds the losses in `block`. `own` and `branches` include the member's blocks and the outermost
// branches that lie within it. `inherited` is what it would suffer if no route lay within it.
fn Search.add_losses(
  self,
  block: Block,
  own: [Block],
  branches: [Branch],
  inherited: [Outage],
  edit found: List<Loss>,
) {
  proved require every each: Block {
    if block.contains(each) { own.has(each) == @announces(each) }
  }

  proved require are_within(@routing.survey, branches, block)
  claim every case: Case {
    is_lost(found, case) == (is_lost(old found, case) or @expects(block, inherited, case))
  }

  here = branches.first_where(each => each.block == block)
  outages = @outages_at(block, own.has(block), here, inherited)
  inner = own.filter(each => each != block and block.contains(each))
  parts = if here is some(branch) { branch.parts[..] } else { branches }
  proof going_below(@routing.survey, branches, block, parts)
  @add_losses_below(block, inner, parts, outages, edit found)
}

// Returns what the block would suffer if no route were more specific. `here` is its branch.
fn Search.outages_at(
  self,
  block: Block,
  is_own: Bool,
  here: read Branch?,
  inherited: [Outage],
) -> List<Outage> {
  proved require is_own == @announces(block)
  proved require if here is some(branch) {
    branch.block == block and branch.is_right(@routing.survey)
  } else {
    every route in @routing.survey.announced { route.block != block }
  }

  claim every case: Case {
    @expects_below(block, result, case) == @expects(block, inherited, case)
  } by {
    if is_own { narrowest_own_decides(self, block, case) }
  }

  if is_own { return outages_of(block, @networks, @routing) }

  // These routes are more specific than the member's, so whoever's they are, nothing is diverted.
  if here is some(branch) { remaining(inherited, branch.everywhere) } else { inherited }
}

// An outage is the whole block's unless a more specific route has a say. Then each half is
// searched.
fn Search.add_losses_below(
  self,
  block: Block,
  inner: [Block],
  parts: [Branch],
  outages: [Outage],
  edit found: List<Loss>,
) {
  proved require every each: Block {
    inner.has(each) == (block.encloses(each) and @announces(each))
  }

  proved require are_below(@routing.survey, parts, block)
  claim every case: Case {
    is_lost(found, case) == (is_lost(old found, case) or @expects_below(block, outages, case))
  }

  uneven = outages.filter(outage => not inner.is_empty() or carries_any(parts, block, outage.span))
  even = outages.filter(outage => inner.is_empty() and not carries_any(parts, block, outage.span))
  proof even_outages_stand(self, block, inner, parts, outages, even, uneven)
  add_each(edit found, [block], even)
  if inner.is_empty() and uneven.is_empty() { return }

  [low, high] = block.halves() else panic("a block with a route inside it has halves")
  proof going_into_halves(self, parts, block, low, high, uneven)
  @add_losses(low, inner, parts, uneven, edit found)
  @add_losses(high, inner, parts, uneven, edit found)
}

fn carries_any(parts: [Branch], block: Block, span: Span) -> Bool {
  claim result or is_bare(parts, block, span)

  parts.any(part => block.contains(part.block) and part.somewhere.overlaps(span))
}

// Adds each of the outages to each of the blocks.
fn add_each(edit found: List<Loss>, blocks: [Block], outages: [Outage]) {
  claim every case: Case {
    is_lost(found, case)
      == (is_lost(old found, case)
        or (any_contains(blocks, case.address) and is_listed(outages, case.trouble, case.at)))
  }

  for done, block in blocks {
    invariant every loss: Loss {
      found.has(loss)
        == ((old found).has(loss) or (blocks[..done].has(loss.block) and outages.has(loss.outage)))
    }

    found.extend(outages.map(outage => Loss { block, outage }))
  }

  prove every block in blocks {
    every outage in outages { found.has(Loss { block, outage }) }
  }
}

fn in_fewest_blocks(pieces: [Loss]) -> List<Loss> {
  claim every case: Case { is_lost(result, case) == is_lost(pieces, case) }

  var found = List<Loss>()
  by_outage = pieces.group_by(piece => piece.outage)
  for outage, alike in by_outage {
    invariant every case: Case {
      is_lost(found, case)
        == any piece in pieces { piece.has(case) and not _rest.has(piece.outage) }
    }

    blocks = alike.map(piece => piece.block)
    prove every piece: Loss {
      alike.has(piece) == (pieces.has(piece) and piece.outage == outage)
    }

    prove every case: Case {
      is_listed([outage], case.trouble, case.at)
        == (outage.trouble == case.trouble and outage.span.has(case.at))
    }

    prove every case: Case {
      any_contains(blocks, case.address)
        == any piece in alike { piece.block.contains(case.address) }
    }

    prove every case: Case {
      (any_contains(blocks, case.address) and is_listed([outage], case.trouble, case.at))
        == any piece in pieces { piece.has(case) and piece.outage == outage }
    }

    add_each(edit found, fewest(blocks), [outage])
  }

  found
}

// Returns each outage of the member that announces `own`, with the fewest blocks that hold just the
// addresses that have it. Outages are cut to the present and the period.
pub fn losses(own: [Block], networks: Set<Asn>, routing: Routing) -> List<Loss> {
  proved require every block: Block {
    own.has(block) == any route in routing.survey.announced {
      route.block == block and networks.has(route.origin)
    }
  }

  // An address is listed as unreachable or diverted for exactly the moments when it is so.
  claim every case: Case {
    is_lost(result, case) == suffers(routing.survey, networks, case)
  }

  search = Search { networks, routing }
  [v4, v6] = address_spaces()
  proof starting_out(search, v4, v6)
  var pieces = List<Loss>()
  search.add_losses(v4, own, routing.families, [], edit pieces)
  search.add_losses(v6, own, routing.families, [], edit pieces)
  in_fewest_blocks(pieces)
}

// ## Where traffic goes, by the listings alone

spec fn Loss.has(self, case: Case) -> Bool {
  @block.contains(case.address) and @outage.trouble == case.trouble and @outage.span.has(case.at)
}

pub spec fn is_lost(found: [Loss], case: Case) -> Bool {
  opaque
  any loss in found { loss.has(case) }
}

spec fn is_no_worse(route: Announcement, other: Announcement, networks: Set<Asn>) -> Bool {
  if route.block.prefix_length() != other.block.prefix_length() {
    return route.block.prefix_length() > other.block.prefix_length()
  }

  networks.has(route.origin) or (not networks.has(other.origin) and route.origin <= other.origin)
}

spec fn takes_traffic(
  survey: Survey,
  networks: Set<Asn>,
  route: Announcement,
  address: Block,
  at: Moment,
) -> Bool {
  route.block.contains(address) and accepts(survey, route, at) and every other in survey.announced {
    if other.block.contains(address) and accepts(survey, other, at) {
      is_no_worse(route, other, networks)
    }
  }
}

// Whether the case is so, for the member that has these networks.
pub spec fn suffers(survey: Survey, networks: Set<Asn>, case: Case) -> Bool {
  opaque
  survey.period.includes(case.at) and any own in survey.announced {
    networks.has(own.origin) and own.block.contains(case.address) and match case.trouble {
      :unreachable => not any route in survey.announced {
        route.block.contains(case.address) and accepts(survey, route, case.at)
      }
      :diverted(origin) => not networks.has(origin) and any route in survey.announced {
        route.origin == origin
          and takes_traffic(survey, networks, route, case.address, case.at)
          and route.block.prefix_length() <= own.block.prefix_length()
      }
    }
  }
}
