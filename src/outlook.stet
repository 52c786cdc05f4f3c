// An announcement's standing at all times. Working this out once is much quicker than asking every
// authorization, about every broader route, at each moment.
part proofs/outlook

import ./backing { Backing, when_valid }
import ./blocks { one_holder_of_each_length }
import ./routes { Announcement, Authorization, Status, status }
import ./standing { Standing, preference, standing }
import ./times { Times, in_force }

// A route that could carry the traffic, and when it's valid.
data Carrier { route: Announcement, valid: Times }

pub type Outlook {
  backing: Backing,
  named: Times,  // when the route's network is authorized for its addresses, in blocks of any size
  carriers: List<Carrier>,  // the best first
}

fn carriers(
  route: Announcement,
  announced: [Announcement],
  authorizations: [Authorization],
) -> List<Carrier> {
  claim are_the_carriers(result, route, announced, authorizations)

  var broader = announced.filter(other => other.block.contains(route.block))
  broader.sort_by(other => preference(other, route))
  broader.map(other => Carrier { route: other, valid: when_valid(other, authorizations) })
}

pub fn Outlook.new(
  route: Announcement,
  announced: [Announcement],
  authorizations: [Authorization],
) -> Outlook {
  claim every at: Moment {
    result.standing(at) == standing(route, announced, authorizations, at)
  } by {
    first_is_the_fallback(result.carriers, route, announced, authorizations, at)
    prove result.standing(at).status == status(route, authorizations, at)
  }

  covering = authorizations.filter(each => each.block.contains(route.block))
  Outlook {
    backing: Backing(route, covering, authorizations),
    named: in_force(covering.filter(each => each.names(route.origin))),
    carriers: carriers(route, announced, authorizations),
  }
}

fn Outlook.status(self, at: Moment) -> Status {
  if @backing.valid.has(at) { return :valid }
  if @named.has(at) { return :too_specific }
  if @backing.covered.has(at) { :wrong_origin } else { :uncovered }
}

fn first_valid(candidates: [Carrier], at: Moment) -> Announcement? {
  candidates.first_where(carrier => carrier.valid.has(at))?.route
}

pub fn Outlook.standing(self, at: Moment) -> Standing {
  own = @status(at)
  Standing { status: own, fallback: if own is :valid { none } else { first_valid(@carriers, at) } }
}

// The only moments at which the standing can change.
pub fn Outlook.edges(self) -> Set<Moment> {
  claim every at: Moment { result.has(at) or @standing(at) == @standing(at - 1us) }

  var moments = Set<Moment>()
  @backing.valid.add_edges(edit moments)
  @named.add_edges(edit moments)
  @backing.covered.add_edges(edit moments)
  for carrier in @carriers { carrier.valid.add_edges(edit moments) }
  moments
}
