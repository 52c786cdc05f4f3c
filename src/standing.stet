// How an announcement stands at one moment, and what would carry its traffic if it isn't valid.
import ./routes { Announcement, Asn, Authorization, Status, status }

// A valid route needs no fallback, so it has none.
pub data Standing { status: Status, fallback: Announcement? }

// Whether some valid route, this one or another, holds all of the block.
pub fn Standing.has_valid_route(self) -> Bool { @status is :valid or @fallback is not none }

// Routers choose the most specific route, and so does this. Among routes for one block, it prefers
// the announcement's own network, and then the lowest number. The best sorts first.
pub fn preference(other: Announcement, route: Announcement) -> (Int, Bool, Asn) {
  (-other.block.prefix_length(), other.origin != route.origin, other.origin)
}

fn fallback(
  route: Announcement,
  announced: [Announcement],
  authorizations: [Authorization],
  at: Moment,
) -> Announcement? {
  announced
    .filter(other => can_carry(other, route, authorizations, at))
    .min_by(other => preference(other, route))
}

fn can_carry(
  other: Announcement,
  route: Announcement,
  authorizations: [Authorization],
  at: Moment,
) -> Bool {
  other.block.contains(route.block) and status(other, authorizations, at) is :valid
}

spec fn is_no_worse(chosen: Announcement, other: Announcement, own: Asn) -> Bool {
  if chosen.block.prefix_length() != other.block.prefix_length() {
    return chosen.block.prefix_length() > other.block.prefix_length()
  }

  chosen.origin == own or (other.origin != own and chosen.origin <= other.origin)
}

pub fn standing(
  route: Announcement,
  announced: [Announcement],
  authorizations: [Authorization],
  at: Moment,
) -> Standing {
  claim result.status == status(route, authorizations, at)

  claim if result.status is :valid { result.fallback is none }

  // A fallback is really announced, holds the whole block, and is valid at that same moment.
  claim if result.fallback is some(chosen) {
    announced.has(chosen)
      and chosen.block.contains(route.block)
      and status(chosen, authorizations, at) is :valid
  }

  // If any route could carry the traffic, there's a fallback, and it's the best of them.
  claim every other in announced {
    if result.status is not :valid
        and other.block.contains(route.block)
        and status(other, authorizations, at) is :valid {
      result.fallback is some(chosen) and is_no_worse(chosen, other, route.origin)
    }
  }

  own = status(route, authorizations, at)
  if own is :valid { return Standing { status: own, fallback: none } }

  Standing { status: own, fallback: fallback(route, announced, authorizations, at) }
}
