// Announcements, authorizations, and the rule that says whether one backs the other (RFC 6811).
import json { Json, RawJson }
import ./blocks { Block, address_bits }

// A network's autonomous system number.
pub type Asn = u32

pub data Announcement is Json { block: Block, origin: Asn }

// What a collector sends. An authorization has a block and an origin too, so only its other fields
// show that the server is really a registry. Their values don't matter.
data CollectorEntry {
  block: Block,
  origin: Asn,
  max_length: RawJson? = none,
  starts: RawJson? = none,
  expires: RawJson? = none,
}
  where max_length is none or starts is none or expires is none,
    "looks like an authorization, since it has max_length, starts and expires"

pub Announcement is StandIn {
  fn stand_in(self) -> CollectorEntry { CollectorEntry { block: @block, origin: @origin } }

  fn from_stand_in(take entry: CollectorEntry) -> Announcement? {
    Announcement { block: entry.block, origin: entry.origin }
  }
}

// Lets `origin` announce `block` and its subdivisions, down to a prefix length of `max_length`.
pub data Authorization is Json {
  block: Block,
  max_length: u8,
  origin: Asn,
  starts: Moment,
  expires: Moment,
}
  where block.prefix_length() <= max_length <= address_bits(block),
    "max_length must be from the block's prefix length to 32, or to 128 for IPv6"

// The two middle cases are the ways of conflicting. `too_specific` means that the network is
// authorized for these addresses, but only in larger blocks.
pub type Status = valid | too_specific | wrong_origin | uncovered

pub fn Status.is_conflicting(self) -> Bool { self is :too_specific | :wrong_origin }

// Whether the authorization is in force, and has a say about this block.
pub fn Authorization.covers(self, block: Block, at: Moment) -> Bool {
  @starts <= at < @expires and @block.contains(block)
}

// An authorization for AS 0 says that nobody may announce its block (RFC 7607).
pub fn Authorization.names(self, origin: Asn) -> Bool { @origin == origin and origin != 0 }

// Whether the authorization makes the route valid for as long as it's in force.
pub fn Authorization.permits(self, route: Announcement) -> Bool {
  @names(route.origin)
    and route.block.prefix_length() <= @max_length
    and @block.contains(route.block)
}

pub fn Authorization.matches(self, route: Announcement, at: Moment) -> Bool {
  @permits(route) and @starts <= at < @expires
}

pub fn status(route: Announcement, authorizations: [Authorization], at: Moment) -> Status {
  // One match is enough, whatever the others say, and nothing else is.
  claim (result is :valid) == any each in authorizations {
    each.starts <= at < each.expires
      and each.block.contains(route.block)
      and route.block.prefix_length() <= each.max_length
      and each.origin == route.origin
      and route.origin != 0
  }

  // Only an authorization that's in force and holds the whole block can count against it.
  claim (result is :uncovered) == every each in authorizations {
    not (each.starts <= at < each.expires and each.block.contains(route.block))
  }

  // A conflict is too specific if only the size is wrong in one of the network's authorizations.
  claim if result is :too_specific | :wrong_origin {
    (result is :too_specific) == any each in authorizations {
      each.starts <= at < each.expires
        and each.block.contains(route.block)
        and each.origin == route.origin
        and route.origin != 0
    }
  }

  if authorizations.any(each => each.matches(route, at)) { return :valid }
  if authorizations.any(each => each.names(route.origin) and each.covers(route.block, at)) {
    return :too_specific
  }

  if authorizations.any(each => each.covers(route.block, at)) { :wrong_origin } else { :uncovered }
}

// Nobody can take a valid route's backing away by registering more authorizations.
pub proof fn more_authorizations_never_hurt(
  route: Announcement,
  some_of_them: [Authorization],
  all_of_them: [Authorization],
  at: Moment,
) {
  require every each in some_of_them { all_of_them.has(each) }

  claim if status(route, some_of_them, at) is :valid { status(route, all_of_them, at) is :valid }
}
