// All that a report goes by.
import ./forecast { Period }
import ./routes { Announcement, Authorization }
import ./standing { Standing, standing }

// The entries of both listings, and the period to look ahead.
pub data Survey {
  announced: List<Announcement>,
  authorizations: List<Authorization>,
  period: Period,
}

// How the route stands by the whole of both listings.
pub spec fn Survey.standing(self, route: Announcement, at: Moment) -> Standing {
  standing(route, @announced, @authorizations, at)
}
