// Short ways to write announcements and authorizations in tests.
import time
import ./blocks { Block }
import ./forecast { Period }
import ./members { Member }
import ./routes { Announcement, Asn, Authorization }
import ./survey { Survey }

pub fn block(text: Str) -> Block { Block.read(text) else panic("not a block") }

// Day 0 is when a simulated machine's clock starts.
pub fn day(number: Int) -> Moment {
  (time.parse("2027-03-01T09:00:00Z") else panic("not a time")) + 24h * number
}

pub fn announced(text: Str, origin: Asn) -> Announcement {
  Announcement { block: block(text), origin }
}

pub fn authorized(
  text: Str,
  max_length: u8,
  origin: Asn,
  starts: Int = -100,
  expires: Int = 100,
) -> Authorization {
  Authorization {
    block: block(text),
    max_length,
    origin,
    starts: day(starts),
    expires: day(expires),
  }
}

// Returns a survey that's made on day 0, and looks so many days ahead.
pub fn surveyed(routes: [Announcement], registry: [Authorization], days: Int = 30) -> Survey {
  Survey {
    announced: routes,
    authorizations: registry,
    period: Period { now: day(0), until: day(days) },
  }
}

pub fn member(name: Str, networks: [Asn]) -> Member { Member { name, networks: Set.of(networks) } }
