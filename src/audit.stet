// Judges announcements against the whole registry.
part proofs/audit

import ./blocks {
  Block, Region, address_spaces, any_contains, holding, one_holder_of_each_length, sort_key,
}
import ./forecast { Change, Period, changes }
import ./registry { Registry, are_covering }
import ./routes { Announcement, Authorization, status }
import ./standing { Standing, standing }

pub data Finding { route: Announcement, now: Standing, changes: List<Change> }

// A route that's uncovered and stays so has no backing to lose, and routers still accept it.
pub fn Finding.needs_attention(self) -> Bool {
  @now.status.is_conflicting() or @changes.any(change => change.after.status is not :valid)
}

// Both listings, and their entries filed by block.
type Index {
  announced: [Announcement],
  routes_by_block: Map<Block, List<Announcement>>,
  registry: Registry,
}
  claim files_routes(@routes_by_block, @announced)

fn Index.new(announced: [Announcement], authorizations: [Authorization]) -> Index {
  claim result.announced == announced, result.registry.all == authorizations

  Index {
    announced,
    routes_by_block: announced.group_by(route => route.block),
    registry: Registry(authorizations),
  }
}

fn Index.judge(self, route: Announcement, period: Period) -> Finding {
  claim result.route == route
  claim is_right(result, @announced, @registry.all, period)

  // Nothing has a say about a route, or can carry its traffic, unless it holds the whole block.
  broader = holding(@routes_by_block, route.block)
  covering = @registry.covering(route.block)
  proof the_rest_is_irrelevant(route, broader, @announced, covering, @registry.all)
  Finding {
    route,
    now: standing(route, broader, covering, period.now),
    changes: changes(route, broader, covering, period),
  }
}

// Returns a finding for each announcement that's inside one of `blocks`, in order of address. The
// others get none, but they may still be fallbacks.
pub fn audit(
  announced: [Announcement],
  authorizations: [Authorization],
  period: Period,
  blocks: [Block] = address_spaces(),
) -> List<Finding> {
  claim is_permutation(result.map(finding => finding.route), inside(announced, blocks))
  claim every finding in result { is_right(finding, announced, authorizations, period) }

  index = Index.new(announced, authorizations)
  region = Region(blocks)
  var in_order = announced.filter(route => region.contains(route.block))
  in_order.sort_by(route => (sort_key(route.block), route.origin))
  findings = in_order.map(route => index.judge(route, period))
  prove findings.map(finding => finding.route) == in_order
  findings
}

pub spec fn inside(announced: [Announcement], blocks: [Block]) -> [Announcement] {
  announced.filter(route => any_contains(blocks, route.block))
}

// The finding agrees with the whole of both listings, at every moment of the period.
pub spec fn is_right(
  finding: Finding,
  announced: [Announcement],
  authorizations: [Authorization],
  period: Period,
) -> Bool {
  route = finding.route
  finding.now == standing(route, announced, authorizations, period.now)
    and every change in finding.changes {
      period.has(change.at)
        and change.before == standing(route, announced, authorizations, change.at - 1us)
        and change.after == standing(route, announced, authorizations, change.at)
        and change.after != change.before
    }
    and every at: Moment {
      if period.has(at)
          and standing(route, announced, authorizations, at)
            != standing(route, announced, authorizations, at - 1us) {
        any change in finding.changes { change.at == at }
      }
    }
}

// A route that needs no attention never conflicts in the period, and stays valid if it is now.
pub proof fn silence_is_safe(
  finding: Finding,
  announced: [Announcement],
  authorizations: [Authorization],
  period: Period,
  at: Moment,
) {
  require is_right(finding, announced, authorizations, period), not finding.needs_attention()
  require period.now <= at <= period.until
  decreases (at - period.now).micros()

  claim status(finding.route, authorizations, at) is :valid | :uncovered
  claim if status(finding.route, authorizations, period.now) is :valid {
    status(finding.route, authorizations, at) is :valid
  }

  if at > period.now {
    silence_is_safe(finding, announced, authorizations, period, at - 1us)
  }
}

// The route conflicts at this moment, or has just stopped being valid.
spec fn is_in_trouble(route: Announcement, authorizations: [Authorization], at: Moment) -> Bool {
  match status(route, authorizations, at) {
    :too_specific | :wrong_origin => true
    :uncovered => status(route, authorizations, at - 1us) is :valid
    :valid => false
  }
}

// There's no false alarm, and no trouble without one.
pub proof fn attention_means_trouble(
  finding: Finding,
  announced: [Announcement],
  authorizations: [Authorization],
  period: Period,
) {
  require is_right(finding, announced, authorizations, period)

  claim finding.needs_attention()
    == (status(finding.route, authorizations, period.now) is :too_specific | :wrong_origin
      or any at: Moment {
        period.has(at) and is_in_trouble(finding.route, authorizations, at)
      })

  if finding.needs_attention() {
    // A route can't change from uncovered to uncovered, so it was valid or conflicting before.
    prove every change in finding.changes {
      if change.after.status is :uncovered {
        change.after.fallback is none and (change.before.status is not :uncovered)
      }
    } by {
      uncovered_has_no_fallback(finding.route, announced, authorizations, change.at)
    }
  } else {
    prove every at: Moment {
      if period.has(at) { not is_in_trouble(finding.route, authorizations, at) }
    } by {
      silence_is_safe(finding, announced, authorizations, period, at)
    }
  }
}
