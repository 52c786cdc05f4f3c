// Judges announcements against the whole registry.
part proofs/audit

import ./blocks {
  Block, Region, address_spaces, any_contains, holding, one_holder_of_each_length, sort_key,
}
import ./forecast { Change, changes }
import ./registry { Registry, are_covering }
import ./routes { Announcement, Authorization, status }
import ./standing { Standing, standing }
import ./survey { Survey }

pub data Finding { route: Announcement, now: Standing, changes: List<Change> }

// A route that's uncovered and stays so has no backing to lose, and routers still accept it.
pub fn Finding.needs_attention(self) -> Bool {
  @now.status.is_conflicting() or @changes.any(change => change.after.status is not :valid)
}

// A survey, and its entries filed by block.
type Index {
  survey: read Survey,
  routes_by_block: Map<Block, List<Announcement>>,
  registry: Registry,
}
  claim files_routes(@routes_by_block, @survey.announced)
  claim @registry.all == @survey.authorizations

fn Index.new(survey: Survey) -> Index {
  claim result.survey == survey

  Index {
    survey,
    routes_by_block: survey.announced.group_by(route => route.block),
    registry: Registry(survey.authorizations),
  }
}

fn Index.judge(self, route: Announcement) -> Finding {
  claim result.route == route
  claim is_right(result, @survey)

  // Nothing has a say about a route, or can carry its traffic, unless it holds the whole block.
  broader = holding(@routes_by_block, route.block)
  covering = @registry.covering(route.block)
  proof the_rest_is_irrelevant(route, broader, @survey.announced, covering, @survey.authorizations)
  Finding {
    route,
    now: standing(route, broader, covering, @survey.period.now),
    changes: changes(route, broader, covering, @survey.period),
  }
}

// Returns a finding for each announcement that's inside one of `blocks`, in order of address. The
// others get none, but they may still be fallbacks.
pub fn audit(survey: Survey, blocks: [Block] = address_spaces()) -> List<Finding> {
  claim is_permutation(result.map(finding => finding.route), inside(survey.announced, blocks))
  claim every finding in result { is_right(finding, survey) }

  index = Index(survey)
  region = Region(blocks)
  var in_order = survey.announced.filter(route => region.contains(route.block))
  in_order.sort_by(route => (sort_key(route.block), route.origin))
  findings = in_order.map(route => index.judge(route))
  prove findings.map(finding => finding.route) == in_order
  findings
}

pub spec fn inside(announced: [Announcement], blocks: [Block]) -> [Announcement] {
  announced.filter(route => any_contains(blocks, route.block))
}

// The finding agrees with the whole of both listings, at every moment of the period.
pub spec fn is_right(finding: Finding, survey: Survey) -> Bool {
  route = finding.route
  finding.now == survey.standing(route, survey.period.now)
    and every change in finding.changes {
      survey.period.has(change.at)
        and change.before == survey.standing(route, change.at - 1us)
        and change.after == survey.standing(route, change.at)
        and change.after != change.before
    }
    and every at: Moment {
      if survey.period.has(at) and survey.standing(route, at) != survey.standing(route, at - 1us) {
        any change in finding.changes { change.at == at }
      }
    }
}

// A route that needs no attention never conflicts in the period, and stays valid if it is now.
pub proof fn silence_is_safe(finding: Finding, survey: Survey, at: Moment) {
  require is_right(finding, survey), not finding.needs_attention()
  require survey.period.now <= at <= survey.period.until
  decreases (at - survey.period.now).micros()

  claim status(finding.route, survey.authorizations, at) is :valid | :uncovered
  claim if status(finding.route, survey.authorizations, survey.period.now) is :valid {
    status(finding.route, survey.authorizations, at) is :valid
  }

  if at > survey.period.now { silence_is_safe(finding, survey, at - 1us) }
}

// The route conflicts at this moment, or has just stopped being valid.
spec fn is_in_trouble(route: Announcement, authorizations: [Authorization], at: Moment) -> Bool {
  match status(route, authorizations, at) {
    :too_specific | :wrong_origin => true
    :uncovered => status(route, authorizations, at - 1us) is :valid
    :valid => false
  }
}

// There's no false alarm, and no trouble without one.
pub proof fn attention_means_trouble(finding: Finding, survey: Survey) {
  require is_right(finding, survey)

  status_now = status(finding.route, survey.authorizations, survey.period.now)
  claim finding.needs_attention()
    == (status_now is :too_specific | :wrong_origin or any at: Moment {
      survey.period.has(at) and is_in_trouble(finding.route, survey.authorizations, at)
    })

  if finding.needs_attention() {
    // A route can't change from uncovered to uncovered, so it was valid or conflicting before.
    prove every change in finding.changes {
      if change.after.status is :uncovered {
        change.after.fallback is none and (change.before.status is not :uncovered)
      }
    } by {
      uncovered_has_no_fallback(finding.route, survey.announced, survey.authorizations, change.at)
    }
  } else {
    prove every at: Moment {
      if survey.period.has(at) { not is_in_trouble(finding.route, survey.authorizations, at) }
    } by {
      silence_is_safe(finding, survey, at)
    }
  }
}
