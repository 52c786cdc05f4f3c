// Why the groups of findings hold just the addresses that the listings say they should.
part of totals

spec fn is_audit(findings: [Finding], listings: Listings, period: Period) -> Bool {
  opaque
  is_permutation(
    findings.map(finding => finding.route),
    inside(listings.announced, listings.blocks),
  )
    and every finding in findings {
      is_right(finding, listings.announced, listings.authorizations, period)
    }
}

proof fn findings_are_the_routes(findings: [Finding], listings: Listings, period: Period) {
  require is_audit(findings, listings, period)

  claim every route in listings.announced {
    if any_contains(listings.blocks, route.block) {
      any finding in findings { finding.route == route }
    }
  } by {
    has_a_finding(route, findings, inside(listings.announced, listings.blocks))
  }

  claim every finding in findings {
    listings.announced.has(finding.route) and any_contains(listings.blocks, finding.route.block)
  } by {
    has_a_finding(finding.route, findings, inside(listings.announced, listings.blocks))
  }

  claim every finding in findings {
    finding.now.status == status(finding.route, listings.authorizations, period.now)
  }
}

proof fn groups_by_status(
  findings: [Finding],
  listings: Listings,
  period: Period,
  family: Family,
  address: Int,
) {
  require is_audit(findings, listings, period)

  claim Group.announced.holds(findings, family, address) == listings.announces(family, address)
  claim Group.valid.holds(findings, family, address)
    == listings.gives(:valid, period.now, family, address)
  claim Group.uncovered.holds(findings, family, address)
    == listings.gives(:uncovered, period.now, family, address)
  claim Group.conflicting.holds(findings, family, address)
    == (listings.gives(:too_specific, period.now, family, address)
      or listings.gives(:wrong_origin, period.now, family, address))

  findings_are_the_routes(findings, listings, period)
}

// Nothing happens between the changes, so a lasting route is never without a valid route.
proof fn lasts_until(finding: Finding, listings: Listings, period: Period, at: Moment) {
  require is_right(finding, listings.announced, listings.authorizations, period),
    always_has_valid_route(finding)
  require at == period.now or period.has(at)
  decreases (at - period.now).micros()

  claim standing(finding.route, listings.announced, listings.authorizations, at).has_valid_route()

  if at > period.now { lasts_until(finding, listings, period, at - 1us) }
}

proof fn a_valid_route_has_its_addresses(
  route: Announcement,
  listings: Listings,
  at: Moment,
  family: Family,
  address: Int,
) {
  require listings.announced.has(route), route.block.has(family, address)
  require standing(route, listings.announced, listings.authorizations, at).has_valid_route()

  claim listings.carries(at, family, address)

  if standing(route, listings.announced, listings.authorizations, at).fallback is some(other) {
    all_or_none(other.block, route.block, family, address)
  }
}

spec fn is_narrowest(
  route: Announcement,
  listings: Listings,
  family: Family,
  address: Int,
) -> Bool {
  route.block.has(family, address) and every other in listings.announced {
    if other.block.has(family, address) {
      other.block.prefix_length() <= route.block.prefix_length()
    }
  }
}

// A route that's narrower than one inside the blocks is inside them too.
proof fn the_narrowest_has_a_finding(
  findings: [Finding],
  listings: Listings,
  period: Period,
  family: Family,
  address: Int,
) {
  require is_audit(findings, listings, period), Group.announced.holds(findings, family, address)

  claim any finding in findings { is_narrowest(finding.route, listings, family, address) }

  findings_are_the_routes(findings, listings, period)
  holders = listings.announced.filter(route => route.block.has(family, address))
  if findings.first_where(each => each.route.block.has(family, address)) is some(finding) {
    prove holders.has(finding.route)
    if holders.max_by(route => route.block.prefix_length()) is some(narrowest) {
      prove listings.announced.has(narrowest) and is_narrowest(narrowest, listings, family, address)
      all_or_none(finding.route.block, narrowest.block, family, address)
      holders_nest(narrowest.block)
      prove any_contains(listings.blocks, narrowest.block)
    }
  }
}

// Every route that has the address holds the narrowest one, so it could be that one's fallback.
proof fn the_narrowest_sees_them_all(
  route: Announcement,
  listings: Listings,
  at: Moment,
  family: Family,
  address: Int,
) {
  require is_narrowest(route, listings, family, address)
  require listings.carries(at, family, address)

  claim standing(route, listings.announced, listings.authorizations, at).has_valid_route()

  if listings.announced.first_where(
    other => other.block.has(family, address)
      and status(other, listings.authorizations, at) is :valid
  ) is some(other) {
    all_or_none(other.block, route.block, family, address)
  }
}

proof fn carried_by_the_listings(
  findings: [Finding],
  listings: Listings,
  period: Period,
  family: Family,
  address: Int,
) {
  require is_audit(findings, listings, period)

  claim Group.carried.holds(findings, family, address)
    == (Group.announced.holds(findings, family, address)
      and listings.carries(period.now, family, address))

  findings_are_the_routes(findings, listings, period)
  if findings.first_where(each => Group.carried.has(each) and each.route.block.has(family, address))
      is some(finding) {
    prove is_right(finding, listings.announced, listings.authorizations, period)
    a_valid_route_has_its_addresses(finding.route, listings, period.now, family, address)
  } else if Group.announced.holds(findings, family, address)
      and listings.carries(period.now, family, address) {
    the_narrowest_has_a_finding(findings, listings, period, family, address)
    if findings.first_where(each => is_narrowest(each.route, listings, family, address))
        is some(narrowest) {
      prove is_right(narrowest, listings.announced, listings.authorizations, period)
      the_narrowest_sees_them_all(narrowest.route, listings, period.now, family, address)
    }
  }
}

proof fn lasting_is_never_lost(
  findings: [Finding],
  listings: Listings,
  period: Period,
  family: Family,
  address: Int,
) {
  require is_audit(findings, listings, period), Group.lasting.holds(findings, family, address)

  claim not listings.loses(period, family, address)

  findings_are_the_routes(findings, listings, period)
  if findings.first_where(each => Group.lasting.has(each) and each.route.block.has(family, address))
      is some(finding) {
    prove every at: Moment {
      if period.has(at) { listings.carries(at, family, address) }
    } by {
      lasts_until(finding, listings, period, at)
      a_valid_route_has_its_addresses(finding.route, listings, at, family, address)
    }
  }
}

proof fn never_lost_is_lasting(
  findings: [Finding],
  listings: Listings,
  period: Period,
  family: Family,
  address: Int,
) {
  require is_audit(findings, listings, period), Group.carried.holds(findings, family, address)
  require not listings.loses(period, family, address)

  claim Group.lasting.holds(findings, family, address)

  findings_are_the_routes(findings, listings, period)
  carried_by_the_listings(findings, listings, period, family, address)
  the_narrowest_has_a_finding(findings, listings, period, family, address)
  if findings.first_where(each => is_narrowest(each.route, listings, family, address))
      is some(narrowest) {
    route = narrowest.route
    prove is_right(narrowest, listings.announced, listings.authorizations, period)
    the_narrowest_sees_them_all(route, listings, period.now, family, address)
    prove every change in narrowest.changes { change.after.has_valid_route() } by {
      // Some valid route has the address at each change too, since it's never lost.
      the_narrowest_sees_them_all(route, listings, change.at, family, address)
    }
  }
}

proof fn counts_by_the_listings(
  findings: [Finding],
  listings: Listings,
  period: Period,
  family: Family,
) {
  require is_audit(findings, listings, period)

  all = all_addresses(family)
  now = period.now
  claim count_in(:announced, findings, family)
    == all.count(address => listings.announces(family, address))
  claim count_in(:valid, findings, family)
    == all.count(address => listings.gives(:valid, now, family, address))
  claim count_in(:conflicting, findings, family) == all.count(address => {
    listings.gives(:too_specific, now, family, address)
      or listings.gives(:wrong_origin, now, family, address)
  })

  claim count_in(:uncovered, findings, family)
    == all.count(address => listings.gives(:uncovered, now, family, address))
  claim count_outside(:carried, :announced, findings, family) == all.count(address => {
    listings.announces(family, address) and not listings.carries(now, family, address)
  })

  claim count_outside(:lasting, :carried, findings, family)
    == all.count(address => listings.loses(period, family, address))

  prove every address in all {
    Group.announced.holds(findings, family, address) == listings.announces(family, address)
      and Group.valid.holds(findings, family, address)
        == listings.gives(:valid, period.now, family, address)
      and Group.uncovered.holds(findings, family, address)
        == listings.gives(:uncovered, period.now, family, address)
      and Group.conflicting.holds(findings, family, address)
        == (listings.gives(:too_specific, period.now, family, address)
          or listings.gives(:wrong_origin, period.now, family, address))
      and Group.carried.holds(findings, family, address)
        == (listings.announces(family, address) and listings.carries(period.now, family, address))
  } by {
    groups_by_status(findings, listings, period, family, address)
    carried_by_the_listings(findings, listings, period, family, address)
  }

  prove every address in all {
    listings.loses(period, family, address)
      == (Group.carried.holds(findings, family, address)
        and not Group.lasting.holds(findings, family, address))
  } by {
    if Group.lasting.holds(findings, family, address) {
      lasting_is_never_lost(findings, listings, period, family, address)
    } else if Group.carried.holds(findings, family, address)
        and not listings.loses(period, family, address) {
      never_lost_is_lasting(findings, listings, period, family, address)
    }
  }
}
