// Why the groups of findings hold just the addresses that the listings say they should.
part of totals

spec fn is_audit(findings: [Finding], survey: Survey, blocks: [Block]) -> Bool {
  opaque
  is_permutation(findings.map(finding => finding.route), inside(survey.announced, blocks))
    and every finding in findings { is_right(finding, survey) }
}

proof fn findings_are_the_routes(findings: [Finding], survey: Survey, blocks: [Block]) {
  require is_audit(findings, survey, blocks)

  claim every route in survey.announced {
    if any_contains(blocks, route.block) {
      any finding in findings { finding.route == route }
    }
  } by {
    has_a_finding(route, findings, inside(survey.announced, blocks))
  }

  claim every finding in findings {
    survey.announced.has(finding.route) and any_contains(blocks, finding.route.block)
  } by {
    has_a_finding(finding.route, findings, inside(survey.announced, blocks))
  }

  claim every finding in findings {
    finding.now.status == status(finding.route, survey.authorizations, survey.period.now)
  }
}

proof fn groups_by_status(
  findings: [Finding],
  survey: Survey,
  blocks: [Block],
  family: Family,
  address: Int,
) {
  require is_audit(findings, survey, blocks)

  claim Group.announced.holds(findings, family, address)
    == is_announced(survey, blocks, family, address)
  claim Group.valid.holds(findings, family, address)
    == has_status(survey, blocks, :valid, family, address)
  claim Group.uncovered.holds(findings, family, address)
    == has_status(survey, blocks, :uncovered, family, address)
  claim Group.conflicting.holds(findings, family, address)
    == (has_status(survey, blocks, :too_specific, family, address)
      or has_status(survey, blocks, :wrong_origin, family, address))

  findings_are_the_routes(findings, survey, blocks)
}

// Nothing happens between the changes, so a lasting route is never without a valid route.
proof fn lasts_until(finding: Finding, survey: Survey, at: Moment) {
  require is_right(finding, survey), always_has_valid_route(finding)
  require at == survey.period.now or survey.period.has(at)
  decreases (at - survey.period.now).micros()

  claim survey.standing(finding.route, at).has_valid_route()

  if at > survey.period.now { lasts_until(finding, survey, at - 1us) }
}

proof fn a_valid_route_has_its_addresses(
  route: Announcement,
  survey: Survey,
  at: Moment,
  family: Family,
  address: Int,
) {
  require survey.announced.has(route), route.block.has(family, address)
  require survey.standing(route, at).has_valid_route()

  claim is_carried(survey, at, family, address)

  if survey.standing(route, at).fallback is some(other) {
    all_or_none(other.block, route.block, family, address)
  }
}

spec fn is_narrowest(route: Announcement, survey: Survey, family: Family, address: Int) -> Bool {
  route.block.has(family, address) and every other in survey.announced {
    if other.block.has(family, address) {
      other.block.prefix_length() <= route.block.prefix_length()
    }
  }
}

// A route that's narrower than one inside the blocks is inside them too.
proof fn the_narrowest_has_a_finding(
  findings: [Finding],
  survey: Survey,
  blocks: [Block],
  family: Family,
  address: Int,
) {
  require is_audit(findings, survey, blocks), Group.announced.holds(findings, family, address)

  claim any finding in findings { is_narrowest(finding.route, survey, family, address) }

  findings_are_the_routes(findings, survey, blocks)
  holders = survey.announced.filter(route => route.block.has(family, address))
  if findings.first_where(each => each.route.block.has(family, address)) is some(finding) {
    prove holders.has(finding.route)
    if holders.max_by(route => route.block.prefix_length()) is some(narrowest) {
      prove survey.announced.has(narrowest) and is_narrowest(narrowest, survey, family, address)
      all_or_none(finding.route.block, narrowest.block, family, address)
      holders_nest(narrowest.block)
      prove any_contains(blocks, narrowest.block)
    }
  }
}

// Every route that has the address holds the narrowest one, so it could be that one's fallback.
proof fn the_narrowest_sees_them_all(
  route: Announcement,
  survey: Survey,
  at: Moment,
  family: Family,
  address: Int,
) {
  require is_narrowest(route, survey, family, address)
  require is_carried(survey, at, family, address)

  claim survey.standing(route, at).has_valid_route()

  if survey.announced.first_where(
    other => other.block.has(family, address) and status(other, survey.authorizations, at) is :valid
  ) is some(other) {
    all_or_none(other.block, route.block, family, address)
  }
}

proof fn carried_by_the_listings(
  findings: [Finding],
  survey: Survey,
  blocks: [Block],
  family: Family,
  address: Int,
) {
  require is_audit(findings, survey, blocks)

  claim Group.carried.holds(findings, family, address)
    == (Group.announced.holds(findings, family, address)
      and is_carried(survey, survey.period.now, family, address))

  findings_are_the_routes(findings, survey, blocks)
  if findings.first_where(each => Group.carried.has(each) and each.route.block.has(family, address))
      is some(finding) {
    prove is_right(finding, survey)
    a_valid_route_has_its_addresses(finding.route, survey, survey.period.now, family, address)
  } else if Group.announced.holds(findings, family, address)
      and is_carried(survey, survey.period.now, family, address) {
    the_narrowest_has_a_finding(findings, survey, blocks, family, address)
    if findings.first_where(each => is_narrowest(each.route, survey, family, address))
        is some(narrowest) {
      prove is_right(narrowest, survey)
      the_narrowest_sees_them_all(narrowest.route, survey, survey.period.now, family, address)
    }
  }
}

proof fn lasting_is_never_lost(
  findings: [Finding],
  survey: Survey,
  blocks: [Block],
  family: Family,
  address: Int,
) {
  require is_audit(findings, survey, blocks), Group.lasting.holds(findings, family, address)

  claim not is_losing(survey, blocks, family, address)

  findings_are_the_routes(findings, survey, blocks)
  if findings.first_where(each => Group.lasting.has(each) and each.route.block.has(family, address))
      is some(finding) {
    prove every at: Moment {
      if survey.period.has(at) { is_carried(survey, at, family, address) }
    } by {
      lasts_until(finding, survey, at)
      a_valid_route_has_its_addresses(finding.route, survey, at, family, address)
    }
  }
}

proof fn never_lost_is_lasting(
  findings: [Finding],
  survey: Survey,
  blocks: [Block],
  family: Family,
  address: Int,
) {
  require is_audit(findings, survey, blocks), Group.carried.holds(findings, family, address)
  require not is_losing(survey, blocks, family, address)

  claim Group.lasting.holds(findings, family, address)

  findings_are_the_routes(findings, survey, blocks)
  carried_by_the_listings(findings, survey, blocks, family, address)
  the_narrowest_has_a_finding(findings, survey, blocks, family, address)
  if findings.first_where(each => is_narrowest(each.route, survey, family, address))
      is some(narrowest) {
    route = narrowest.route
    prove is_right(narrowest, survey)
    the_narrowest_sees_them_all(route, survey, survey.period.now, family, address)
    prove every change in narrowest.changes { change.after.has_valid_route() } by {
      // Some valid route has the address at each change too, since it's never lost.
      the_narrowest_sees_them_all(route, survey, change.at, family, address)
    }
  }
}

proof fn counts_by_the_listings(
  findings: [Finding],
  survey: Survey,
  blocks: [Block],
  family: Family,
) {
  require is_audit(findings, survey, blocks)

  all = all_addresses(family)
  now = survey.period.now
  claim count_in(:announced, findings, family)
    == all.count(address => is_announced(survey, blocks, family, address))
  claim count_in(:valid, findings, family)
    == all.count(address => has_status(survey, blocks, :valid, family, address))
  claim count_in(:conflicting, findings, family) == all.count(address => {
    has_status(survey, blocks, :too_specific, family, address)
      or has_status(survey, blocks, :wrong_origin, family, address)
  })

  claim count_in(:uncovered, findings, family)
    == all.count(address => has_status(survey, blocks, :uncovered, family, address))
  claim count_outside(:carried, :announced, findings, family) == all.count(address => {
    is_announced(survey, blocks, family, address) and not is_carried(survey, now, family, address)
  })

  claim count_outside(:lasting, :carried, findings, family)
    == all.count(address => is_losing(survey, blocks, family, address))

  prove every address in all {
    Group.announced.holds(findings, family, address)
        == is_announced(survey, blocks, family, address)
      and Group.valid.holds(findings, family, address)
        == has_status(survey, blocks, :valid, family, address)
      and Group.uncovered.holds(findings, family, address)
        == has_status(survey, blocks, :uncovered, family, address)
      and Group.conflicting.holds(findings, family, address)
        == (has_status(survey, blocks, :too_specific, family, address)
          or has_status(survey, blocks, :wrong_origin, family, address))
      and Group.carried.holds(findings, family, address)
        == (is_announced(survey, blocks, family, address)
          and is_carried(survey, survey.period.now, family, address))
  } by {
    groups_by_status(findings, survey, blocks, family, address)
    carried_by_the_listings(findings, survey, blocks, family, address)
  }

  prove every address in all {
    is_losing(survey, blocks, family, address)
      == (Group.carried.holds(findings, family, address)
        and not Group.lasting.holds(findings, family, address))
  } by {
    if Group.lasting.holds(findings, family, address) {
      lasting_is_never_lost(findings, survey, blocks, family, address)
    } else if Group.carried.holds(findings, family, address)
        and not is_losing(survey, blocks, family, address) {
      never_lost_is_lasting(findings, survey, blocks, family, address)
    }
  }
}
