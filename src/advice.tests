import ./audit { audit }
import ./model { World, last_day }
import ./samples { announced, authorized, block, day, member, surveyed }

fn every_member() -> List<Member> {
  [member("One", [1]), member("Two", [2]), member("Both", [1, 2])]
}

// Follows one route from day to day.
fn model_actions(world: World, route: model.Route) -> List<Line> {
  var lines = List<Line>()
  statuses = List.filled_by(last_day + 1, number => world.status(route, number))
  if statuses.find_where(status => status is not :uncovered) is some(first)
      and statuses[first] is not :valid {
    lines.push(Line {
      at: day(first),
      block: route.real().block,
      notice: :authorize_or_withdraw(route.origin),
    })
  }

  for number in 1..=last_day {
    if statuses[number - 1] is not :valid or statuses[number] is :valid { continue }

    for permit in world.permits {
      alone = World { routes: [], permits: [permit] }
      if alone.status(route, number - 1) is :valid {
        real = permit.real()
        lines.push(Line {
          at: day(number),
          block: real.block,
          notice: :renew(real.origin, real.max_length),
        })
      }
    }
  }

  lines
}

test "a member is told to do what the model says, once each" (world: World) {
  for each in every_member() {
    own = world.routes.filter(route => each.networks.has(route.origin))
    expected = Set.of(own.flat_map(route => model_actions(world, route)))
    found = advise([each], world.real())[0].lines.filter(line => line.notice is not :outage(_, _))
    expect Set.of(found) == expected
    expect found.size == expected.size
  }
}

test "a member is ok exactly when it has routes, and none needs attention" (world: World) {
  findings = audit(world.real())
  for each in every_member() {
    own = findings.filter(finding => each.networks.has(finding.route.origin))
    expect advise([each], world.real())[0].is_ok()
      == (own.size > 0 and not own.any(finding => finding.needs_attention()))
  }
}

test "a member's advice is the same alone as with others" (world: World) {
  (one, two) = (member("One", [1]), member("Two", [2]))
  expect advise([two, one], world.real())
    == advise([two], world.real()) + advise([one], world.real())
}

test "lines go by time, kind, block, network and max" {
  routes = [
    announced("10.1.0.0/16", 10),
    announced("10.1.0.0/16", 9),
    announced("9.0.0.0/8", 9),
    announced("::/0", 9),
  ]
  permits = [
    authorized("10.1.0.0/16", 16, 10, expires: 2),
    authorized("10.1.0.0/16", 24, 9, expires: 2),
    authorized("10.1.0.0/16", 16, 9, expires: 2),
    authorized("10.1.0.0/16", 24, 9, starts: 1, expires: 2),
    authorized("10.1.0.0/16", 20, 9, starts: 2, expires: 2),
    authorized("10.0.0.0/8", 16, 10, expires: 2),
    authorized("9.0.0.0/8", 8, 0, starts: 2, expires: last_day),
    authorized("::/0", 0, 9, expires: 1),
  ]
  lines = advise([member("North", [10, 9])], surveyed(routes, permits, last_day))[0].lines
  expect lines.map(line => (line.at, line.block, line.notice)) == [
    (day(1), block("::/0"), :renew(9, 0)),
    (day(2), block("10.0.0.0/8"), :renew(10, 16)),
    (day(2), block("10.1.0.0/16"), :renew(9, 16)),
    (day(2), block("10.1.0.0/16"), :renew(9, 24)),
    (day(2), block("10.1.0.0/16"), :renew(10, 16)),
    (day(2), block("9.0.0.0/8"), :authorize_or_withdraw(9)),
    (day(2), block("9.0.0.0/8"), :outage(:unreachable, day(last_day))),
  ]
}
