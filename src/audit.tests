import ./model { Route, Subnet, World, last_day }
import ./samples { announced, authorized, day, surveyed }

test "findings are in order of address, with IPv4 first" {
  ordered: List<Announcement> = [
    announced("9.0.0.0/8", 9),
    announced("10.0.0.0/8", 2),
    announced("10.0.0.0/8", 10),
    announced("10.0.0.0/16", 1),
    announced("::/0", 1),
    announced("2001:db8::/128", 2),
    announced("2001:db8::1/128", 1),
  ]
  findings = audit(surveyed(ordered.reversed(), [], days: 1))
  expect findings.map(finding => finding.route) == ordered
}

fn needs_attention_with(registry: [Authorization]) -> Bool {
  audit(surveyed([announced("10.1.0.0/16", 1)], registry))[0].needs_attention()
}

test "a route that's uncovered, or only becomes valid, needs no attention" {
  expect not needs_attention_with([])
  expect not needs_attention_with([authorized("10.1.0.0/16", 16, 1, starts: 5)])
}

test "a route needs attention if it conflicts at any time, or loses a backing that it has yet to get" {
  own = authorized("10.1.0.0/16", 16, 1, starts: 5)
  expect needs_attention_with([
    own,
    authorized("10.0.0.0/8", 8, each(u32(1), 2), starts: each(0, 4)),
  ])
  expect needs_attention_with([Authorization { ..own, expires: day(6) }])
}

fn model_finding(world: World, route: Route) -> Finding {
  days = List.filled_by(last_day + 1, number => {
    Standing { status: world.status(route, number), fallback: world.fallback(route, number) }
  })

  var expected = Finding { route: route.real(), now: days[0], changes: [] }
  for number in 1..=last_day {
    change = Change { at: day(number), before: days[number - 1], after: days[number] }
    if change.after != change.before { expected.changes.push(change) }
  }

  expected
}

test "the findings match the model on every day" (world: World) {
  findings = audit(world.real())
  expect findings.size == world.routes.size

  for route in world.routes { expect findings.has(model_finding(world, route)) }
}

test "just the routes inside some blocks get findings, which still go by all the routes" (
  world: World,
  blocks: List<Subnet>,
) {
  findings = audit(world.real(), blocks.map(subnet => subnet.real()))
  in_order = world.inside(blocks).sorted_by(route => {
    (route.subnet.addresses()[0], route.subnet.depth, route.origin)
  })

  expect findings == in_order.map(route => model_finding(world, route))
}
