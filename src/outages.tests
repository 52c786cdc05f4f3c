import ./model { Subnet, World, last_day }
import ./routes { Authorization }
import ./samples { announced, authorized, block, day, surveyed }

// Follows one address from day to day.
fn model_outages(world: World, networks: [Asn], address: Int) -> List<Outage> {
  days = List.filled_by(last_day + 1, number => number)
  days.chunks_by(number => world.trouble(networks, address, number)).filter_map(run => {
    trouble = try world.trouble(networks, address, run[0])
    expires = min(day(run[0] + run.size), day(last_day) + 1us)
    Outage { trouble, span: Span { starts: day(run[0]), expires } }
  })
}

test "the losses are the model's outages, in the largest blocks that share them" (world: World) {
  for networks in [List.filled(1, Asn(1)), [2], [1, 2]] {
    by_address = List.filled_by(8, address => model_outages(world, networks, address))
    var expected = Set<Loss>()
    for around in 0..8 {
      for outage in by_address[around] {
        for depth in 0..=3 {
          subnet = Subnet { around, depth }
          if subnet.addresses().all(other => by_address[other].has(outage)) {
            expected.add(Loss { block: subnet.real(), outage })
            break
          }
        }
      }
    }

    own = world.routes.filter(route => networks.has(route.origin)).map(route => route.real().block)
    found = losses(own, Set.of(networks), Routing(world.real()))
    expect Set.of(found) == expected
    expect found.size == expected.size
  }
}

// Returns the losses of AS1 before day 30, where a route conflicts unless it's valid.
fn losses_given(routes: [Announcement], permits: [Authorization]) -> List<Loss> {
  var survey = surveyed(routes, permits + [authorized("10.0.0.0/8", 8, 0)])
  survey.period.until = day(30) - 1us
  routing = Routing(survey)
  losses(routes.filter(it => it.origin == 1).map(it => it.block), Set.of([Asn(1)]), routing)
}

fn lost(text: Str, trouble: Trouble, starts: Moment, expires: Moment) -> Loss {
  Loss { block: block(text), outage: Outage { trouble, span: Span { starts, expires } } }
}

test "an outage of one microsecond is found" {
  first = authorized("10.1.0.0/16", 16, 1, expires: 2)
  second = Authorization { ..first, starts: day(2) + 1us, expires: day(99) }
  expect losses_given([announced("10.1.0.0/16", 1)], [first, second])
    == [lost("10.1.0.0/16", :unreachable, day(2), day(2) + 1us)]
}

test "traffic that moves between one network's routes is in a single outage" {
  routes = [announced("10.1.0.0/16", 1), announced("10.0.0.0/12", 9), announced("10.0.0.0/8", 9)]
  permits = [
    authorized("10.0.0.0/12", 12, 9, expires: 5),
    authorized("10.0.0.0/8", 8, 9, expires: 7),
  ]
  expect losses_given(routes, permits) == [
    lost("10.1.0.0/16", :diverted(9), day(0), day(7)),
    lost("10.1.0.0/16", :unreachable, day(7), day(30)),
  ]
}

test "a stranger's more specific route saves its addresses only while it's accepted" {
  routes = [announced("10.1.0.0/16", 1), announced("10.1.0.0/17", 9)]
  expect losses_given(routes, [authorized("10.1.0.0/17", 17, 9, expires: 5)]) == [
    lost("10.1.0.0/17", :unreachable, day(5), day(30)),
    lost("10.1.128.0/17", :unreachable, day(0), day(30)),
  ]
}
