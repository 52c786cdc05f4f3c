import ./audit { audit }
import ./model { Route, Subnet, World, last_day }
import ./routes { Authorization, Status }
import ./samples { announced, authorized, block, surveyed }

fn counted(texts: [Str]) -> Text {
  addresses = count_addresses(texts.map(text => block(text)))
  "{addresses.v4} and {addresses.v6}"
}

test "overlapping blocks count once" {
  expect counted([]) == "0 and 0"
  expect counted(["10.0.1.0/24", "10.0.0.0/24", "10.0.0.0/16", "10.0.0.0/16"]) == "65536 and 0"
  expect counted(["10.0.1.0/24", "10.0.0.0/24", "10.0.2.7/32"]) == "513 and 0"
  expect counted(["2001:db8::/64", "2001:db8::8000:0:0:0/65"]) == "0 and 18446744073709551616"
}

test "all of the addresses that there are can be counted" {
  expect counted(["::/0", "255.255.255.255/32", "0.0.0.0/0", "::ffff:0:0/96"])
    == "4294967296 and 340282366920938463463374607431768211456"
}

fn ipv4(count: Int) -> Addresses { Addresses { v4: Nat.from_u64(u64(count)), v6: Nat.zero() } }

test "addresses that pass from one valid route to another aren't lost" {
  routes = [announced("10.0.0.0/23", 1), announced("10.0.0.0/24", 1)]
  registry: List<Authorization> = [
    authorized("10.0.0.0/23", 23, 1, expires: 2),
    authorized("10.0.0.0/24", 24, 1, starts: 2),
  ]
  expect totals(audit(surveyed(routes, registry, last_day))).losing_valid_route == ipv4(256)
}

test "a valid route outside the blocks carries their addresses, until it expires" {
  routes = [announced("10.0.0.0/8", 1), announced("10.1.2.0/24", 2)]
  (expires, lost) = each((2, 256), (100, 0))
  registry = [authorized("10.0.0.0/8", 8, 1, expires: expires)]
  sums = totals(audit(surveyed(routes, registry, last_day), [block("10.1.0.0/16")]))
  expect sums.announced.addresses == ipv4(256) and sums.valid.addresses == ipv4(0)
  expect sums.without_valid_route == ipv4(0) and sums.losing_valid_route == ipv4(lost)
}

// Asks about each of the model's addresses in turn.
fn addresses_of(routes: [Route]) -> List<Int> {
  List
    .filled_by(8, i => i)
    .filter(address => routes.any(route => route.subnet.addresses().has(address)))
}

fn model_tally(world: World, reported: [Route], is_wanted: fn(Status) -> Bool) -> Tally {
  routes = reported.filter(route => is_wanted(world.status(route, 0)))
  Tally { routes: routes.size, addresses: ipv4(addresses_of(routes).size) }
}

fn model_totals(world: World, reported: [Route]) -> Totals {
  valid_on = List.filled_by(last_day + 1, number => {
    addresses_of(world.routes.filter(route => world.status(route, number) is :valid))
  })

  all = addresses_of(reported)
  Totals {
    announced: model_tally(world, reported, _ => true),
    valid: model_tally(world, reported, status => status is :valid),
    conflicting: model_tally(world, reported, status => status is :too_specific | :wrong_origin),
    uncovered: model_tally(world, reported, status => status is :uncovered),
    without_valid_route: ipv4(all.count(address => not valid_on[0].has(address))),
    losing_valid_route: ipv4(
      all.count(address => valid_on[0].has(address) and valid_on.any(on => not on.has(address)))
    ),
  }
}

test "the totals match the model" (world: World) {
  expect totals(audit(world.real())) == model_totals(world, world.routes)
}

test "so do the totals of the routes inside some blocks" (
  world: World,
  first: Subnet,
  second: Subnet,
) {
  expect totals(audit(world.real(), [first.real(), second.real()]))
    == model_totals(world, world.inside([first, second]))
}
