import ./audit { audit }
import ./forecast { Period }
import ./model { World, last_day }
import ./routes { Announcement, Authorization, Status }
import ./samples { announced, authorized, block, day }

fn counted(texts: [Str]) -> Text {
  addresses = count_addresses(texts.map(text => block(text)))
  "{addresses.v4} and {addresses.v6}"
}

test "overlapping blocks count once" {
  expect counted([]) == "0 and 0"
  expect counted(["10.0.1.0/24", "10.0.0.0/24", "10.0.0.0/16", "10.0.0.0/16"]) == "65536 and 0"
  expect counted(["10.0.1.0/24", "10.0.0.0/24", "10.0.2.7/32"]) == "513 and 0"
  expect counted(["2001:db8::/64", "2001:db8::8000:0:0:0/65"]) == "0 and 18446744073709551616"
}

test "all of the addresses that there are can be counted" {
  expect counted(["::/0", "255.255.255.255/32", "0.0.0.0/0", "::ffff:0:0/96"])
    == "4294967296 and 340282366920938463463374607431768211456"
}

fn totals_of(routes: [Announcement], registry: [Authorization]) -> Totals {
  totals(audit(routes, registry, Period { now: day(0), until: day(last_day) }))
}

fn ipv4(count: Int) -> Addresses { Addresses { v4: Nat.from_u64(u64(count)), v6: Nat.zero() } }

test "addresses that pass from one valid route to another aren't lost" {
  routes = [announced("10.0.0.0/23", 1), announced("10.0.0.0/24", 1)]
  registry: List<Authorization> = [
    authorized("10.0.0.0/23", 23, 1, expires: 2),
    authorized("10.0.0.0/24", 24, 1, starts: 2),
  ]
  expect totals_of(routes, registry).losing_valid_route == ipv4(256)
}

// Asks about each of the model's addresses in turn.
fn addresses_with(world: World, number: Int, is_wanted: fn(Status) -> Bool) -> List<Int> {
  List.filled_by(8, i => i).filter(address => world.routes.any(route => {
    route.span.addresses().has(address) and is_wanted(world.status(route, number))
  }))
}

fn model_tally(world: World, is_wanted: fn(Status) -> Bool) -> Tally {
  Tally {
    routes: world.routes.count(route => is_wanted(world.status(route, 0))),
    addresses: ipv4(addresses_with(world, 0, is_wanted).size),
  }
}

test "the totals match the model" (world: World) {
  valid_on =
    List.filled_by(last_day + 1, number => addresses_with(world, number, it => it is :valid))
  all = addresses_with(world, 0, _ => true)
  expect totals_of(world.routes.map(route => route.real()), world.permits.map(each => each.real()))
    == Totals {
      announced: model_tally(world, _ => true),
      valid: model_tally(world, status => status is :valid),
      conflicting: model_tally(world, status => status is :too_specific | :wrong_origin),
      uncovered: model_tally(world, status => status is :uncovered),
      without_valid_route: ipv4(all.count(address => not valid_on[0].has(address))),
      losing_valid_route: ipv4(
        valid_on[0].count(address => valid_on.any(on => not on.has(address)))
      ),
    }
}
