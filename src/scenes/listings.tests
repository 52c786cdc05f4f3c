// What the command does when a feed has a gap, or a listing is doubtful.
import server/scenarios { CommandResult, Peers }
import /src/main { with_servers }
import /src/replies {
  change, growing_feed, listing_of, other, own, page, route, snapshot, with_fields, zero,
}
import ./runs { gave_up, routewatch, routewatch_given, says_all_is_well, says_route_is_valid }
import ./servers { calls_to, healthy_servers, plan_bodies }

with scenarios, Peers = healthy_servers()

test "a gap anywhere in the registry's feed is mended by a reload" {
  with_servers(() => {
    lost = each(1..=3)
    Peers.registry.lost = lost
    run = routewatch()
    expect says_all_is_well(run)
    expect run.stderr
      == "reloading the registry, since the change after serial {lost - 1} is missing\n"
  })
}

test "so is a gap in the collector's feed" {
  with_servers(() => {
    Peers.collector.lost = each(1..=2)
    expect says_all_is_well(routewatch())
  })
}

test "while the registry has a gap, nothing is called invalid" {
  with_servers(() => {
    Peers.registry.lost = 1
    Peers.registry.republishes = false
    run = routewatch()
    expect gave_up(run)
    expect run.stderr.contains("routewatch: the registry still has a gap after 3 reloads")
  })
}

test "the reloads wait 0, 2 and 4 s for the server to publish a newer snapshot" {
  with_servers(() => {
    Peers.registry.lost = 1
    Peers.registry.republishes = false
    expect gave_up(routewatch())

    loads = Peers.requests.filter(it => it.peer == "registry" and it.route is ["GET", "snapshot"])
    expect loads.map(load => (load.at - loads[0].at).seconds()) == [0, 0, 2, 6]
  })
}

const first_copy = with_fields(own, `"id":1`)
const second_copy = with_fields(own, `"id":2`)

const losing_a_copy: List<Text> = [
  snapshot(1, [other, first_copy, second_copy]),
  page(2, [change(2, removed: [first_copy])]),
]

test "a route stays valid when one of two copies of its authorization is removed" {
  with_servers(() => {
    run = routewatch_given("registry", losing_a_copy + [snapshot(2, [other, second_copy]), page(2)])
    expect says_route_is_valid(run)
    expect run.stderr
      == "reloading the registry, since change 2 removes an entry that's listed more than once\n"
  })
}

test "a route stays in the report when one of two peers withdraws it" {
  with_servers(() => {
    (first, second) = (with_fields(route, `"peer":1`), with_fields(route, `"peer":2`))
    run = routewatch_given("collector", [
      snapshot(1, [first]),
      page(3, [change(2, added: [second])]),
      page(3, [change(3, removed: [first])]),
      snapshot(3, [second]),
      page(3),
    ])
    expect says_route_is_valid(run)
    expect run.stderr
      == "reloading the collector, since change 3 removes an entry that's listed more than once\n"
  })
}

test "there's no report if every load loses one of two copies" {
  with_servers(() => {
    run = routewatch_given("registry", List.filled(4, losing_a_copy).flat_map(load => load))
    expect gave_up(run) and run.stderr.count("reloading the registry") == 3
  })
}

fn removing_own_twice(added: [Text] = []) -> List<Text> {
  [snapshot(1, [own, zero]), page(2, [change(2, removed: [own, own], added)])]
}

test "a change that removes an authorization twice is a gap, even if it adds it back" {
  with_servers(() => {
    gap = removing_own_twice(added: if each(false, true) { [own] } else { [] })
    run = routewatch_given("registry", gap + [snapshot(2, [own, zero]), page(2)])
    expect says_route_is_valid(run)
    expect run.stderr
      == "reloading the registry, since change 2 removes an entry that isn't listed\n"
  })
}

test "there's no report if every load meets such a change" {
  with_servers(() => {
    run = routewatch_given("registry", List.filled(4, removing_own_twice()).flat_map(load => load))
    expect gave_up(run) and run.stderr.count("reloading the registry") == 3
  })
}

test "a conflicting route isn't dropped by a change that withdraws it for two peers" {
  with_servers(() => {
    south = `{"block":"10.2.0.0/16","origin":64502}`
    removed = [with_fields(south, `"peer":1`), with_fields(south, `"peer":2`)]
    plan_bodies("registry", listing_of([own, zero]))
    plan_bodies("collector", [
      snapshot(1, [route, south]),
      page(2, [change(2, removed)]),
      snapshot(2, [route, south]),
      page(2),
    ])
    run = routewatch()
    expect calls_to("collector").size == 4 and calls_to("registry").size == 2
    expect run.exit_code == 1 and run.stdout.contains("Conflicting:\n  10.2.0.0/16  AS64502")
    expect run.stderr
      == "reloading the collector, since change 2 removes an entry that isn't listed\n"
  })
}

test "a doubled entry that nothing removes causes no reload" {
  with_servers(() => {
    run = routewatch_given("registry", listing_of([other, first_copy, second_copy]))
    expect says_route_is_valid(run) and run.stderr == ""
  })
}

test "a change that only a later page mentions is read" {
  with_servers(() => {
    run = routewatch_given("registry", [
      snapshot(1, [other]),
      page(3, [change(2)]),
      page(4, [change(3)]),
      page(4, [change(4, added: [own])]),
    ])
    expect says_route_is_valid(run) and run.stderr == ""
    expect run.stdout.contains("registry serial 4)")
  })
}

test "a feed that's still ahead after ten more rounds gives a report and a warning" {
  with_servers(() => {
    (server, entry) = each(("collector", route), ("registry", own))
    run = routewatch_given(server, [snapshot(1, [entry])] + growing_feed())
    expect says_route_is_valid(run) and run.stdout.contains("{server} serial 13")
    expect run.stderr == "the {server} was read to serial 13, but its feed has reached 14\n"
  })
}

test "an empty listing gives an error, with no report and no reload" {
  with_servers(() => {
    (server, entry) = each(("collector", route), ("registry", own))
    emptied: List<Text> = [snapshot(1, [entry]), page(2, [change(2, removed: [entry])])]
    expect routewatch_given(server, each(listing_of([]), emptied))
      == CommandResult { exit_code: 3, stderr: "routewatch: the {server}'s listing is empty\n" }
  })
}

test "an empty snapshot is fine if the feed adds to it" {
  with_servers(() => {
    (server, entry) = each(("collector", route), ("registry", own))
    run = routewatch_given(server, [snapshot<Text>(1, []), page(2, [change(2, added: [entry])])])
    expect says_route_is_valid(run) and run.stderr == ""
  })
}

test "a listing that's empty when its rounds run out gives no report either" {
  with_servers(() => {
    run = routewatch_given(each("collector", "registry"), [snapshot<Text>(1, [])] + growing_feed())
    expect gave_up(run) and run.stderr.contains("listing is empty")
  })
}

test "a collector that gives an authorization anywhere is refused" {
  with_servers(() => {
    replies: List<Text> = each(
      [snapshot(1, [own])],
      [snapshot(1, [route, other])],
      [snapshot(1, [route]), page(2, [change(2, added: [own])])],
      [snapshot(1, [route]), page(2, [change(2, removed: [own])])],
    )
    run = routewatch_given("collector", replies)
    expect gave_up(run) and run.stderr.starts_with("routewatch: can't read the collector")
    expect run.stderr.contains("looks like an authorization")
  })
}

test "a route with a max_length and no dates is still a route" {
  with_servers(() => {
    run = routewatch_given("collector", listing_of([with_fields(route, `"max_length":24`)]))
    expect says_route_is_valid(run) and run.stderr == ""
  })
}
