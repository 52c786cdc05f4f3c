// These tests run the real main against two fake servers, on a simulated network and clock.
// scenes/ has more of them, with a file for each subject.
import server/scenarios { CommandResult, Peers, peer_address, set_peer }
import ./routes { Authorization }
import ./samples { announced, authorized, day }
import ./scenes/runs { all_is_well, gave_up, routewatch, says_all_is_well }
import ./scenes/servers { healthy_servers }

with scenarios, Peers = healthy_servers()

pub fn with_servers(scene: fn()) {
  for name in ["collector", "registry"] { _ = peer_address(name) }  // This creates the server.
  scenarios.run(main, autostart: false, scene)
}

test "both listings are caught up before anything is judged" {
  with_servers(() => {
    expect routewatch() == CommandResult { stdout: "As of 2027-03-01T09:00:00Z {all_is_well}" }
  })
}

test "the collector is read to its end before the registry is asked anything" {
  with_servers(() => {
    Peers.collector.lost = 2
    expect says_all_is_well(routewatch())

    var asked = Peers.requests.map(request => request.peer)
    asked.dedup()
    expect asked == ["collector", "registry"]
  })
}

test "an authorization that starts while the listings are being read is in force" {
  with_servers(() => {
    // Until it starts, the route conflicts with the /16. The registry's four replies take 40 s.
    late = Authorization { ..authorized("10.1.2.0/24", 24, 2), starts: day(0) + 35s }
    Peers.registry.changes[0].added = [late]
    set_peer("registry", :slow(10s))
    expect routewatch() == CommandResult { stdout: "As of 2027-03-01T09:00:40Z {all_is_well}" }
  })
}

test "an expiry in the period needs attention" {
  with_servers(() => {
    expect routewatch("--days {each(0, 99)}").exit_code == 0

    run = routewatch("--days {each(100, Int.max_value())}")
    expect run.exit_code == 1
    expect run.stdout.contains("2027-06-09T09:00:00Z  10.1.0.0/16  AS1  valid -> uncovered")
  })
}

test "a route that only becomes valid is reported, and needs no attention" {
  with_servers(() => {
    Peers.collector.first.push(announced("192.0.2.0/24", 4))
    Peers.registry.first.push(authorized("192.0.2.0/24", 24, 4, starts: 5))
    run = routewatch()
    expect run.exit_code == 0
    expect run.stdout.contains("2027-03-06T09:00:00Z  192.0.2.0/24  AS4  uncovered -> valid")
  })
}

test "whatever fails, there's the right report or an error" {
  with_servers(() => {
    Peers.registry.lost = 1
    run = simulate(() => routewatch())
    if run.stderr.contains(`routewatch: the report is incomplete: "standard output"`) {
      expect run.exit_code == 4
    } else if run.exit_code == 137 {
      // The simulation killed the program, either before it printed or after.
      expect run.stdout.is_empty() or run.stdout.ends_with(all_is_well)
    } else {
      expect says_all_is_well(run) or gave_up(run)
    }
  })
}
