// These tests run the real main against two fake servers, on a simulated network and clock.
import json { Json }
import server/scenarios {
  Behavior, CommandResult, FakeResponse, PeerRequest, Peers, checkpoint, peer_address, run_command,
  set_peer, set_peer_behavior,
}
import ./listing { Delta, Page, Snapshot }
import ./routes { Announcement, Authorization }
import ./samples { announced, authorized, day }

with scenarios

// ## The fake servers

// The snapshot is at serial 0, and the feed gives one change at a time. It can't give the change
// `lost`, and once a reader has run into that, the server publishes a snapshot that includes it.
type FakeListing<T> {
  first: List<T>,
  changes: List<Delta<T>>,
  lost: Int? = none,
  republishes: Bool = true,
  snapshot_serial: Int = 0,
}

fn FakeListing.respond<T: Json + Copy + Owned + Equal>(
  edit self,
  request: PeerRequest,
) -> FakeResponse {
  if request.route is ["GET", "snapshot"] {
    var entries = copy @first
    for change in @changes[..@snapshot_serial] {
      entries.retain(entry => not change.removed.has(entry))
      entries.extend(change.added)
    }

    return FakeResponse {
      body: json.encode(Snapshot { session: "a", serial: @snapshot_serial, entries }),
    }
  }

  expect request.route is ["GET", "changes"]
  after = request.query["after"].to_int() else panic("the serial isn't a number")
  if @lost == after + 1 and @republishes { @snapshot_serial = after + 1 }

  var changes = @changes.filter(change => change.serial > after and @lost != change.serial)
  changes.truncate(1)
  FakeResponse { body: json.encode(Page { session: "a", latest: @changes.size, changes }) }
}

shared type Servers {
  collector: FakeListing<Announcement>,
  registry: FakeListing<Authorization>,
  requests: List<PeerRequest> = [],
  redirect: Int? = none,    // the status that sends the next request back to the same place
  hiccups: List<Int> = [],  // the status for each of the next requests, or 200 to answer it
}

Servers is Peers {
  fn respond(edit self, request: PeerRequest) -> FakeResponse {
    // A cache between us and the server could answer a reload with the listing that had the gap.
    expect request.header("cache-control") == "no-cache"

    @requests.push(request)
    if @redirect.take() is some(status) {
      return FakeResponse { status, headers: [("location", "/snapshot")] }
    }

    status = if @hiccups.is_empty() { 200 } else { @hiccups.remove(0) }
    if status != 200 { return FakeResponse { status } }

    if request.peer == "collector" {
      @collector.respond(request)
    } else {
      @registry.respond(request)
    }
  }
}

// Both routes end up valid until day 100. A reader that missed a change would find a conflict.
with Peers = Servers {
  collector: FakeListing {
    first: [announced("10.1.0.0/16", 1), announced("10.1.9.0/24", 9)],
    changes: [
      Delta { serial: 1, removed: [], added: [announced("10.1.2.0/24", 2)] },
      Delta { serial: 2, removed: [announced("10.1.9.0/24", 9)], added: [] },
    ],
  },
  registry: FakeListing {
    first: [authorized("10.1.0.0/16", 16, 7)],
    changes: [
      Delta { serial: 1, removed: [], added: [authorized("10.1.2.0/24", 24, 2)] },
      Delta { serial: 2, removed: [], added: [authorized("10.1.0.0/16", 16, 1)] },
      Delta { serial: 3, removed: [authorized("10.1.0.0/16", 16, 7)], added: [] },
    ],
  },
}

fn with_servers(scene: fn()) {
  for name in ["collector", "registry"] { _ = peer_address(name) }  // This creates the server.
  scenarios.run(main, autostart: false, scene)
}

fn routewatch(options: Str = "") -> CommandResult {
  run_command(
    "--collector {peer_address("collector")} --registry {peer_address("registry")} {options}"
  )
}

const all_is_well = """
  (collector serial 2, registry serial 3)

  Conflicting: none

  Uncovered: none

  Valid:
    10.1.0.0/16  AS1  valid
    10.1.2.0/24  AS2  valid

  Changes within 30 days: none

  Totals                                   Routes  IPv4 addresses  IPv6 addresses
  Announced                                     2          65,536               0
  Valid                                         2          65,536               0
  Conflicting                                   0               0               0
  Uncovered                                     0               0               0
  With no valid route now                                       0               0
  Losing every valid route within 30 days                       0               0

  """

fn says_all_is_well(run: CommandResult) -> Bool {
  run.exit_code == 0 and run.stdout.ends_with(all_is_well)
}

fn gave_up(run: CommandResult) -> Bool { run.exit_code == 3 and run.stdout.is_empty() }

// ## Tests

test "both listings are caught up before anything is judged" {
  with_servers(() => {
    expect routewatch() == CommandResult { stdout: "As of 2027-03-01T09:00:00Z {all_is_well}" }
  })
}

test "the collector is read to its end before the registry is asked anything" {
  with_servers(() => {
    Peers.collector.lost = 2
    expect says_all_is_well(routewatch())

    var asked = Peers.requests.map(request => request.peer)
    asked.dedup()
    expect asked == ["collector", "registry"]
  })
}

test "an authorization that starts while the listings are being read is in force" {
  with_servers(() => {
    // Until it starts, the route conflicts with the /16. The registry's four replies take 40 s.
    late = Authorization { ..authorized("10.1.2.0/24", 24, 2), starts: day(0) + 35s }
    Peers.registry.changes[0].added = [late]
    set_peer("registry", :slow(10s))
    expect routewatch() == CommandResult { stdout: "As of 2027-03-01T09:00:40Z {all_is_well}" }
  })
}

test "an expiry in the period needs attention" {
  with_servers(() => {
    expect routewatch("--days {each(0, 99)}").exit_code == 0

    run = routewatch("--days {each(100, Int.max_value())}")
    expect run.exit_code == 1
    expect run.stdout.contains("2027-06-09T09:00:00Z  10.1.0.0/16  AS1  valid -> uncovered")
  })
}

test "a route that only becomes valid is reported, and needs no attention" {
  with_servers(() => {
    Peers.collector.first.push(announced("192.0.2.0/24", 4))
    Peers.registry.first.push(authorized("192.0.2.0/24", 24, 4, starts: 5))
    run = routewatch()
    expect run.exit_code == 0
    expect run.stdout.contains("2027-03-06T09:00:00Z  192.0.2.0/24  AS4  uncovered -> valid")
  })
}

test "a gap anywhere in the registry's feed is mended by a reload" {
  with_servers(() => {
    lost = each(1..=3)
    Peers.registry.lost = lost
    run = routewatch()
    expect says_all_is_well(run)
    expect run.stderr
      == "reloading the registry, since the change after serial {lost - 1} is missing\n"
  })
}

test "so is a gap in the collector's feed" {
  with_servers(() => {
    Peers.collector.lost = each(1..=2)
    expect says_all_is_well(routewatch())
  })
}

test "while the registry has a gap, nothing is called invalid" {
  with_servers(() => {
    Peers.registry.lost = 1
    Peers.registry.republishes = false
    run = routewatch()
    expect gave_up(run)
    expect run.stderr.contains("routewatch: the registry still has a gap after 3 reloads")
  })
}

test "the reloads wait 0, 2 and 4 s for the server to publish a newer snapshot" {
  with_servers(() => {
    Peers.registry.lost = 1
    Peers.registry.republishes = false
    expect gave_up(routewatch())

    loads = Peers.requests.filter(it => it.peer == "registry" and it.route is ["GET", "snapshot"])
    expect loads.map(load => (load.at - loads[0].at).seconds()) == [0, 0, 2, 6]
  })
}

test "a server that fails gives an error and no report" {
  with_servers(() => {
    name = each("collector", "registry")
    set_peer(name, each(:down, :stall, :drop, :status(500), :status(404), :status(410)))
    run = routewatch()
    expect gave_up(run) and run.stderr.contains("routewatch: can't read the {name}")
  })
}

// Adds changes that do nothing to the collector's feed, so that reading it takes many calls.
fn lengthen_feed(latest: Int) {
  for serial in 3..=latest {
    Peers.collector.changes.push(Delta { serial, removed: [], added: [] })
  }
}

test "a long feed is read from a server that turns every other call away" {
  with_servers(() => {
    lengthen_feed(400)
    for _ in 0..400 { Peers.hiccups += [429, 200] }
    run = routewatch()
    expect run.stderr == "" and run.exit_code == 0
  })
}

table Hiccup  | status: Int {
  no_answer   | 0
  too_many    | 429
  broken      | 500
  bad_gateway | 502
  unavailable | 503
  timed_out   | 504
}

// What goes wrong with a call before it's answered.
type Hiccups = List<Hiccup> where it.size <= 2

test "every call gets its three tries, however many went before it" (
  first: Hiccup,
  pattern: List<Hiccups>,
) {
  with_servers(() => {
    lengthen_feed(60)
    set_peer("collector", :slow(300ms))
    for call in 0..60 {
      hiccups: List<Hiccup> = if pattern.get(call) is some(drawn) { drawn } else { [first] }
      Peers.hiccups += hiccups.map(hiccup => hiccup.status) + [200]
    }

    run = routewatch()
    expect run.exit_code == 0
    expect run.stdout.ends_with(all_is_well.replace("collector serial 2", "collector serial 60"))
  })
}

test "a redirect isn't followed" {
  with_servers(() => {
    Peers.redirect = each(301, 302, 307, 308)
    expect gave_up(routewatch())
    expect Peers.requests.size == 1
  })
}

test "a slow server is given the time that was asked for" {
  with_servers(() => {
    set_peer("registry", :slow(90s))
    expect gave_up(routewatch())
    expect says_all_is_well(routewatch("--timeout 2m"))
  })
}

test "whatever fails, there's the right report or an error" {
  with_servers(() => {
    Peers.registry.lost = 1
    run = simulate(() => routewatch())
    if run.stderr.contains(`routewatch: the report is incomplete: "standard output"`) {
      expect run.exit_code == 4
    } else if run.exit_code == 137 {
      // The simulation killed the program, either before it printed or after.
      expect run.stdout.is_empty() or run.stdout.ends_with(all_is_well)
    } else {
      expect says_all_is_well(run) or gave_up(run)
    }
  })
}

test "a bad command line exits with 2" {
  with_servers(() => {
    expect run_command("").exit_code == 2
    expect routewatch(each("--days -1", "--timeout 0s")).exit_code == 2
    expect run_command("--collector nonsense --registry http://registry.example") == CommandResult {
      exit_code: 2,
      stderr: "routewatch: --collector has to be an http:// or https:// URL\n",
    }
  })
}
