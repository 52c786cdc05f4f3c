// The command with --only.
import server/scenarios { CommandResult, Peers, set_peer, write_file }
import /src/main { with_servers }
import /src/replies { listing_of }
import /src/samples { announced, authorized }
import ./runs { gave_up, routewatch, routewatch_given, was_refused }
import ./servers { healthy_servers }

with scenarios, Peers = healthy_servers()

// 10.0.0.0/8 conflicts with its authorization for AS 0, and so does 10.2.0.0/16.
fn with_a_university(scene: fn()) {
  with_servers(() => {
    Peers.collector.changes = []
    Peers.collector.first = [
      announced("10.0.0.0/8", 64999),
      announced("10.2.0.0/16", 64502),
      announced("10.1.0.0/16", 64501),
      announced("10.1.8.0/24", 64501),
      announced("2001:db8::/64", 64501),
    ]
    Peers.registry.changes = []
    Peers.registry.first = [
      authorized("10.0.0.0/8", 8, 0),
      authorized("10.1.0.0/16", 24, 64501, expires: 10),
    ]
    scene()
  })
}

fn reported(exit_code: u8, after_heading: Str) -> CommandResult {
  heading = "As of 2027-03-01T09:00:00Z (collector serial 0, registry serial 0)"
  CommandResult { exit_code, stdout: "{heading}\n{after_heading}\n" }
}

test "trouble outside the blocks doesn't alter the report or its exit code" {
  with_a_university(() => {
    expect routewatch("--only 10.1.0.0/16 --days 7") == reported(0, """
      Only 10.1.0.0/16

      Conflicting: none

      Uncovered: none

      Valid:
        10.1.0.0/16  AS64501  valid
        10.1.8.0/24  AS64501  valid

      Changes within 7 days: none

      Totals                                  Routes  IPv4 addresses  IPv6 addresses
      Announced                                    2          65,536               0
      Valid                                        2          65,536               0
      Conflicting                                  0               0               0
      Uncovered                                    0               0               0
      With no valid route now                                      0               0
      Losing every valid route within 7 days                       0               0
      """)
    expect routewatch("--days 7").exit_code == 1
  })
}

test "blocks that are repeated or overlap are named once, and so are their routes" {
  with_a_university(() => {
    options = "--only 10.1.8.0/24 --only 2001:DB8:0::/32 --only 10.1.0.0/16 --only 10.1.8.0/24"
    expect routewatch(options + each("", " --only 2001:db8::/32")) == reported(1, """
      Only 10.1.8.0/24, 2001:db8::/32, 10.1.0.0/16

      Conflicting: none

      Uncovered:
        2001:db8::/64  AS64501  uncovered  no broader valid route

      Valid:
        10.1.0.0/16  AS64501  valid
        10.1.8.0/24  AS64501  valid

      Changes within 30 days:
        2027-03-11T09:00:00Z  10.1.0.0/16  AS64501  valid -> conflicting (wrong origin)  no broader valid route
        2027-03-11T09:00:00Z  10.1.8.0/24  AS64501  valid -> conflicting (wrong origin)  no broader valid route

      Totals                                   Routes  IPv4 addresses              IPv6 addresses
      Announced                                     3          65,536  18,446,744,073,709,551,616
      Valid                                         2          65,536                           0
      Conflicting                                   0               0                           0
      Uncovered                                     1               0  18,446,744,073,709,551,616
      With no valid route now                                       0  18,446,744,073,709,551,616
      Losing every valid route within 30 days                  65,536                           0
      """)
  })
}

test "with no route inside, the report is empty and exits with 1, even if a broader route is valid" {
  with_a_university(() => {
    block = each("192.0.2.0/24", "10.1.9.0/24", "::ffff:0.0.0.0/96")
    expect routewatch("--only {block}") == reported(1, """
      Only {block}

      Conflicting: none

      Uncovered: none

      Valid: none

      Changes within 30 days: none

      Totals                                   Routes  IPv4 addresses  IPv6 addresses
      Announced                                     0               0               0
      Valid                                         0               0               0
      Conflicting                                   0               0               0
      Uncovered                                     0               0               0
      With no valid route now                                       0               0
      Losing every valid route within 30 days                       0               0
      """)
  })
}

test "one block with a route is enough for exit 0, even if the route is uncovered" {
  with_a_university(() => {
    expect routewatch("--only 192.0.2.0/24 --only 2001:db8::/32").exit_code == 0
  })
}

test "a route that's left out is still a fallback, in the lines and in the totals" {
  with_a_university(() => {
    Peers.collector.first.push(announced("10.1.9.0/24", 64666))
    expect routewatch("--only 10.1.9.0/24") == reported(1, """
      Only 10.1.9.0/24

      Conflicting:
        10.1.9.0/24  AS64666  conflicting (wrong origin)  carried by 10.1.0.0/16 AS64501, another network

      Uncovered: none

      Valid: none

      Changes within 30 days:
        2027-03-11T09:00:00Z  10.1.9.0/24  AS64666  still conflicting (wrong origin)  no broader valid route

      Totals                                   Routes  IPv4 addresses  IPv6 addresses
      Announced                                     1             256               0
      Valid                                         0               0               0
      Conflicting                                   1             256               0
      Uncovered                                     0               0               0
      With no valid route now                                       0               0
      Losing every valid route within 30 days                     256               0
      """)
  })
}

test "asking about every address gives the full report and one more line" {
  with_a_university(() => {
    full = routewatch()
    expect routewatch("--only ::/0 --only 0.0.0.0/0") == CommandResult {
      ..full,
      stdout: full.stdout.replace("serial 0)\n", "serial 0)\nOnly ::/0, 0.0.0.0/0\n"),
    }
  })
}

test "a bad block, or --only with --members, is refused before any call" {
  with_servers(() => {
    write_file("members.txt", "AS64501 North\n")
    run = routewatch(
      each(
        "--only 10.1.0.0",
        "--only 10.1.0.0/16 --only 10.2.0.1/16",
        "--only 2001:db8::/129",
        "--only 10.1.0.0/16,10.2.0.0/16",
        "--only=",
        "--only",
        "--members members.txt --only 10.1.0.0/16",
        "--only 10.1.0.0/16 --members missing.txt",
        "--members missing.txt --only 10.1.0.0/16",
      )
    )
    expect was_refused(run, "--only")
  })
}

test "with good blocks, a server that fails keeps its exit code" {
  with_servers(() => {
    name = each("collector", "registry")
    set_peer(name, :down)
    run = routewatch("--only 0.0.0.0/0 --only 2001:DB8::1/128 --only 0.0.0.0/0")
    expect gave_up(run) and run.stderr.contains(name)
  })
}

test "an empty listing is still an error, and not a report with nothing inside" {
  with_servers(() => {
    server = each("collector", "registry")
    expect gave_up(routewatch_given(server, listing_of([]), "--only 10.1.0.0/16"))
  })
}
