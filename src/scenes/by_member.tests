// The command with --members.
import server/scenarios { CommandResult, Peers, set_peer, write_file }
import /src/main { with_servers }
import /src/replies { growing_feed, own, snapshot }
import /src/samples { announced, authorized }
import ./runs { gave_up, routewatch, routewatch_for, routewatch_given, was_refused }
import ./servers { healthy_servers }

with scenarios, Peers = healthy_servers()

test "a members file that's unreadable or has no member is refused before any call" {
  with_servers(() => {
    write_file("latin1.txt", concat(["AS1 Universit", [0xe9]]))
    write_file("nobody.txt", "# nobody yet\n\n   \n")
    file = each("missing.txt", "latin1.txt", "nobody.txt", ".", "")
    expect was_refused(routewatch("--members {file}"), "--members")
  })
}

test "a bad line of the members file is named before any call" {
  with_servers(() => {
    (members, line) = each(
      ("# members\n\nAS64501\nAS64502 South\n", 3),
      ("AS64501 North\n64502 South\n", 2),
      ("AS64501 North\nAS64502 South\n\nAS64501 North\n", 4),
      ("AS0 North\n", 1),
      ("AS4294967295 North\nAS4294967296 South\n", 2),
      ("\u{feff}AS007 North\nAS8 South\nAS7 West\n", 3),
    )
    run = routewatch_for(members)
    expect was_refused(run, "--members") and run.stderr.contains("line {line} ")
  })
}

test "a members file that could hide a network is refused, with nothing to upset a terminal" {
  with_servers(() => {
    (members, line, fault) = each(
      ("AS64501 North\rAS64502 South\r", 1, "control character"),
      ("AS64501 North\n# joined in May\rAS64502 South\n", 2, "control character"),
      ("AS64501 North\nAS64502 So\u{1b}[2Kuth\n", 2, "control character"),
      ("# members\nAS64500 Backbone\nAS64501 AS64502 North\n", 3, "another network"),
      ("AS64500 Backbone\n\n# both files\nAS64501 NorthAS64502 South\n", 4, "another network"),
    )
    run = routewatch_for(members)
    expect was_refused(run, "--members") and run.stderr.contains("line {line} ")
    expect run.stderr.contains(fault) and not run.stderr.trim_suffix("\n").has_controls()
  })
}

test "a comment may mention a network, and a name may have a tab, AS or a digit" {
  with_servers(() => {
    set_peer("collector", :down)
    run = routewatch_for(
      "# AS64502 South has left\r\nAS64501\tNASA Ames\tBuilding 7\r\r\nAS64503 Atlas2 Lab #2 AS\n"
    )
    expect gave_up(run) and run.stderr.contains("collector")
  })
}

test "a byte-order mark, odd spaces, no days and a timeout in two units are all accepted" {
  with_servers(() => {
    set_peer("collector", :down)
    members = "\u{feff}AS007 North # campus\u{a0}\n\u{3000}\nAS8 North\n"
    run = routewatch_for(members, "--days 0 --timeout 1m30s")
    expect gave_up(run) and run.stderr.contains("collector")
  })
}

test "with a good members file, a server that fails keeps its exit code" {
  with_servers(() => {
    name = each("collector", "registry")
    set_peer(name, :down)
    start = "  # members\r\nAS1 North University\r\n\r\n  AS64502\tUniversité du Sud  \r\n"
    run = routewatch_for(start + "AS4294967295   North University")
    expect gave_up(run) and run.stderr.contains(name)
  })
}

test "a stranger's conflict doesn't alter the members' report or its exit code" {
  with_servers(() => {
    Peers.collector.first.push(announced("10.1.3.0/24", 64999))
    expect routewatch().exit_code == 1
    expect routewatch_for("AS2 Université du Sud\nAS1 North") == CommandResult {
      stdout: """
        As of 2027-03-01T09:00:00Z (collector serial 2, registry serial 3)

        Université du Sud: ok
        North: ok

        Unreachable at some time: 0 IPv4, 0 IPv6
        Diverted at some time: 0 IPv4, 0 IPv6

        """,
    }
  })
}

test "a member with no routes isn't ok" {
  with_servers(() => {
    run = routewatch_for("AS1 North\nAS9 South")
    expect run.exit_code == 1 and run.stdout.contains("North: ok\nSouth: no routes\n")
  })
}

test "a member is told of what happens up to the period's last moment" {
  with_servers(() => {
    Peers.registry.first.push(authorized("10.0.0.0/8", 8, 0, expires: 101))
    expect routewatch_for("AS1 North", "--days {each(0, 99)}").exit_code == 0

    days = each(100, 101, Int.max_value())
    ending = if days > 100 { " until 2027-06-10T09:00:00Z" } else { "" }
    run = routewatch_for("AS1 North", "--days {days}")
    expect run.exit_code == 1
    expect run.stdout.lines()[2..6] == [
      "North:",
      "  2027-06-09T09:00:00Z renew 10.1.0.0/16 max 16 AS1",
      "  2027-06-09T09:00:00Z 10.1.0.0/16 unreachable{ending}",
      "",
    ]
  })
}

test "a feed that's still ahead keeps its warning, and doesn't alter the members' exit code" {
  with_servers(() => {
    write_file("members.txt", "AS64501 North")
    run = routewatch_given(
      "registry",
      [snapshot(1, [own])] + growing_feed(),
      "--members members.txt",
    )
    expect run.exit_code == 0 and run.stdout.contains("North: ok")
    expect run.stderr == "the registry was read to serial 13, but its feed has reached 14\n"
  })
}
