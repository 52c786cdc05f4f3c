// Ways to run the command against the fake servers, and to tell how a run ended.
import server/scenarios { CommandResult, Peers, peer_address, run_command, write_file }
import /src/replies { listing_of, own, route }
import ./servers { calls_to, healthy_servers, plan_bodies }

with Peers = healthy_servers()

pub fn routewatch(options: Str = "") -> CommandResult {
  run_command(
    "--collector {peer_address("collector")} --registry {peer_address("registry")} {options}"
  )
}

pub fn routewatch_for(members: Str, options: Str = "") -> CommandResult {
  write_file("members.txt", members)
  routewatch("--members members.txt {options}")
}

// Runs the command, and expects the server to be asked for just these replies. The other server
// lists only `route` if it's the collector, and only `own` if it's the registry.
pub fn routewatch_given(server: Str, replies: [Text], options: Str = "") -> CommandResult {
  (other_server, entry) = if server == "collector" {
    ("registry", own)
  } else {
    ("collector", route)
  }

  usual = listing_of([entry])
  plan_bodies(server, replies)
  plan_bodies(other_server, usual)
  run = routewatch(options)
  expect calls_to(server).size == replies.size and calls_to(other_server).size <= usual.size
  run
}

// The report on the fake servers' own listings, apart from its time.
pub const all_is_well = """
  (collector serial 2, registry serial 3)

  Conflicting: none

  Uncovered: none

  Valid:
    10.1.0.0/16  AS1  valid
    10.1.2.0/24  AS2  valid

  Changes within 30 days: none

  Totals                                   Routes  IPv4 addresses  IPv6 addresses
  Announced                                     2          65,536               0
  Valid                                         2          65,536               0
  Conflicting                                   0               0               0
  Uncovered                                     0               0               0
  With no valid route now                                       0               0
  Losing every valid route within 30 days                       0               0

  """

pub fn says_all_is_well(run: CommandResult) -> Bool {
  run.exit_code == 0 and run.stdout.ends_with(all_is_well)
}

pub fn says_route_is_valid(run: CommandResult) -> Bool {
  run.exit_code == 0 and run.stdout.contains("Valid:\n  10.1.0.0/16  AS64501  valid\n\n")
}

pub fn gave_up(run: CommandResult) -> Bool { run.exit_code == 3 and run.stdout.is_empty() }

// Whether the run was refused before any call, with a message that has these words.
pub fn was_refused(run: CommandResult, words: Str) -> Bool {
  run.exit_code == 2
    and run.stdout == ""
    and run.stderr.contains(words)
    and Peers.requests.is_empty()
}
