// A fake collector and a fake registry, for the tests that run the real main.
import json { Json }
import server/scenarios { FakeResponse, PeerRequest, Peers }
import /src/listing { Delta, Page, Snapshot }
import /src/routes { Announcement, Authorization }
import /src/samples { announced, authorized }

// The snapshot is at serial 0, and the feed gives one change at a time. It can't give the change
// `lost`, and once a reader has run into that, the server publishes a snapshot that includes it.
pub data FakeListing<T> {
  first: List<T>,
  changes: List<Delta<T>>,
  lost: Int? = none,
  republishes: Bool = true,
  snapshot_serial: Int = 0,
}

fn FakeListing.respond<T: Json + Copy + Owned + Equal>(
  edit self,
  request: PeerRequest,
) -> FakeResponse {
  if request.route is ["GET", "snapshot"] {
    var entries = copy @first
    for change in @changes[..@snapshot_serial] {
      entries.retain(entry => not change.removed.has(entry))
      entries.extend(change.added)
    }

    return FakeResponse {
      body: json.encode(Snapshot { session: "a", serial: @snapshot_serial, entries }),
    }
  }

  expect request.route is ["GET", "changes"]
  after = request.query["after"].to_int() else panic("the serial isn't a number")
  if @lost == after + 1 and @republishes { @snapshot_serial = after + 1 }

  var changes = @changes.filter(change => change.serial > after and @lost != change.serial)
  changes.truncate(1)
  FakeResponse { body: json.encode(Page { session: "a", latest: @changes.size, changes }) }
}

pub shared type Servers {
  pub collector: FakeListing<Announcement>,
  pub registry: FakeListing<Authorization>,
  pub requests: List<PeerRequest> = [],
  // Each server gives these replies first, whatever it's asked. For a none, and once they've run
  // out, it answers from its listing.
  planned: Map<Text, List<FakeResponse?>> = Map(),
}

pub Servers is Peers {
  fn respond(edit self, request: PeerRequest) -> FakeResponse {
    // A cache between us and the server could answer a reload with the listing that had the gap.
    expect request.header("cache-control") == "no-cache"

    @requests.push(request)
    if edit @planned.get(request.peer) is some(replies) and not replies.is_empty() {
      if replies.remove(0) is some(reply) { return reply }
    }

    if request.peer == "collector" {
      @collector.respond(request)
    } else {
      @registry.respond(request)
    }
  }
}

// Both routes end up valid until day 100. A reader that missed a change would find a conflict.
pub fn healthy_servers() -> Servers {
  Servers {
    collector: FakeListing {
      first: [announced("10.1.0.0/16", 1), announced("10.1.9.0/24", 9)],
      changes: [
        Delta { serial: 1, removed: [], added: [announced("10.1.2.0/24", 2)] },
        Delta { serial: 2, removed: [announced("10.1.9.0/24", 9)], added: [] },
      ],
    },
    registry: FakeListing {
      first: [authorized("10.1.0.0/16", 16, 7)],
      changes: [
        Delta { serial: 1, removed: [], added: [authorized("10.1.2.0/24", 24, 2)] },
        Delta { serial: 2, removed: [], added: [authorized("10.1.0.0/16", 16, 1)] },
        Delta { serial: 3, removed: [authorized("10.1.0.0/16", 16, 7)], added: [] },
      ],
    },
  }
}

with Peers = healthy_servers()

// Adds to the replies that the server gives in place of its listing's.
pub fn plan(server: Str, replies: [FakeResponse]) {
  for reply in replies { Peers.planned.get_or_insert(server, []).push(reply) }
}

pub fn plan_bodies(server: Str, bodies: [Text]) {
  plan(server, bodies.map(body => FakeResponse { body }))
}

// Has the server turn a call away with each of these statuses, and then answer it from its listing.
pub fn plan_hiccups(server: Str, statuses: [Int]) {
  plan(server, statuses.map(status => FakeResponse { status }))
  Peers.planned.get_or_insert(server, []).push(none)
}

pub fn calls_to(server: Str) -> List<PeerRequest> { Peers.requests.filter(it => it.peer == server) }
