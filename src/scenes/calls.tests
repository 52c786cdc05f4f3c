// What the command does when a call fails, is turned away, is slow or comes back as gzip.
import gzip
import server/scenarios { FakeResponse, Peers, set_peer }
import /src/listing { Delta }
import /src/main { with_servers }
import /src/replies { listing_of, own, route, snapshot }
import ./runs { all_is_well, gave_up, routewatch, says_all_is_well, says_route_is_valid }
import ./servers { calls_to, healthy_servers, plan, plan_bodies, plan_hiccups }

with scenarios, Peers = healthy_servers()

test "a server that fails gives an error and no report" {
  with_servers(() => {
    name = each("collector", "registry")
    set_peer(name, each(:down, :stall, :drop, :status(500), :status(404), :status(410)))
    run = routewatch()
    expect gave_up(run) and run.stderr.contains("routewatch: can't read the {name}")
  })
}

// Adds changes that do nothing to the collector's feed, so that reading it takes many calls.
fn lengthen_feed(latest: Int) {
  for serial in 3..=latest {
    Peers.collector.changes.push(Delta { serial, removed: [], added: [] })
  }
}

test "a long feed is read from a server that turns every other call away" {
  with_servers(() => {
    lengthen_feed(400)
    for _ in 0..400 { plan_hiccups("collector", [429]) }
    run = routewatch()
    expect run.stderr == "" and run.exit_code == 0
  })
}

table Hiccup  | status: Int {
  no_answer   | 0
  too_many    | 429
  broken      | 500
  bad_gateway | 502
  unavailable | 503
  timed_out   | 504
}

// What goes wrong with a call before it's answered.
type Hiccups = List<Hiccup> where it.size <= 2

test "every call gets its three tries, however many went before it" (
  first: Hiccup,
  pattern: List<Hiccups>,
) {
  with_servers(() => {
    lengthen_feed(60)
    set_peer("collector", :slow(300ms))
    for call in 0..60 {
      hiccups: List<Hiccup> = if pattern.get(call) is some(drawn) { drawn } else { [first] }
      plan_hiccups("collector", hiccups.map(hiccup => hiccup.status))
    }

    run = routewatch()
    expect run.exit_code == 0
    expect run.stdout.ends_with(all_is_well.replace("collector serial 2", "collector serial 60"))
  })
}

// A reply that says it's gzip, and isn't.
fn mislabeled(status: Int) -> FakeResponse {
  FakeResponse { status, headers: [("content-encoding", "gzip")], body: "busy" }
}

test "a 503 that's wrongly marked as gzip is tried three times" {
  with_servers(() => {
    failures = each(2, 9)
    plan("registry", List.filled(failures, mislabeled(503)))
    run = routewatch()
    if failures == 2 {
      expect says_all_is_well(run)
    } else {
      expect gave_up(run) and calls_to("registry").size == 3
    }
  })
}

test "a 429 that's wrongly marked as gzip has its Retry-After waited for" {
  with_servers(() => {
    var reply = mislabeled(429)
    reply.headers.push(("retry-after", "1"))
    plan("collector", [reply])
    expect says_all_is_well(routewatch())
    expect Peers.requests[1].at - Peers.requests[0].at >= 1s
  })
}

type Content = nothing_at_all | words | not_utf8 | a_listing | zipped | zipped_in_part
type Label = identity | gzip | br
type Wait = Int where 0 <= it <= 3

// A reply that turns a call away, and the seconds of its Retry-After.
data Refusal { hiccup: Hiccup, content: Content, label: Label, wait: Wait? }
  where hiccup is not :no_answer

type Refusals = List<Refusal> where it.size <= 3

fn Refusal.reply(self) -> FakeResponse {
  zipped = gzip.compress("busy")
  bytes: List<u8> = match @content {
    :nothing_at_all => []
    :words => concat(["busy"])
    :not_utf8 => [0xff, 0]
    :a_listing => concat([snapshot<Text>(0, [])])
    :zipped => zipped
    :zipped_in_part => copy zipped[..zipped.size - 1]
  }

  var reply = FakeResponse { status: @hiccup.status, binary_body: bytes }
  reply.headers.push(("content-encoding", @label.name))
  if @wait is some(seconds) { reply.headers.push(("retry-after", "{seconds}")) }
  reply
}

test "a call that's turned away gets its tries and its waits, whatever the bodies" (
  refusals: Refusals,
  is_registry: Bool,
) {
  with_servers(() => {
    server = if is_registry { "registry" } else { "collector" }
    plan(server, refusals.map(refusal => refusal.reply()))
    run = routewatch()
    calls = calls_to(server)
    if refusals.size < 3 {
      expect says_all_is_well(run)
    } else {
      expect gave_up(run) and calls.size == 3
    }

    for i, refusal in refusals.first_items(2) {
      expect calls[i + 1].at - calls[i].at >= 1s * (refusal.wait else 0)
    }
  })
}

test "a Retry-After that's too long ends the run at once, whatever the body" {
  with_servers(() => {
    var reply = mislabeled(each(429, 500, 502, 503, 504))
    if each(false, true) { reply.headers.clear() }
    reply.headers.push(("retry-after", "3600"))
    plan("registry", [reply])
    expect gave_up(routewatch()) and calls_to("registry").size == 1
  })
}

fn zipped_reply(body: Str, label: Str = "gzip") -> FakeResponse {
  FakeResponse { headers: [("content-encoding", label)], binary_body: gzip.compress(body) }
}

test "gzip is asked for, and undone under any of its names" {
  with_servers(() => {
    label = each("gzip", "GZIP", "x-gzip")
    plan("collector", listing_of([route]).map(body => zipped_reply(body, label)))
    plan_bodies("registry", listing_of([own]))
    expect says_route_is_valid(routewatch()) and Peers.requests.size == 4
    expect Peers.requests.all(request => request.header("accept-encoding") == "gzip")
  })
}

test "a 200 whose gzip is damaged uses up one of the same three tries" {
  with_servers(() => {
    plan("registry", [mislabeled(200), FakeResponse { status: 503 }])
    if each(false, true) {
      expect says_all_is_well(routewatch())
    } else {
      plan("registry", [mislabeled(200)])
      run = routewatch()
      expect gave_up(run) and run.stderr.contains("isn't gzip") and calls_to("registry").size == 3
    }
  })
}

test "nonsense that came as gzip is blamed on its JSON" {
  with_servers(() => {
    plan("registry", [zipped_reply("busy")])
    run = routewatch()
    expect gave_up(run) and run.stderr.contains("JSON") and calls_to("registry").size == 1
  })
}

test "a redirect isn't followed" {
  with_servers(() => {
    status = each(301, 302, 307, 308)
    plan("collector", [FakeResponse { status, headers: [("location", "/snapshot")] }])
    expect gave_up(routewatch())
    expect Peers.requests.size == 1
  })
}

test "a slow server is given the time that was asked for" {
  with_servers(() => {
    set_peer("registry", :slow(90s))
    expect gave_up(routewatch())
    expect says_all_is_well(routewatch("--timeout 2m"))
  })
}
