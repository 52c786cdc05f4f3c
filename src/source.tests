import ./replies { change, listing_of, page, snapshot }

fn written(entries: [Int]) -> List<Text> { entries.map(entry => "{entry}") }

// Returns changes that each add their own serial to the listing.
fn adding(serials: [Int]) -> List<Text> {
  serials.map(serial => change(serial, added: written([serial])))
}

// Reads from a server that gives these replies in turn, and expects all of them to be asked for.
// A reply that's just a number is a status. Returns the entries or the error.
fn read_from<T: Json + Key + Copy + Owned + Shown>(replies: [Text]) -> Text {
  var http = web.FakeHttp {
    replies: replies.map(reply => {
      if reply.to_int() is some(status) { web.reply(u16(status)) } else { web.reply(200, reply) }
    }),
  }

  source = Source.new("registry", "https://registry.example", 1s) catch _ { panic("a bad URL") }
  var outcome = ""
  with Http = edit http {
    outcome = "{source.read<T>().entries}" catch e { "{e.message}" }
  }

  expect http.sent.size == replies.size
  outcome
}

test "the feed is read a page at a time" {
  expect read_from<Int>([snapshot(1, [1]), page(4, adding([2, 3])), page(4, adding([4]))])
    == "[1, 2, 3, 4]"
}

type Entry = Int where 0 <= it < 5

// The server's whole listing after one change, which may have an entry several times. The change
// also removes and adds back the `renewed` copies, and may be the last on its page.
data Version { entries: List<Entry>, renewed: List<Entry>, ends_page: Bool }

// Takes out one copy for each of `gone`, if there's one left.
fn without(entries: [Int], gone: [Int]) -> List<Int> {
  var left = copy entries
  for entry in gone {
    if left.find(entry) is some(at) { _ = left.remove(at) }
  }

  left
}

test "the copy ends up as the server's listing, whatever it doubles and however its feed is cut" (
  first: List<Entry>,
  versions: List<Version>,
) {
  var listed = first.map(entry => Int(entry))
  var replies: List<Text> = [snapshot(0, listed)], changes = List<Text>()
  var snapshot_serial = 0, reloads = 0, is_in_doubt = false
  for at, version in versions {
    next = version.entries.map(entry => Int(entry))
    kept = without(listed, without(listed, next) + version.renewed.map(entry => Int(entry)))
    removed = without(listed, kept)
    if removed.any(gone => listed.count(entry => entry == gone) > 1) { is_in_doubt = true }

    changes.push(change(at + 1, written(removed), written(without(next, kept))))
    listed = next
    if not version.ends_page and at + 1 < versions.size { continue }

    replies.push(page(versions.size, changes))
    changes.clear()
    if not is_in_doubt { continue }
    if reloads == 3 {
      expect read_from<Int>(replies).contains("still has a gap after 3 reloads")
      return
    }

    snapshot_serial = at + 1
    replies.push(snapshot(snapshot_serial, listed))
    reloads += 1
    is_in_doubt = false
  }

  if snapshot_serial == versions.size { replies.push(page(versions.size)) }

  outcome = read_from<Int>(replies)
  if listed.is_empty() {
    expect outcome == "the registry's listing is empty"
  } else {
    expect json.decode<List<Int>>(outcome).sorted() == Set.of(listed).keys().sorted()
  }
}

test "a feed is read on to the highest latest, even if the last page gave a lower one" {
  replies = [
    snapshot(1, [1]),
    page(4, adding([2])),
    page(6, adding([3])),
    page(4, adding([4])),
    page(6, adding([5, 6])),
  ]
  expect read_from<Int>(replies) == "[1, 2, 3, 4, 5, 6]"
}

test "a feed that then stays behind that latest has a gap" {
  first: List<Text> = [snapshot(1, [1]), page(3, adding([2])), page(5, adding([3])), page(3)]
  expect read_from<Int>(first + [snapshot(5, [5]), page(5)]) == "[5]"
}

test "a reload has ten more rounds of its own" {
  first = [snapshot(1, [1])] + List.filled_by(11, i => page(i + 3, adding([i + 2]))) + ["410"]
  second = [snapshot(20, [20])] + List.filled_by(12, i => page(i + 22, adding([i + 21])))
  expect read_from<Int>(first + second).ends_with("31, 32]")
}

type Few = Int where 0 <= it <= 3

// How many changes a page has after its first, and how many more it says that there are.
data Pace { extra: Few, lead: Few }

test "a growing feed is caught up with, or there's a warning after ten more rounds" (
  first_lead: Few,
  paces: List<Pace>,
  usual: Pace,
) {
  var serial = 1, highest = 1 + first_lead
  var pages: List<Text> = [page(highest, adding([1]))]
  for _ in 0..=10 {
    goal = highest
    while serial < goal {
      pace = paces.get(pages.size - 1) else usual
      serials = List.filled_by(1 + pace.extra, i => serial + 1 + i)
      serial += serials.size

      // A page may say less than the one before it, but less than the goal would be a gap.
      latest = max(serial + pace.lead, goal)
      pages.push(page(latest, adding(serials)))
      highest = max(highest, latest)
    }
  }

  expect read_from<Int>([snapshot(0, [0])] + pages) == "{List.filled_by(serial + 1, i => i)}"

  warning = "the registry was read to serial {serial}, but its feed has reached {highest}"
  expect Log.line.calls.map(call => "{call.args.s}")
    == if serial < highest { [warning] } else { [] }
}

test "after a gap, nothing is kept from before the reload" {
  session = each("a", "b")
  gap: Text = if session == "b" {
    page(5, adding([3]), session)
  } else {
    each(page(5, adding([4, 5])), page(5), page(2), "410")
  }

  replies = [
    snapshot(1, [99]),
    page(5, adding([2])),
    gap,
    snapshot(4, [4], session),
    page(5, adding([5]), session),
  ]
  expect read_from<Int>(replies) == "[4, 5]"
}

test "a new session may start again from a lower serial" {
  replies = [snapshot(8, [8]), page(1, [], "b"), snapshot(1, [1], "b"), page(1, [], "b")]
  expect read_from<Int>(replies) == "[1]"
}

test "a reload that's behind what the feed has already mentioned isn't trusted" {
  stale: List<Text> = [snapshot(1, [1]), page(1)]
  replies = [snapshot(1, [1]), page(3, adding([3]))] + stale + [snapshot(3, [3]), page(3)]
  expect read_from<Int>(replies) == "[3]"
}

test "the listing that showed a gap isn't trusted when a reload gives it again" {
  (gap, session) = each(("410", "a"), ("{page(1, adding([3]))}", "a"), ("{page(1, [], "b")}", "b"))
  first: List<Text> = [snapshot(1, [1]), gap]
  stale: List<Text> = [snapshot(1, [1]), page(1)]
  fresh: List<Text> = [snapshot(3, [3], session), page(3, [], session)]
  expect read_from<Int>(first + stale + fresh) == "[3]"
  expect read_from<Int>(first + stale + stale + stale).contains("still has a gap after 3 reloads")
}

test "after a 410, one more change is enough" {
  expect read_from<Int>([snapshot(1, [1]), "410", snapshot(1, [1]), page(2, adding([2]))])
    == "[1, 2]"
}

test "a 410 for the largest serial is nonsense, since no change can follow it" {
  expect read_from<Int>([snapshot(Int.max_value(), [1]), "410"]).starts_with("can't read")
}

test "a session that's been replaced isn't trusted again, however far it goes" {
  replies: List<Text> = [
    snapshot(1, [1]),
    page(1, [], "b"),
    snapshot(8, [8]),
    page(9, adding([9])),
    snapshot(1, [2], "b"),
    page(1, [], "b"),
  ]
  expect read_from<Int>(replies) == "[2]"
}

test "a reload has to reach a serial that only a later page mentioned" {
  first: List<Text> = [snapshot(1, [1]), page(3, adding([2])), page(5)]
  expect read_from<Int>(first + [snapshot(4, [4]), page(4), snapshot(5, [5]), page(5)]) == "[5]"
}

test "a reload has to reach a serial that only a snapshot mentioned" {
  first: List<Text> = [snapshot(5, [5]), page(4)]
  expect read_from<Int>(first + [snapshot(4, [4]), page(4), snapshot(4, [4]), page(5, adding([5]))])
    == "[4, 5]"
}

test "a gap that outlasts three reloads is an error" {
  attempt: List<Text> = [snapshot(1, [1]), page(3, adding([3]))]
  expect read_from<Int>(attempt + attempt + attempt + attempt)
    == "the registry still has a gap after 3 reloads: the change after serial 1 is missing"
}

test "a call that fails is tried three times" {
  expect read_from<Int>(["503", "500", snapshot(1, [1]), page(1)]) == "[1]"
  expect read_from<Int>([snapshot(1, [1]), "503", "503", "503"]).starts_with("can't read")
}

test "only a status that may pass is tried again" {
  expect read_from<Int>([each("429", "500", "502", "503", "504"), snapshot(1, [1]), page(1)])
    == "[1]"
  expect read_from<Int>([each("400", "403", "410", "501")]).starts_with("can't read")
}

test "a feed that's missing or unreadable isn't taken for an empty one" {
  reply: Text = each("404", "204", `{}`, `{"session":"a","latest":1}`, `{"session":"a","lat`)
  expect read_from<Int>([snapshot(1, [1]), reply]).starts_with("can't read")
}

const good_entry = `{"block":"10.0.0.0/16","max_length":24,"origin":1,"starts":"2027-01-01T00:00:00Z","expires":"2028-01-01T00:00:00+02:00"}`

test "one malformed entry spoils the listing, since skipping it could change a verdict" {
  (good, bad) = each(
    ("10.0.0.0/16", "10.0.0.1/16"),
    ("10.0.0.0/16", "10.0.0.0/33"),
    (`/16","max_length":24`, `","max_length":32`),
    (":24", ":15"),
    (":24", ":33"),
    ("max_length", "maxLength"),
    (":1,", ":-1,"),
    (":1,", ":4294967296,"),
    ("2028-01-01", "2028-02-30"),
  )
  expect read_from<Authorization>(listing_of([good_entry])).starts_with("[")
  expect read_from<Authorization>([snapshot(1, [good_entry.replace(good, bad)])])
    .starts_with("can't read")
}

fn route_for(block: Str) -> Text { `{"origin":1,"block":` + json.quote(block) + "\}" }

fn announcing(block: Str) -> Text { snapshot(1, [route_for(block)]) }

test "a block has to give its length, even if it's a single address" {
  (address, length) = each(("10.0.0.0", 32), ("2001:db8::", 128))
  expect read_from<Announcement>([announcing("{address}/{length}"), page(1)])
    .contains("{address}/{length}")
  expect read_from<Announcement>([announcing("{address}{each("", "/")}")])
    .contains("must be an address and a prefix length")
}

test "a change can't leave out a block's length either" {
  entry = route_for("10.0.0.0")
  feed = page(2, [each(change(2, removed: [entry]), change(2, added: [entry]))])
  expect read_from<Announcement>([announcing("10.0.0.0/32"), feed]).starts_with("can't read")
}

test "a collector's entry is refused exactly when it has all of an authorization's fields" {
  var fields: List<Text> = [`"block":"10.0.0.0/16"`, `"origin":1`]
  for (name, usual) in [
    ("max_length", "24"),
    ("starts", `"2027-01-01T00:00:00Z"`),
    ("expires", `"2028-01-01T00:00:00Z"`),
  ] {
    value = each("", usual, "null", `{"odd":[-1]}`)
    if value != "" { fields.insert(1, "\"{name}\":{value}") }
  }

  listed = snapshot(1, ["\{{fields.join(",")}\}"])
  if fields.size == 5 {
    expect read_from<Announcement>([listed]).contains("looks like an authorization")
  } else {
    expect read_from<Announcement>([listed, page(1)])
      == read_from<Announcement>([announcing("10.0.0.0/16"), page(1)])
  }
}

test "two spellings of a block are one entry" {
  withdrawal = page(2, [change(2, removed: [route_for("2001:db8::/32")])])
  expect read_from<Announcement>([announcing("2001:DB8:0::/32"), withdrawal])
    == "the registry's listing is empty"
}
