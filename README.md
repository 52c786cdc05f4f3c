# routewatch

Compares the address blocks that networks announce with a registry's authorizations. It reports
which announcements are valid, conflicting or uncovered, what will change as authorizations start and
expire, and whether a broader valid route would still carry the traffic.

Build it, and try it on a made-up network, which needs Python 3:

    stet release -o out/routewatch
    python3 demo/demo.py out/routewatch

The report lists every announcement by status, and ends with address totals. Between them are lines
such as these:

    Changes within 30 days:
      2027-01-18T17:04:20Z  10.1.2.0/24    AS64501  valid -> conflicting (wrong origin)  carried by 10.1.0.0/16 AS64500, another network
      2027-01-28T17:04:20Z  2001:db8::/48  AS64503  valid -> uncovered                   no broader valid route

For your own servers, run `out/routewatch --collector URL --registry URL`. The collector lists the
announcements. `--days N` says how far to look ahead (30 by default), and `--timeout TIME` how long
one call may take (60s).

| Exit code | Meaning |
|-|-|
| 0 | No route needs attention. Some may be uncovered. |
| 1 | A route is conflicting, or will become so or stop being valid in the period. |
| 2 | The command line is wrong. |
| 3 | A listing couldn't be read or caught up, so there's no report. |
| 4 | The report couldn't be written. |

A million routes and 700,000 authorizations took about 7 s and 550 MB. A route's cost grows with the
square of the number of authorizations over it that start or expire in the period: 1,000 of them over
258 routes took 2.4 s.

## What the servers have to answer
Both answer two requests below their URL, in JSON. Every field is required, and others are ignored.

    GET /snapshot
    {"session": "a1", "serial": 40, "entries": [ENTRY, …]}

    GET /changes?after=40
    {"session": "a1", "latest": 42, "changes": [{"serial": 41, "removed": [ENTRY, …], "added": [ENTRY, …]}, …]}

The collector's entries are announcements, and the registry's are authorizations, in IPv4 or IPv6:

    {"block": "10.1.2.0/24", "origin": 64500}
    {"block": "10.1.0.0/16", "max_length": 24, "origin": 64500, "starts": "2027-01-01T00:00:00Z", "expires": "2028-01-01T00:00:00Z"}

- A listing is a set, and a change names the whole entry that it removes. It removes and then adds,
  so a renewal is one change.
- Serials go up by one. `latest` is the newest, and a page may stop short of it.
- A server that loses its history starts a new `session`. One that has dropped the changes that were
  asked for answers 410.

## What's proved
- An announcement is valid exactly when some authorization in force matches it, whatever the others
  say. It's uncovered exactly when none in force holds its whole block.
- A fallback is announced, holds the whole block and is valid at that moment. If there's any such
  route, the most specific is chosen.
- Every announcement gets one finding, which agrees with the whole of both listings. Each change in
  it really happens, and none in the period is left out, however brief.
- A route that isn't marked as needing attention is never conflicting in the period, and if it's
  valid now, it stays valid.
- A count of some blocks' addresses adds up the sizes of those among them that don't overlap and that
  hold all the rest.
- A change from a feed is applied only if it's the very next one of the same session, and then
  exactly. If a page of the registry's feed doesn't fit, a new snapshot is loaded before any
  authorizations are handed on, and they all come from that last load.

## What's only tested
- Which blocks go into each total, and which kind of conflict is named. These are compared with two
  independent models on generated networks, as is all of the judging.
- That a feed is read as far as its `latest`, that a 410 causes a reload, and that malformed entries
  are refused.
- That the command passes the right listings and period to the proved code, the report's text and the
  exit codes. These run against fake servers that fail, stall and lose changes, and over real sockets.
  No test uses https.
