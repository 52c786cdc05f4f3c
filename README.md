# routewatch

routewatch warns a network's operators before their addresses become unreachable. It reads the routes
that are announced from one server, the *collector*, and dated authorizations from another, the
*registry*. It then reports which routes the registry backs, what will change as authorizations start
and expire, and whether a broader valid route would still carry the traffic.

## What the words mean
A *route*, or *announcement*, is an address block and the *network* (the AS) that announces it. An
*authorization* lets one network announce a block and its subdivisions, down to a stated size. It's *in
force* from when it starts until it expires. A server's *listing* is all of its routes or authorizations.

- A route is **valid** if some authorization in force holds its whole block, allows its size and names
  its network, however many others disagree. An authorization for AS 0 names no network.
- It's **uncovered** if no authorization in force holds its whole block. Routers still accept it.
- Otherwise it's **conflicting**, which is what SPEC.md and RFC 6811 call invalid, and routers drop it.
  The report says "too specific" if its network is authorized there in larger blocks only, and "wrong
  origin" if it isn't authorized there at all.
- It **needs attention** if it conflicts now or at any moment of the *period* that you look ahead, or if
  it stops being valid in that period.

## Running it
Build the program, and try it on made-up listings. The demo needs Python 3, and starts its own servers.

    stet release -o out/routewatch
    python3 demo/demo.py out/routewatch

The demo prints three reports, and this is the first. Its dates will differ, since they count from when
you run it. It also says on standard error that it reloaded the registry, whose feed has lost a change.

    As of 2027-01-09T07:50:38Z (collector serial 8, registry serial 41)

    Conflicting:
      10.1.3.0/24  AS64500  conflicting (too specific)  carried by 10.1.0.0/16 AS64500

    Uncovered:
      192.0.2.0/24  AS64502  uncovered  no broader valid route

    Valid:
      10.1.0.0/16    AS64500  valid
      10.1.2.0/24    AS64501  valid
      2001:db8::/48  AS64503  valid

    Changes within 30 days:
      2027-01-19T07:50:38Z  10.1.2.0/24    AS64501  valid -> conflicting (wrong origin)  carried by 10.1.0.0/16 AS64500, another network
      2027-01-29T07:50:38Z  2001:db8::/48  AS64503  valid -> uncovered                   no broader valid route

    Totals                                   Routes  IPv4 addresses                     IPv6 addresses
    Announced                                     5          65,792  1,208,925,819,614,629,174,706,176
    Valid                                         3          65,536  1,208,925,819,614,629,174,706,176
    Conflicting                                   1             256                                  0
    Uncovered                                     1             256                                  0
    With no valid route now                                     256                                  0
    Losing every valid route within 30 days                       0  1,208,925,819,614,629,174,706,176

For your own servers, run `out/routewatch --collector URL --registry URL`. `--days N` says how many days
of 24 hours to look ahead (30 by default), and `--timeout TIME` how long one call may take (60s). Over
https, the TLS handshake can have at most 25 s of that. No option but `--only` may be given more than
once.

**When you copy the program, ship the file in out/ whose name begins with `stet-tls` beside it.** Without
that file, even a run over http exits with 101.

| Exit code | Meaning |
|-|-|
| 0 | No route needs attention. Some may be uncovered. With `--members`, every member is `ok`. With `--only`, some route is inside, and none of those needs attention. |
| 1 | A route needs attention. With `--members`, some member isn't `ok`. With `--only`, that route is inside, or no route is. |
| 2 | The command line or the members file is wrong, or the same URL is given twice, apart from slashes at the end. |
| 3 | A listing couldn't be read or caught up, or was empty once it had caught up, so there's no report. |
| 4 | The report couldn't be written. |

## A report on just a few blocks
`--only BLOCK`, which may be given several times, keeps the announcements that are *inside*: those for
one of the blocks, or for a subdivision of one. The lists, the changes, the totals and the exit code
are about them and their addresses. The demo prints this for `--only 10.1.2.0/24`:

    As of 2027-01-09T07:50:39Z (collector serial 8, registry serial 41)
    Only 10.1.2.0/24

    Conflicting: none

    Uncovered: none

    Valid:
      10.1.2.0/24  AS64501  valid

    Changes within 30 days:
      2027-01-19T07:50:38Z  10.1.2.0/24  AS64501  valid -> conflicting (wrong origin)  carried by 10.1.0.0/16 AS64500, another network

    Totals                                   Routes  IPv4 addresses  IPv6 addresses
    Announced                                     1             256               0
    Valid                                         1             256               0
    Conflicting                                   0               0               0
    Uncovered                                     0               0               0
    With no valid route now                                       0               0
    Losing every valid route within 30 days                       0               0

- A broader route isn't listed, but it can still carry the traffic. Here 10.1.0.0/16 does, so no
  address loses every valid route.
- If no announcement is inside, the report is empty and the exit code is 1. Either the blocks were
  mistyped or their routes have gone.
- A block is IPv4 or IPv6, written as the servers write one. A bare address, bits set after the prefix,
  or `--only` together with `--members` exits with 2 before any call.

## A report for each member
`--members FILE` replaces the list of routes with what each member has to do, and which addresses it
will lose otherwise. Each line of the file has a network and a name, and networks with the same name
are one member:

    # Blank lines, and those that begin with #, are skipped.
    AS64500 Backbone
    AS64501 North University
    AS64502 South College
    AS64503 North University

So that no network goes unwatched, the file is refused if a line, once the white space at its ends has
been trimmed, has either of these:
- A control character other than a tab (U+0000 to U+001F, or U+007F to U+009F), or U+2028 or U+2029,
  even in a comment. So lines can't end with CR alone.
- A name with `AS`, in capitals, straight before a digit from 0 to 9, even an innocent one such as
  `TEXAS2`. A comment may mention a network.

The demo prints this report too:

    As of 2027-01-09T07:50:39Z (collector serial 8, registry serial 41)

    Backbone:
      now authorize or withdraw 10.1.3.0/24 AS64500
    North University:
      2027-01-19T07:50:38Z renew 10.1.2.0/24 max 24 AS64501
      2027-01-19T07:50:38Z 10.1.2.0/24 diverted to AS64500
      2027-01-29T07:50:38Z renew 2001:db8::/32 max 48 AS64503
    South College: ok

    Unreachable at some time: 0 IPv4, 0 IPv6
    Diverted at some time: 256 IPv4, 0 IPv6

Routers are taken to drop conflicting routes, and to accept valid and uncovered ones, whoever announces
them. Traffic takes the most specific accepted route. Among routes for one block, the member's own
networks win, and then the lowest number.

| Line | Meaning |
|-|-|
| `renew` | This authorization's expiry ends the validity of one of the member's routes. |
| `authorize or withdraw` | This route conflicts now, or is uncovered until it first does. |
| `unreachable` | No accepted route holds these addresses. |
| `diverted to` | Their traffic goes to a network that isn't the member's. A route that's more specific than all of the member's doesn't count, since it would take the traffic anyway. |
| `no routes` | The member announces nothing, so it isn't `ok`. |

An outage that ends in the period is followed by `until` and the time. The totals are over all members
and the whole period, and each counts an address once.

## Limits that could surprise you
The first four can give exit 0 when something is wrong.

- **The alarm stops once an authorization has expired.** If nothing else covers the route, it's just
  uncovered from then on, and needs no attention.
- **One mistyped block or network among several isn't pointed out.** `--only` is content if any of its
  blocks has a route, and a member can be `ok` if any of its networks has one.
- **A stranger who takes an uncovered member's traffic isn't mentioned.** If the stranger announces a
  more specific block, the member is still `ok`, and no address counts as diverted.
- **`--only` says nothing of addresses that depend on a broader route alone.** They may be in your block
  and about to become unreachable, but that route isn't inside.
- **A route that's retired during the run may be called conflicting.** That happens if the route and its
  authorization are both removed after the collector has been read, and before the registry has.
- **A brief failure can lose the run.** Without a `Retry-After`, a call's three tries are over in about
  0.2 s, so a server that drops connections for one second gives exit 3. A reply that's cut short is
  tried again only if it stated its length.
- **A report can be old without saying so.** A listing is only compared with what the server has said in
  this run, so there's no warning if every reply comes from a copy of the server that lags behind.

## How long it takes
On one machine, the full report on a million routes and 500,000 authorizations took 2 s and 410 MB. The
members' report on 20,000 of those routes took under half as long. `--only` still reads both listings
in full, and took about a fifth as long for a small part of them. Three cases are slow for their size, and
the first two are the slowest that we know of:

- **A member's conflicting default route makes the members' report huge,** since it lists every gap
  between the other routes. Over a million scattered routes, one such member took 3 s and 1.1 GB, and
  ten took 12 s and 4.8 GB.
- **Expired authorizations slow down every route beneath them.** A million routes in sixteen /8s took
  1.5 s, but 14 s when the registry also kept a year of each /8's daily renewals.
- **Networks that announce the same block can each carry the others' traffic.** With just 800 of them,
  all expiring in the period, the report had 320,000 lines and took 0.7 s.

## What the servers have to answer
Both answer two requests below their URL, in JSON. Every field is required, and others are ignored.

    GET /snapshot
    {"session": "a1", "serial": 40, "entries": [ENTRY, …]}

    GET /changes?after=40
    {"session": "a1", "latest": 42, "changes": [{"serial": 41, "removed": [ENTRY, …], "added": [ENTRY, …]}, …]}

The collector's entries are announcements, and the registry's are authorizations, in IPv4 or IPv6:

    {"block": "10.1.2.0/24", "origin": 64500}
    {"block": "10.1.0.0/16", "max_length": 24, "origin": 64500, "starts": "2027-01-01T00:00:00Z", "expires": "2028-01-01T00:00:00Z"}

- A collector's entry that has all of `max_length`, `starts` and `expires` looks like an
  authorization, and is refused. One or two of them are ignored.
- A change names the whole entry that it removes. It removes and then adds, so a renewal is one
  change.
- After a *gap*, which is any sign that a change was missed, the command loads that listing again.
- Entries that differ only in an ignored field, such as an `id` or a `peer`, are the same entry. It's
  *doubled* once a snapshot lists it more than once, or a change adds it when it's already there, and
  it still counts once. The command doesn't guess whether a copy remains, so a change that removes a
  doubled entry is a gap. A server that makes such a change after each of four snapshots in a row gets
  no report, as may a busy collector that lists a route once for each peer.
- A change that removes one entry twice is a gap too, even if it adds the entry back.
- Serials go up by one. `latest` is the newest, and a page may stop short of it. The command sets
  out for the first page's `latest`. Once it's there, it sets out again for the highest that the pages
  have given, at most ten times. If the feed is still ahead, there's the usual report and exit code,
  and a line on standard error gives the server, the serial reached and that `latest`.
- A server that loses its history starts a new `session`. One that has dropped the changes that were
  asked for answers 410.
- A reply has to be under 1 GiB, before and after any gzip is undone.

## What's proved
The proofs begin once a reply has been decoded, and end before the report is written as text. Both of
those jobs are only tested.

Judging a route:
- A route is called valid, uncovered, "too specific" or "wrong origin" exactly when it is so, as those
  words are defined above.
- A route that isn't valid is "carried by" another exactly when some announced route holds its whole
  block and is valid at that moment. The most specific is chosen.
- Every route is judged once, by the whole of both listings. With `--only`, every route inside is, and
  no other.
- Each change that's forecast follows from the listings, and none in the period is left out, however
  brief.
- A route is found to need attention exactly when it does, as that's defined above. So there are no
  false alarms.

The full report's totals:
- Each of the six address totals, in IPv4 and in IPv6, is what you'd get by asking the listings about
  every address in turn. None is counted twice or left out. Working out the totals never panics.
- With `--only`, that holds of the addresses of the routes inside. The last two totals go by every
  valid route, inside or not.

The members' report:
- If the file is accepted, every network that's written in it as `AS` and a number, on a line that
  isn't a comment, is read as some member's. That a comment can't hide a line is only tested.
- A member's address is listed as unreachable, or as diverted to a network, for exactly the moments
  when the listings make it so, whichever other members there are. The rest of this report is only
  tested, including which members are `ok`.

Reading the servers, for both the collector and the registry:
- A change is applied only if it's the very next one of the same session, and each entry that it removes
  is listed, isn't doubled and is removed just once. It then removes and adds just the entries that it
  names.
- One change never drops an entry while the server still has a copy of it, provided that the server
  reports each copy. That a snapshot and a whole series of changes give the server's listing is only
  tested.
- A listing is used only if, from its snapshot on, every request was answered in the end and the feed
  had no gap.
- That listing has reached a `latest` that one of its pages gave. If another page gave a higher one, a
  line is written to standard error.
- A reloaded listing isn't behind any snapshot, `latest` or change that its session gave before. Nor is
  it from a session that has been replaced, taking the one that came up later to be the newer. That a
  reload gets past a 410 is only tested.
- A block that's written as a bare address, with no `/`, is refused.
- Every call tells the HTTP client to refuse a reply of more than 1 GiB.

The command:
- It reads the announcements, then the authorizations, then the clock. It judges by just those entries,
  and the period ends exactly `--days` after that moment.
- It never judges an empty listing.
- It starts on the listings only once any members file has been read and accepted, and never with
  both `--only` and `--members`.
- Once a report is written, the exit code is 0 exactly when it has a route and none of its routes needs
  attention. Without `--only`, it always has a route. With `--members`, the code is 0 exactly when the
  report calls every member `ok`.

## What's only tested
These are tested, and not proved:
- That a healthy server's listing is accepted, and that a gap is mended if a reload can mend it. The
  proofs about reading would also hold of a program that always gave up.
- That a growing feed is followed for ten more rounds and no further, and what the warning says.
- The requests themselves: which server and path they go to, `no-cache`, the retries, the time
  limits, that redirects aren't followed, and the waits between reloads.
- Undoing gzip, and the limit of 1 GiB once it's undone.
- That other malformed entries are refused, that authorizations aren't read as announcements, and that
  one URL can't be given for both servers.
- Which moments are looked at, which the proofs take as given. Changes are forecast from just after now,
  and members' outages from now, both up to and including the period's last moment.
- Which members files are accepted, and which member a network is read into.
- In the members' report: that each of the file's members appears under its own name, the `renew`,
  `authorize or withdraw` and `no routes` lines, the order of the lines and the two totals. Also that
  each outage is given whole, and in the fewest blocks.
- That a member with routes is `ok` exactly when none of them needs attention, and that its lines are
  the very same whoever else is listed.
- How long a report takes, on a million routes and on crowded blocks.
- In the report's text: that each route is in one list, which figure goes in which row, and the `Only`
  line.
- Reading the command line, with its blocks and any repeated option, and which of the codes 1 to 4 a run
  exits with.

The judging, the totals and the members' lines are also compared with two independent models on
generated listings. The command runs against fake servers that fail, stall and lose changes, and over
real sockets, by http and https.

To check all of this, run `stet prove --thorough` and then `stet test --thorough --scripts`. The scripts
need `--thorough`, since test/large_members.py times out on the quicker build that they get without it.
NOTES.md has the rules that must always hold, and the finer ones that this page leaves out.
