# Reviews

## 2027-01-09, at e3c3af7
One small bug, and no wrong status, total or outage for the listings that were read.

Tried, on the built command against servers on the loopback address:
- Odd blocks in replies and in `--only` (/0, /128, mapped IPv4, leading zeros, zones), odd dates (year
  9999, offsets, leap seconds, fractions), odd JSON, and `--days` from 0 to the largest.
- Members files with a byte-order mark, CR, UTF-16, control characters and odd spaces, or from a pipe.
- Replies that stall, are cut short or are badly compressed, `Retry-After`, 410s, new sessions, the
  largest serial, a feed of 30,000 pages, and a full or closed standard output.
- A million random routes in all three reports (1 to 6 s), and replies just under and over 1 GiB.

### Bugs
**1. A 503 or 429 isn't tried again if its body is wrongly marked as gzip.** This is minor, since the
run fails loudly.
- Input: the registry answers its first `GET /snapshot` with status 503, `Content-Encoding: gzip` and
  the plain text `busy`, as a server may if it sets that header before it meets an error. Its later
  replies are healthy. The collector announces 10.1.0.0/16 from AS64501, and the registry authorizes
  just that.
- Right answer: a second try, a report and exit 0. NOTES.md says that a call that gets a 429 or a 503
  "is tried three times in all". The same reply with 500, 502 or 504 is tried again.
- What it did: asked the registry once, printed no report, and exited with 3 and "can't read the
  registry: the peer responded with 503". So it does with 429, with `Retry-After: 1`, and for the
  collector.

### For the owner to decide
Each of these was seen, and goes against neither README.md nor NOTES.md. The first six can give exit 0
when something is wrong. R is the route 10.1.0.0/16 from AS64501.

1. **A members file whose lines end with CR alone is read as one member.** The file is
   `AS64501 North\rAS64502 South\r`. R is valid, and South's 10.2.0.0/16 is conflicting and unreachable.
   The exit is 0, and a terminal shows `AS64502 South: ok`, since all the rest of the file is taken for
   North's name. With LF the exit is 1. Should a name with a CR in it be refused?
2. **One mistyped block or network among several goes unremarked.** With R valid and 10.2.0.0/16
   conflicting, `--only 10.1.0.0/16 --only 11.2.0.0/16` exits 0. Likewise a member with two networks is
   `ok` when one of them is mistyped, or has lost all its routes. Should each be named?
3. **A lagging copy of a server can replace the newer one.** The registry's snapshot is from session
   `new`, in which R conflicts. Its first page and all of the reload come from session `old`, in which
   R is valid. R is reported valid, with exit 0 and just the usual note of a reload. The other way
   round, R is falsely called conflicting. And if only that one page comes from `old`, every reload
   from `new` is refused, and the exit is 3.
4. **A feed that's still ahead after ten rounds doesn't alter the exit code.** Every `after=N` gets
   change N+1 and `latest` N+2, and change 14 removes R's authorization, so that R conflicts. The report
   stops at 13 and calls R valid, with exit 0. Only standard error says that it's behind.
5. **The alarm stops once an authorization has expired.** If nothing else covers R, the exit is 1 until
   its authorization expires, and 0 from then on, since R is just uncovered.
6. **A stranger who takes an uncovered member's traffic isn't mentioned.** R is uncovered, and AS666
   announces 10.1.0.0/17. R's member is `ok`, and no address is diverted.
7. **The two reports disagree about a broader uncovered route.** R conflicts, and AS1's 10.0.0.0/7 is
   uncovered. The full report says "no broader valid route", and the members' says `diverted to AS1`.
8. **Removing an entry twice in one change isn't a gap,** even if it was listed just once. That suggests
   a missed change, but R is called conflicting with no reload. Two changes that do the same are a gap.
9. **A collector that lists a route once for each peer may never get a report.** If one peer withdraws
   it after each snapshot, the exit is 3 after three reloads.
10. **A member's conflicting default route makes the members' report huge.** On a million random routes,
    with AS 0 authorized for 0.0.0.0/0, one member that announces that block brings the report to 40 MB.
    Ten bring it to 390 MB and 7 s, twice the full report's time. Fifty bring it to 1.9 GB, 33 s and
    10 GB of memory.

## 2027-01-09, again, at c9a7489
One more small bug, and still no wrong status, total or outage for the listings that were read. Bug 1
is still there. The numbers go on from those above.

Tried, on the built command against servers on the loopback address:
- https, with good, untrusted, expired and misnamed certificates, and with abrupt closes. URLs with a
  query, a user name or an IPv6 address, and the two servers swapped.
- Chunked and interim replies, dropped connections, 410s with odd bodies, and calls or waits of up to
  two minutes. Each required field left out, and odd content in the ignored fields.
- 2,000 runs against servers that keep changing, restart and lose changes, with times a microsecond
  apart. 121 gave up on a gap. In the rest, the lists, the changes and the exit code, with and without
  `--only`, matched a new model at the serials in the heading.
- Options given twice, members files reached through links, stop signals, a full or closed standard
  error, and a slow reader of the report.
- 80,000 members, one member with 200,000 routes, a million sparse IPv6 routes, 300 default routes
  above a million others, and years of expired authorizations.

### Bugs
**2. Over https, a server that's slow to take a connection gets 10 s, whatever `--timeout` says.** This
is minor, since the run fails loudly.
- Input: an https server with a trusted certificate waits 12 s before it starts each TLS handshake, as
  a busy one may, and then answers at once. As the collector it announces 10.1.0.0/16 from AS64501, and
  as the registry it authorizes just that.
- Right answer: a report and exit 0. README.md and `--help` say that `--timeout` is "how long one call
  may take", 60 s by default, and no shorter limit is given. The same wait over http gives the report,
  and so does a wait of 9 s over https.
- What it did: gave up on each of three tries after 10 s, printed no report, and exited with 3 and "the
  TLS handshake timed out. It gets at most 10 s, whatever timeout is". So it does with `--timeout 5m`.

### For the owner to decide
Each of these was seen. The first three can give exit 0 when something is wrong. R is as above.

11. **If `--members` is given twice, the first file is dropped without a word.** R is North's and valid,
    and South's 10.2.0.0/16 is conflicting and unreachable. `--members south.txt --members north.txt`
    prints just `North: ok` and totals of 0, and exits 0. The other way round, it exits 1. Since `--only`
    does add up, a user may expect this to. Should it be refused?
12. **A second network on a line of the members file is taken for part of the name.** With the same
    routes, `AS64501 AS64502 North` gives `AS64502 North: ok` and exit 0, and AS64502 isn't watched. So
    it goes when two files are joined and the first has no final line end: `NorthAS64502 South: ok`.
13. **`--only` says nothing of addresses in the block that depend on a broader route alone.** AS1's
    10.0.0.0/8 will conflict in five days, and 10.1.0.0/24 stays valid. `--only 10.1.0.0/16` exits 0,
    with no changes and 0 "Losing every valid route", though 65,280 of that block's addresses will be
    unreachable. The ticket asks for this. Should the report name the broader route?
14. **A comment after a name splits a member in two.** With `AS64501 North # campus` and `AS64511 North`,
    R conflicts, and AS64511's valid 10.0.0.0/8 carries it. The report says `diverted to AS64511` and
    counts 65,536 diverted addresses, though the traffic stays with North.
15. **A route that's retired during the run is called conflicting.** After the collector has been read,
    10.2.0.0/16 is withdrawn, and then its authorization is removed, leaving one for AS 0 above it. The
    route never conflicted while it was announced, but it's reported so, with exit 1. The chance lasts
    for as long as the registry takes to read.
16. **Authorizations that expired long ago slow down every route beneath them.** A million /24s lie in
    sixteen /8s, each with one authorization in force, and the full report takes 3 s. If the registry
    also keeps a year of each one's expired daily renewals, it takes 22 s. With three years (17,536
    entries in all) it takes 65 s, and the members' report 33 s. README.md calls another case the slowest.
17. **A brief failure can still lose the run.** Without a `Retry-After`, the three tries are over in
    about 0.2 s, so a registry that drops connections for one second gives exit 3. And a reply that's cut
    short is tried again if it stated its length, but not if it didn't.
