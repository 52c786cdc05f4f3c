# Reviews

## 2027-01-09, at e3c3af7
One small bug, and no wrong status, total or outage for the listings that were read.

Tried, on the built command against servers on the loopback address:
- Odd blocks in replies and in `--only` (/0, /128, mapped IPv4, leading zeros, zones), odd dates (year
  9999, offsets, leap seconds, fractions), odd JSON, and `--days` from 0 to the largest.
- Members files with a byte-order mark, CR, UTF-16, control characters and odd spaces, or from a pipe.
- Replies that stall, are cut short or are badly compressed, `Retry-After`, 410s, new sessions, the
  largest serial, a feed of 30,000 pages, and a full or closed standard output.
- A million random routes in all three reports (1 to 6 s), and replies just under and over 1 GiB.

### Bugs
**1. A 503 or 429 isn't tried again if its body is wrongly marked as gzip.** This is minor, since the
run fails loudly.
- Input: the registry answers its first `GET /snapshot` with status 503, `Content-Encoding: gzip` and
  the plain text `busy`, as a server may if it sets that header before it meets an error. Its later
  replies are healthy. The collector announces 10.1.0.0/16 from AS64501, and the registry authorizes
  just that.
- Right answer: a second try, a report and exit 0. NOTES.md says that a call that gets a 429 or a 503
  "is tried three times in all". The same reply with 500, 502 or 504 is tried again.
- What it did: asked the registry once, printed no report, and exited with 3 and "can't read the
  registry: the peer responded with 503". So it does with 429, with `Retry-After: 1`, and for the
  collector.

### For the owner to decide
Each of these was seen, and goes against neither README.md nor NOTES.md. The first six can give exit 0
when something is wrong. R is the route 10.1.0.0/16 from AS64501.

1. **A members file whose lines end with CR alone is read as one member.** The file is
   `AS64501 North\rAS64502 South\r`. R is valid, and South's 10.2.0.0/16 is conflicting and unreachable.
   The exit is 0, and a terminal shows `AS64502 South: ok`, since all the rest of the file is taken for
   North's name. With LF the exit is 1. Should a name with a CR in it be refused?
2. **One mistyped block or network among several goes unremarked.** With R valid and 10.2.0.0/16
   conflicting, `--only 10.1.0.0/16 --only 11.2.0.0/16` exits 0. Likewise a member with two networks is
   `ok` when one of them is mistyped, or has lost all its routes. Should each be named?
3. **A lagging copy of a server can replace the newer one.** The registry's snapshot is from session
   `new`, in which R conflicts. Its first page and all of the reload come from session `old`, in which
   R is valid. R is reported valid, with exit 0 and just the usual note of a reload. The other way
   round, R is falsely called conflicting. And if only that one page comes from `old`, every reload
   from `new` is refused, and the exit is 3.
4. **A feed that's still ahead after ten rounds doesn't alter the exit code.** Every `after=N` gets
   change N+1 and `latest` N+2, and change 14 removes R's authorization, so that R conflicts. The report
   stops at 13 and calls R valid, with exit 0. Only standard error says that it's behind.
5. **The alarm stops once an authorization has expired.** If nothing else covers R, the exit is 1 until
   its authorization expires, and 0 from then on, since R is just uncovered.
6. **A stranger who takes an uncovered member's traffic isn't mentioned.** R is uncovered, and AS666
   announces 10.1.0.0/17. R's member is `ok`, and no address is diverted.
7. **The two reports disagree about a broader uncovered route.** R conflicts, and AS1's 10.0.0.0/7 is
   uncovered. The full report says "no broader valid route", and the members' says `diverted to AS1`.
8. **Removing an entry twice in one change isn't a gap,** even if it was listed just once. That suggests
   a missed change, but R is called conflicting with no reload. Two changes that do the same are a gap.
9. **A collector that lists a route once for each peer may never get a report.** If one peer withdraws
   it after each snapshot, the exit is 3 after three reloads.
10. **A member's conflicting default route makes the members' report huge.** On a million random routes,
    with AS 0 authorized for 0.0.0.0/0, one member that announces that block brings the report to 40 MB.
    Ten bring it to 390 MB and 7 s, twice the full report's time. Fifty bring it to 1.9 GB, 33 s and
    10 GB of memory.
