# Notes

## Open questions about the spec
None.

## Rules that must always hold
1. One matching authorization makes my announcement valid, however many others disagree, and
   nothing else does.
2. No announcement is called invalid from a registry listing that has missed a change. After a gap,
   the listing is loaded again.
3. If my announcement will lose its backing in the period that I asked about, even briefly, I'm told
   when. I'm never warned of a change that won't happen.
4. The full report, with or without `--only`, tells me that another route would carry my traffic only
   if it holds my whole block and is itself valid at that time. If there is such a route, I'm told.
5. No total counts an address twice, or leaves one out.
6. If a server fails or sends nonsense, I get an error, and never a report made from part of the data.
7. My route is never called conflicting, or left out, because one of two copies of an entry was
   removed.
8. If a report is behind a `latest` that the server gave for that session, I'm told.
9. I never get exit 0 from an empty listing, or from authorizations read as announcements.
10. With `--members`, my address is listed as unreachable or diverted for exactly the moments when it
    is so, however brief.
11. If I'm a member with routes, I'm `ok` exactly when none of them needs attention in the full report.
12. My lines never depend on which other members the file lists.
13. With `--only`, every announcement inside my blocks is listed once, and no other is listed.
14. A report with `--only` exits 0 exactly when some announcement is inside, and none of those needs
    attention.
15. If my members file is accepted, every network written in it as `AS` and a number, outside a
    comment, is watched.
16. Removing an entry more often than it was listed is always a gap.
17. A 429, 500, 502, 503 or 504 gets the same tries, whatever its body.

## Other rules
- The servers speak the protocol that README.md gives. No credentials are sent.
- "Invalid" means conflicting: some authorization covers the block, and none matches. An announcement
  that nothing covers is uncovered, and not invalid (RFC 6811).
- An authorization is in force from `starts`, up to but not at `expires`, by this machine's clock. One
  that expires before it starts is never in force.
- The period ends exactly `--days` times 24 hours from now, and includes that moment.
- The forecast supposes that the same routes stay announced, and that the registry adds nothing.
- An authorization for AS 0 covers its block, and matches no announcement.
- IPv4 and IPv6 never cover each other, even as mapped addresses, and are totaled apart.
- A conflict is "too specific" if the network is authorized for those addresses in larger blocks
  only. Otherwise it's "wrong origin".
- The same block from another network counts as a broader route, since it would carry the traffic too.
  The report says when the traffic would go to another network.
- Among fallbacks for the same block, the announcement's own network wins, and then the lowest number.
- Gaining, losing or switching a fallback is reported as a change, even if the status stays the same.
- An uncovered route is never a fallback, though most routers accept one. Nor are more specific
  routes, though the totals of addresses with no valid route do take them into account. In the
  members' report, both kinds carry traffic.
- Each total counts an address once. But an address in a valid /16 and a conflicting /24 is in both of
  those totals, so they can add up to more than the whole.
- "Losing every valid route" counts the addresses that have a valid route now, and have none at some
  moment of the period.
- The collector is read before the registry. Each feed is read at least as far as its first page's
  `latest`, and as far as any snapshot, `latest` or change that the session gave before a reload.
  After a 410, it's read at least one change past the serial that was asked about.
- Each load has its own ten extra rounds. A feed that's still ahead after them has no gap, so its
  listing is judged as it stood at the serial that was reached.
- A gap is a serial that's skipped, repeated or held back, a new session or one that's been replaced,
  a feed that ends before the serial that we've reached or set out for, a 410, or the removal of an
  entry that isn't listed, is doubled or is removed twice in one change, even to renew it. Adding one
  that's listed is not.
- A change that adds the same entry twice doubles it. A reload starts afresh on what's doubled.
- A gap in the collector's feed is treated as one in the registry's. Each reload is noted on standard
  error.
- If a gap is still there after three reloads, which wait 0, 2 and 4 s, the run fails with no report.
- Of two sessions, the one that first came up later in the run has replaced the other. If a server's
  copies answer from the new session and then from the old one, the run may fail, or report from the
  old one if all of a reload comes from it.
- An empty listing isn't reloaded. It's an error even if its feed is still ahead after the ten rounds.
- One malformed entry fails the run, such as a block with no length or with bits set after its prefix,
  or a `max_length` that's shorter than the block's prefix or longer than an address.
- A collector's entry has `max_length`, `starts` or `expires` whatever the value is, even null. Giving
  one of them twice is malformed, as it is for `block` and `origin`.
- A call that gets no answer, or a 429, 500, 502, 503 or 504, is tried three times in all, however
  many calls failed before it. Its `Retry-After` is waited for, whatever its body, unless a call's waits
  would come to more than about three times `--timeout` (and 30 s). Then the run fails at once.
- Redirects aren't followed, and nothing is saved between runs.
- The members file is UTF-8, or else it's unreadable. It may begin with a byte-order mark, and its lines
  end with LF or CR LF. Any Unicode white space is trimmed from a line's ends.
- A network in that file is `AS`, in capitals, and decimal digits. `AS007` is `AS7`.
- A name is the rest of its line, with any `#` or inner white space that README.md allows. So a `#` after
  a name doesn't begin a comment. Names are compared and printed exactly as they're written.
- Outages are compared as the period shows them. All that are under way start `now`, and all that
  outlast the period have the same end. One that ends at the period's last moment has an `until`.
- An authorization that's never in force gets no `renew` line.
- An uncovered route from AS 0 is accepted like any other, so traffic can be `diverted to AS0`.
- An address that's unreachable at one time and diverted at another is in both of those totals.
- `--only` chooses what's reported, and not what's consulted. An announcement inside has the same lines
  as in the full report, so its fallback may be a route that's left out.
- With `--only`, the totals count the addresses of the announcements inside, and not the rest of the
  blocks. For "With no valid route now" and "Losing every valid route", a valid route that's left out
  still counts as one.
- The `Only` line drops a block that's given again, however it's spelled, but not one that lies within
  another.
- `--only` with `--members` is refused before the members file is read.
- `--help` prints the help and exits 0, even if it's given twice.
