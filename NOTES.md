# Notes

## Open questions about the spec
None.

## Rules that must always hold
1. One matching authorization makes my announcement valid, however many others disagree, and
   nothing else does.
2. No announcement is called invalid from a registry listing that has missed a change. After a gap,
   the listing is loaded again.
3. If my announcement will lose its backing in the period that I asked about, even briefly, I'm told
   when. I'm never warned of a change that won't happen.
4. The full report, with or without `--only`, tells me that another route would carry my traffic only
   if it holds my whole block and is itself valid at that time. If there is such a route, I'm told.
5. No total counts an address twice, or leaves one out.
6. If a server fails or sends nonsense, I get an error, and never a report made from part of the data.
7. My route is never called conflicting, or left out, because one of two copies of an entry was
   removed.
8. If a report is behind a `latest` that the server gave for that session, I'm told.
9. I never get exit 0 from an empty listing, or from authorizations read as announcements.
10. With `--members`, my address is listed as unreachable or diverted for exactly the moments when it
    is so, however brief.
11. If I'm a member with routes, I'm `ok` exactly when none of them needs attention in the full report.
12. My lines never depend on which other members the file lists.
13. With `--only`, every announcement inside my blocks is listed once, and no other is listed.
14. A report with `--only` exits 0 exactly when some announcement is inside, and none of those needs
    attention.
15. If my members file is accepted, every network written in it as `AS` and a number, outside a
    comment, is watched.
16. Removing an entry more often than it was listed is always a gap.
17. A 429, 500, 502, 503 or 504 gets the same tries, whatever its body.

## Other rules
Judging and reporting:
- An authorization is in force from `starts`, up to but not at `expires`, by this machine's clock. One
  that doesn't expire after it starts is never in force, and gets no `renew` line.
- The forecast supposes that the same routes stay announced, and that the registry adds nothing.
- IPv4 and IPv6 never cover each other, even as mapped addresses.
- The fallback that a route is "carried by" may be the same block from another network. Among those for
  one block, the route's own network wins, and then the lowest number. Gaining, losing or switching a
  fallback is reported as a change, even if the status stays the same.
- An uncovered or more specific route is never a fallback, though both carry traffic in the members'
  report. The totals of addresses with no valid route do take more specific routes into account.
- An address can be in several totals, as when it's in a valid /16 and a conflicting /24, or is
  unreachable at one time and diverted at another. So they can add up to more than the whole.
- "Losing every valid route" counts the addresses that have a valid route now, and have none at some
  moment of the period.
- Outages are compared as the period shows them. All that are under way start `now`, and all that
  outlast the period have the same end. One that ends at the period's last moment has an `until`.
- The `Only` line drops a block that's given again, however it's spelled, but not one that lies within
  another.

Reading the servers:
- Besides the removals that README.md gives, a gap is a serial that's skipped, repeated or held back, a
  new session or one that's been replaced, a feed that ends before the serial that we've reached or set
  out for, a 410, or the removal of an entry that isn't listed. Adding one that's listed is not.
- A gap in either feed gets up to three reloads, which wait 0, 2 and 4 s and are noted on standard error.
  If it's still there, the run fails. Each reload starts afresh on what's doubled and on its ten extra
  rounds, and after a 410 it has to get at least one change past the serial that was asked about.
- If a server's copies answer from a new session and then from the old one, the old one is taken for the
  newer. The run may fail, or report from the old one if all of a reload comes from it.
- An empty listing isn't reloaded. It's an error even if its feed is still ahead after the ten rounds.
- One malformed entry fails the run, such as a block with bits set after its prefix, a `max_length`
  that's shorter than the block's prefix or longer than an address, or any of the five fields given
  twice. A collector's entry has `max_length`, `starts` or `expires` whatever the value is, even null.
- A call that gets no answer, or a 429, 500, 502, 503 or 504, is tried three times in all, however
  many calls failed before it. Its `Retry-After` is waited for, whatever its body, unless a call's waits
  would come to more than about three times `--timeout` (and 30 s). Then the run fails at once.
- No credentials are sent, redirects aren't followed, and nothing is saved between runs.

The command line and the members file:
- `--help` prints the help and exits 0, even if it's given twice.
- `--only` with `--members` is refused before the members file is read.
- That file is UTF-8, or else it's unreadable. It may begin with a byte-order mark, and its lines end
  with LF or CR LF. Any Unicode white space is trimmed from a line's ends.
- A network in it is `AS`, in capitals, and decimal digits, so `AS007` is `AS7`. The name is the rest of
  the line, so a `#` after it doesn't begin a comment. Names are compared and printed exactly as they're
  written.
