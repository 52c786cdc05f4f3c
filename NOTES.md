# Notes

## Open questions about the spec
- **What do the two servers speak?** The spec names no protocol. This program uses a small one in
  JSON, with a snapshot and a feed of numbered changes.
- **Is "invalid" the same as "conflicting"?** It's taken to be: some authorization covers the block,
  and none matches. An announcement that nothing covers is uncovered, and not invalid (RFC 6811).
- **Does the same block from another network count as a "broader" route?** It does here, since it
  would carry the traffic too. The report says when the traffic would go to another network.
- **Does an address count under two statuses?** Each total counts it once. But an address in a valid
  /16 and a conflicting /24 is in both of those totals, so they can add up to more than the whole.
- **What if the gap is still there after a reload?** The command tries a few more times, and then
  fails with no report.

## Rules that must always hold
1. One matching authorization makes my announcement valid, however many others disagree, and
   nothing else does.
2. No announcement is called invalid from a registry listing that has missed a change. After a gap,
   the listing is loaded again.
3. If my announcement will lose its backing in the period that I asked about, even briefly, I'm told
   when. I'm never warned of a change that won't happen.
4. I'm told that another route would carry my traffic only if it holds my whole block and is itself
   valid at that time. If there is such a route, I'm told.
5. No total counts an address twice, or leaves one out.
6. If a server fails or sends nonsense, I get an error, and never a report made from part of the data.
