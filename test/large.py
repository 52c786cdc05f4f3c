#!/usr/bin/env -S python3 -B
# Runs the built command, $PROGRAM, on a million routes, which is about the size of the Internet's
# table, with and without --only.
from harness import Listing, announcement, authorization, serve, timed_report, totals_in

# Each site announces an IPv4 /23, both of its /24s, and an IPv6 /48. The /23 and the first /24 are
# authorized, and at every tenth site the /23's authorization expires in the period.
sites = 250_000
routes, authorizations = [], []
for site in range(sites):
    network, third, origin = f"{1 + (site >> 15)}.{site >> 7 & 255}", site % 128 * 2, site + 1
    whole, low, high = f"{network}.{third}.0/23", f"{network}.{third}.0/24", f"{network}.{third + 1}.0/24"
    v6 = f"2001:{site >> 16:x}:{site & 0xffff:x}::/48"
    routes += [announcement(block, origin) for block in (whole, low, high, v6)]
    authorizations.append(authorization(whole, 23, origin, expires=300 if site % 10 else 10))
    authorizations.append(authorization(low, 24, origin))

# The last 20,000 authorizations come by the feed.
feed = [{"serial": serial, "removed": [], "added": [each]}
        for serial, each in enumerate(authorizations[-20_000:], 1)]
listings = Listing([(0, routes)]), Listing([(0, authorizations[:-20_000])], feed)


# Checks the totals of the first `count` sites, and returns the processor time that they took.
def check_sites(count, only=()):
    with serve(*listings) as options:
        report, seconds = timed_report(*options, *(f"--only={block}" for block in only), timeout=240)
    assert totals_in(report) == [
        [4 * count, 512 * count, count << 80],
        [2 * count, 512 * count, 0],
        [count, 256 * count, 0],
        [count, 0, count << 80],
        [0, count << 80],
        [256 * count // 10, 0],
    ]
    return seconds


# --only is no slower, even if it names each of 20,000 routes.
full_seconds = check_sites(sites)
only_seconds = check_sites(5_000, [route["block"] for route in routes[:20_000]])
assert only_seconds <= full_seconds, (only_seconds, full_seconds)
