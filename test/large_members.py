#!/usr/bin/env -S python3 -B
# Runs the built command, $PROGRAM, on a million routes, 20,000 of them from 500 members, and compares
# the processor time of the members' report with the full one's.
import ipaddress

from harness import Listing, announcement, authorization, day, members_option, serve, timed_report


# The first few members announce a /4, which is valid until day 28 and then conflicts. All the other
# routes are /24s within it, so every one of them matters to those members.
def check(sharers, is_compared):
    whole, members, blocks = ipaddress.ip_network("16.0.0.0/4"), range(1, 501), 1_000_000 - sharers
    routes, registry = [], [authorization(str(whole), 4, 0)]
    expected = {origin: [f"Member {origin}:"] for origin in members}

    # A member's /24s have no authorization from its own day until day 27.
    for i in range(blocks):
        block = f"{16 + (i >> 16)}.{i >> 8 & 255}.{i & 255}.0/24"
        if i % 49 == 0 and i // 49 < 20_000 - sharers:
            origin = 1 + i // 49 % 500
            lapses = 1 + origin / 20
            registry += [authorization(block, 24, origin, expires=lapses), authorization(block, 24, origin, starts=27)]
            expected[origin].append(f"  {day(lapses)} renew {block} max 24 AS{origin}")
            if origin > sharers:
                expected[origin].append(f"  {day(lapses)} {block} diverted to AS1 until {day(27)}")
        else:
            origin = 1000 + i // 10
            registry.append({**registry[0], "block": block, "max_length": 24, "origin": origin})
        routes.append(announcement(block, origin))

    for origin in members:
        expected[origin].sort(key=lambda line: "diverted" in line)
    for origin in members[:sharers]:
        routes.append(announcement(str(whole), origin))
        registry.append(authorization(str(whole), 4, origin, expires=28))
        expected[origin].append(f"  {day(28)} renew {whole} max 4 AS{origin}")
        for block in ipaddress.summarize_address_range(whole[256 * blocks], whole[-1]):
            expected[origin].append(f"  {day(28)} {block} unreachable")

    with serve(Listing([(0, routes)]), Listing([(0, registry)])) as options:
        with members_option((origin, f"Member {origin}") for origin in members) as option:
            report, seconds = timed_report(*options, *option, timeout=120)
        if is_compared:
            _, full_seconds = timed_report(*options, timeout=120)
            assert seconds <= full_seconds, (seconds, full_seconds)

    diverted = sum("diverted" in line for lines in expected.values() for line in lines)
    assert report.splitlines()[2:] == [line for lines in expected.values() for line in lines] + [
        "",
        f"Unreachable at some time: {whole.num_addresses - 256 * blocks:,} IPv4, 0 IPv6",
        f"Diverted at some time: {256 * diverted:,} IPv4, 0 IPv6",
    ]


check(sharers=1, is_compared=True)

# The full report would take minutes on this one, since each /24 has 500 possible fallbacks.
check(sharers=500, is_compared=False)
