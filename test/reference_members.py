#!/usr/bin/env -S python3 -B
# Compares the members' report of the built command, $PROGRAM, with a slow model on Python's ipaddress.
# The blocks are of both families, and nest at every length.
import collections
import ipaddress
import itertools
import random

from harness import Listing, announcement, authorization, day, members_option, run, serve

DAYS = 5
MEMBERS = {"North": [4, 2], "South": [3]}

Route = collections.namedtuple("Route", "block origin")
Permit = collections.namedtuple("Permit", "block max_length origin starts expires")


def generate(rng):
    anchors = [ipaddress.IPv4Address(rng.getrandbits(32)), ipaddress.IPv6Address(rng.getrandbits(128))]

    # In most networks the lengths are close together, so that blocks often tie or are each other's halves.
    choices = []
    for anchor in anchors:
        bits = anchor.max_prefixlen
        spread = rng.choice([2, 4, bits])
        shortest = rng.choice([0, (bits - spread) // 2, bits - spread])
        for _ in range(12):
            address = type(anchor)(int(anchor) ^ rng.getrandbits(rng.randint(1, spread)) << bits - shortest - spread)
            choices.append(ipaddress.ip_network((address, shortest + rng.randint(0, spread)), strict=False))

    routes = {Route(rng.choice(choices), rng.randint(0, 5)) for _ in range(rng.choice([3, 12, 30]))}
    permits = [Permit(block, min(block.prefixlen + rng.choice([0, 1, 128]), block.max_prefixlen), rng.randint(0, 5),
                      rng.choice([-1, -1, 1, 3, DAYS]), rng.randint(1, DAYS + 3))
               for block in rng.choices(choices, k=rng.choice([4, 30]))]
    return routes, permits


def model(routes, permits):
    def covering(route, at):
        return [each for each in permits if each.starts <= at < each.expires
                and each.block.version == route.block.version and each.block.supernet_of(route.block)]

    def matching(route, at):
        return [each for each in covering(route, at)
                if each.origin == route.origin != 0 and route.block.prefixlen <= each.max_length]

    days = range(DAYS + 1)
    accepted = [[route for route in routes if matching(route, at) or not covering(route, at)] for at in days]

    def trouble(address, networks, at):
        own = [route.block.prefixlen for route in routes if route.origin in networks and address in route.block]
        holders = [route for route in accepted[at] if address in route.block]
        if not own:
            return None
        if not holders:
            return "unreachable"
        best = max(holders, key=lambda route: (route.block.prefixlen, route.origin in networks, -route.origin))
        if best.origin not in networks and best.block.prefixlen <= max(own):
            return f"diverted to AS{best.origin}"

    # The addresses are cut at every block's edges, so those of one piece all fare alike.
    pieces = []
    for family in (ipaddress.IPv4Address, ipaddress.IPv6Address):
        blocks = [block for block, _ in routes if isinstance(block[0], family)]
        edges = sorted({int(block[0]) for block in blocks} | {int(block[-1]) + 1 for block in blocks})
        pieces += [(family(start), family(end - 1)) for start, end in zip(edges, edges[1:])]

    report, lost = [], {"unreachable": set(), "diverted": set()}
    for name, networks in MEMBERS.items():
        own, lines, outages = [route for route in routes if route.origin in networks], set(), {}
        for route in own:
            for at in days[1:]:
                for block, size, origin, _, _ in [] if matching(route, at) else matching(route, at - 1):
                    lines.add((at, 1, block.version, block, origin, size, f"renew {block} max {size} AS{origin}"))
            at = next((at for at in days if covering(route, at)), None)
            if at is not None and not matching(route, at):
                block, origin = route
                lines.add((at, 2, block.version, block, origin, 0, f"authorize or withdraw {block} AS{origin}"))

        for first, last in pieces:
            for wording, stretch in itertools.groupby(days, lambda at: trouble(first, networks, at)):
                if wording:
                    stretch = list(stretch)
                    until = f" until {day(stretch[-1] + 1)}" if stretch[-1] < DAYS else ""
                    blocks = outages.setdefault((stretch[0], wording + until, first.version), [])
                    blocks += ipaddress.summarize_address_range(first, last)
                    lost[wording.split()[0]].add((first, last))
        for (at, text, version), blocks in outages.items():
            lines |= {(at, 3, version, block, 0, 0, f"{block} {text}") for block in ipaddress.collapse_addresses(blocks)}

        report.append(f"{name}:" + ("" if lines else " ok" if own else " no routes"))
        report += [f"  {day(at) if at else 'now'} {text}" for at, *_, text in sorted(lines)]

    code = 0 if all(line.endswith(": ok") for line in report) else 1
    report.append("")
    for wording, some in lost.items():
        v4, v6 = (sum(int(last) - int(first) + 1 for first, last in some if first.version == version) for version in (4, 6))
        report.append(f"{wording.title()} at some time: {v4:,} IPv4, {v6:,} IPv6")
    return code, report


collector, registry = Listing([(0, [])]), Listing([(0, [])])
members = [(number, name) for name, networks in MEMBERS.items() for number in networks]
with serve(collector, registry) as options, members_option(members) as option:
    for seed in range(300):
        routes, permits = generate(random.Random(seed))
        collector.snapshots = [(0, [announcement(str(block), origin) for block, origin in routes])]
        registry.snapshots = [(0, [authorization(str(block), *rest) for block, *rest in permits])]
        result = run("--days", str(DAYS), *options, *option)
        expected = model(routes, permits)
        assert (result.returncode, result.stdout.splitlines()[2:]) == expected, (seed, result, expected)
