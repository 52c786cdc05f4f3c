#!/usr/bin/env -S python3 -B
# Compares the built command, $PROGRAM, with a slow model on Python's ipaddress. The blocks are of
# both families and nest at every length, which the tests' model of eight addresses doesn't reach.
import ipaddress
import random
import re

from harness import Listing, announcement, authorization, day, run, serve

DAYS = 5


def holds(outer, inner):
    return outer.version == inner.version and outer.supernet_of(inner)


def check(rng, only_count):
    anchors = [ipaddress.IPv4Address(rng.getrandbits(32)), ipaddress.IPv6Address(rng.getrandbits(128))]
    anchors += [type(each)(int(each) ^ 1 << rng.randrange(each.max_prefixlen)) for each in anchors * 2]

    def some_block():
        anchor = rng.choice(anchors)
        return ipaddress.ip_network((anchor, rng.randint(0, anchor.max_prefixlen)), strict=False)

    routes = {(some_block(), rng.randint(1, 2)) for _ in range(30)}
    permits = [(block, rng.randint(block.prefixlen, block.max_prefixlen), rng.randint(0, 2),
                rng.choice([-1, -1, 1, 3]), rng.randint(1, DAYS + 3))
               for block in [some_block() for _ in range(12)]]

    only = [some_block() for _ in range(only_count)]
    inside = [route for route in routes if not only or any(holds(block, route[0]) for block in only)]

    def status(route, at):
        covering = [each for each in permits if each[3] <= at < each[4] and holds(each[0], route[0])]
        sizes = [each[1] for each in covering if each[2] == route[1]]
        if sizes:
            return "valid" if route[0].prefixlen <= max(sizes) else "conflicting (too specific)"
        return "conflicting (wrong origin)" if covering else "uncovered"

    valid = [[route for route in routes if status(route, at) == "valid"] for at in range(DAYS + 1)]

    def fallback(route, at):
        if route in valid[at]:
            return ""
        others = [other for other in valid[at] if holds(other[0], route[0])]
        if not others:
            return " no broader valid route"
        block, origin = max(others, key=lambda other: (other[0].prefixlen, other[1] == route[1]))
        return f" carried by {block} AS{origin}" + ("" if origin == route[1] else ", another network")

    expected = []
    needs_attention = False
    for route in inside:
        name = f"{route[0]} AS{route[1]}"
        expected.append(f"{name} {status(route, 0)}{fallback(route, 0)}")
        needs_attention |= "conflicting" in status(route, 0)
        for at in range(1, DAYS + 1):
            before, after = status(route, at - 1), status(route, at)
            needs_attention |= "conflicting" in after or (before == "valid" and after != "valid")
            if (before, fallback(route, at - 1)) != (after, fallback(route, at)):
                change = f"still {after}" if before == after else f"{before} -> {after}"
                expected.append(f"{day(at)} {name} {change}{fallback(route, at)}")

    # Cuts the addresses at every block's edges, and asks about the first address of each piece.
    def count(is_counted):
        sums = []
        for family in (ipaddress.IPv4Address, ipaddress.IPv6Address):
            blocks = [block for block, _ in routes if isinstance(block[0], family)]
            edges = sorted({int(block[0]) for block in blocks} | {int(block[-1]) + 1 for block in blocks})
            sums.append(sum(end - start for start, end in zip(edges, edges[1:]) if is_counted(family(start))))
        return f"{sums[0]:,} {sums[1]:,}"

    def is_in(address, some_routes):
        return any(address in block for block, _ in some_routes)

    for title in ("Announced", "Valid", "Conflicting", "Uncovered"):
        chosen = [each for each in inside if title == "Announced" or title.lower() in status(each, 0)]
        expected.append(f"{title} {len(chosen)} {count(lambda address: is_in(address, chosen))}")
    expected.append("With no valid route now " + count(
        lambda address: is_in(address, inside) and not is_in(address, valid[0])))
    expected.append(f"Losing every valid route within {DAYS} days " + count(
        lambda address: is_in(address, inside) and is_in(address, valid[0])
        and not all(is_in(address, each) for each in valid)))

    collector = Listing([(0, [announcement(str(block), origin) for block, origin in routes])])
    registry = Listing([(0, [authorization(str(block), *rest) for block, *rest in permits])])
    with serve(collector, registry) as options:
        result = run("--days", str(DAYS), *options, *(f"--only={block}" for block in only))

    rows = [" ".join(line.split()) for line in result.stdout.splitlines() if re.search(r"  .*\d", line)]
    rows.remove("Totals Routes IPv4 addresses IPv6 addresses")
    assert sorted(rows) == sorted(expected), set(rows) ^ set(expected)
    assert result.returncode == (1 if needs_attention or not inside else 0), result
    assert result.stdout.splitlines()[1] == (f"Only {', '.join(map(str, dict.fromkeys(only)))}" if only else "")


for seed in range(20):
    for only_count in (0, 1, 4):
        check(random.Random(seed), only_count)
