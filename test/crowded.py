#!/usr/bin/env -S python3 -B
# Runs the built command, $PROGRAM, on small listings in which every authorization has a say about
# every route. However the routes lie and the authorizations are dated, a report takes seconds.
import itertools
import subprocess

from harness import Listing, announcement, authorization, members_option, run, serve, timed_report, totals_in

# The block that each network announces.
layouts = {
    "the same block": ["2001:db8::/48"] * 700,
    "nested blocks": [f"2001:db8::/{32 + i % 96}" for i in range(700)],
    "blocks side by side": [f"2001:db8:{i:x}::/48" for i in range(5000)],
}

# The days that a network's authorizations start and expire, given its own day in the period.
schedules = {
    "expire in turn": lambda day: [(-1, day)],
    "start in turn": lambda day: [(day, 99)],
    "are renewed in turn": lambda day: [(-1, day), (day, 99)],
    "are each brief": lambda day: [(day, day + 0.001)],
}

too_slow = []
for (layout, blocks), (schedule, dates) in itertools.product(layouts.items(), schedules.items()):
    routes = [announcement(block, 1 + i) for i, block in enumerate(blocks)]
    crowd = [authorization("2001:db8::/32", 128, 0)] + [
        authorization("2001:db8::/32", 128, 1 + i, starts, expires)
        for i in range(len(blocks)) for starts, expires in dates(1 + 28 * i / len(blocks))]

    members = [(1 + i, f"Member {i}") for i in range(len(blocks))]
    with serve(Listing([(0, routes)]), Listing([(0, crowd)])) as options, members_option(members) as by_member:
        for report, option in {"full": [], "members'": by_member}.items():
            try:
                result = run(*options, *option, timeout=45)
            except subprocess.TimeoutExpired:
                too_slow.append(f"the {report} report on {layout}, whose authorizations {schedule}")
                continue

            assert (result.returncode, result.stderr) == (0 if "renewed" in schedule else 1, ""), result.stderr

assert not too_slow, too_slow


def totals(routes, crowd, timeout):
    with serve(Listing([(0, routes)]), Listing([(0, crowd)])) as options:
        report, _ = timed_report(*options, timeout=timeout)
    return totals_in(report)


# 500 other networks are authorized for the block, and each expires at a different time.
routes = [announcement(f"10.1.{third}.0/24", 1) for third in range(256)]
crowd = [authorization("10.0.0.0/8", 24, 2 + i, expires=1 + i / 20) for i in range(500)]
assert totals(routes, crowd, timeout=240)[2] == [256, 65536, 0]

# 800 networks announce the same block, as for anycast, and their authorizations expire one by one.
routes = [announcement("192.0.2.0/24", 1 + i) for i in range(800)]
crowd = [authorization("192.0.2.0/24", 24, 1 + i, expires=1 + i / 30) for i in range(800)]
assert totals(routes, crowd, timeout=60)[5] == [256, 0]
