#!/usr/bin/env -S python3 -B
# Runs the built command, $PROGRAM, on small listings in which every authorization has a say about
# every route. However the routes lie and the authorizations are dated, a report takes seconds.
import itertools
import subprocess

from harness import Listing, announcement, authorization, members_option, run, serve

# The block that each network announces.
layouts = {
    "the same block": ["2001:db8::/48"] * 700,
    "nested blocks": [f"2001:db8::/{32 + i % 96}" for i in range(700)],
    "blocks side by side": [f"2001:db8:{i:x}::/48" for i in range(5000)],
}

# The days that a network's authorizations start and expire, given its own day in the period.
schedules = {
    "expire in turn": lambda day: [(-1, day)],
    "start in turn": lambda day: [(day, 99)],
    "are renewed in turn": lambda day: [(-1, day), (day, 99)],
    "are each brief": lambda day: [(day, day + 0.001)],
}

too_slow = []
for (layout, blocks), (schedule, dates) in itertools.product(layouts.items(), schedules.items()):
    routes = [announcement(block, 1 + i) for i, block in enumerate(blocks)]
    crowd = [authorization("2001:db8::/32", 128, 0)] + [
        authorization("2001:db8::/32", 128, 1 + i, starts, expires)
        for i in range(len(blocks)) for starts, expires in dates(1 + 28 * i / len(blocks))]

    members = [(1 + i, f"Member {i}") for i in range(len(blocks))]
    with serve(Listing([(0, routes)]), Listing([(0, crowd)])) as options, members_option(members) as by_member:
        for report, option in {"full": [], "members'": by_member}.items():
            try:
                result = run(*options, *option, timeout=45)
            except subprocess.TimeoutExpired:
                too_slow.append(f"the {report} report on {layout}, whose authorizations {schedule}")
                continue

            assert (result.returncode, result.stderr) == (0 if "renewed" in schedule else 1, ""), result.stderr

assert not too_slow, too_slow
