"""Prints each kind of report on a made-up research network: python3 demo/demo.py PROGRAM [OPTION...]"""
import subprocess
import sys

from servers import Listing, announcement, authorization, members_option, serve

MEMBERS = [(64500, "Backbone"), (64501, "North University"), (64502, "South College"), (64503, "North University")]


def sample():
    routes = [
        announcement("10.1.0.0/16", 64500),
        announcement("10.1.2.0/24", 64501),
        announcement("10.1.3.0/24", 64500),
        announcement("192.0.2.0/24", 64502),
    ]
    added = {"serial": 8, "removed": [], "added": [announcement("2001:db8::/48", 64503)]}

    before = [
        authorization("10.1.0.0/16", 20, 64500),
        authorization("2001:db8::/32", 48, 64503, expires=20),
    ]
    after = before + [authorization("10.1.2.0/24", 24, 64501, expires=10)]

    # The registry's feed has lost change 41, so only a reload shows that 10.1.2.0/24 is valid.
    return Listing([(7, routes)], [added]), Listing([(40, before), (41, after)])


if __name__ == "__main__":
    with serve(*sample()) as options:
        subprocess.run(sys.argv[1:] + options)

    print("\nWith --only:\n", flush=True)
    with serve(*sample()) as options:
        subprocess.run(sys.argv[1:] + options + ["--only", "10.1.2.0/24"])

    print("\nWith --members:\n", flush=True)
    with serve(*sample()) as options, members_option(MEMBERS) as option:
        sys.exit(subprocess.run(sys.argv[1:] + options + option).returncode)
