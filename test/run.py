#!/usr/bin/env -S python3 -B
# Tests the built command, $PROGRAM, over real sockets, on the demo's network.
import gzip
import os
import subprocess

from harness import MEMBERS, day, members_option, run, sample, serve
from raw_server import run_altered

GZIP = "Content-Encoding: gzip"


def run_demo(*extra, stdout=subprocess.PIPE):
    with serve(*sample()) as options:
        return run(*options, *extra, stdout=stdout)


for result in run_demo(), run_altered(sample(), GZIP, alter=gzip.compress):
    assert result.returncode == 1, result
    assert result.stderr == "reloading the registry, since the change after serial 40 is missing\n"
    heading, *lines = [" ".join(line.split()) for line in result.stdout.splitlines() if line]
    assert heading.endswith("(collector serial 8, registry serial 41)"), heading
    assert lines[:11] == [
        "Conflicting:",
        "10.1.3.0/24 AS64500 conflicting (too specific) carried by 10.1.0.0/16 AS64500",
        "Uncovered:",
        "192.0.2.0/24 AS64502 uncovered no broader valid route",
        "Valid:",
        "10.1.0.0/16 AS64500 valid",
        "10.1.2.0/24 AS64501 valid",
        "2001:db8::/48 AS64503 valid",
        "Changes within 30 days:",
        f"{day(10)} 10.1.2.0/24 AS64501 valid -> conflicting (wrong origin)"
        " carried by 10.1.0.0/16 AS64500, another network",
        f"{day(20)} 2001:db8::/48 AS64503 valid -> uncovered no broader valid route",
    ], result.stdout

for cut_short in [run_altered(sample(), alter=lambda body: body[:-1]),
                  run_altered(sample(), GZIP, alter=lambda body: gzip.compress(body)[:-1])]:
    assert (cut_short.returncode, cut_short.stdout) == (3, ""), cut_short

oversized = run_altered(sample(), f"Content-Length: {1 << 50}")
assert (oversized.returncode, oversized.stdout) == (3, ""), oversized
assert "can't read the collector: the response was too large" in oversized.stderr, oversized

reader, writer = os.pipe()
os.close(reader)
unread = run_demo(stdout=writer)
assert unread.returncode == 4 and "the report is incomplete" in unread.stderr, unread

with members_option(MEMBERS) as option:
    result = run_demo(*option)
    assert run_demo(*option, stdout=writer).returncode == 4
assert result.returncode == 1, result
assert result.stdout.splitlines()[2:] == [
    "Backbone:",
    "  now authorize or withdraw 10.1.3.0/24 AS64500",
    "North University:",
    f"  {day(10)} renew 10.1.2.0/24 max 24 AS64501",
    f"  {day(10)} 10.1.2.0/24 diverted to AS64500",
    f"  {day(20)} renew 2001:db8::/32 max 48 AS64503",
    "South College: ok",
    "",
    "Unreachable at some time: 0 IPv4, 0 IPv6",
    "Diverted at some time: 256 IPv4, 0 IPv6",
], result.stdout

# That file has been removed by now.
missing = run_demo(*option)
assert missing.returncode == 2 and "--members" in missing.stderr, missing
