#!/usr/bin/env python3
# Tests the built command, $PROGRAM, over real sockets, on the demo's network.
import os
import pathlib
import subprocess
import sys

sys.dont_write_bytecode = True
sys.path.insert(0, str(pathlib.Path(__file__).resolve().parent.parent / "demo"))
from demo import MEMBERS, sample
from servers import day, members_option, serve


def run(*extra, stdout=subprocess.PIPE, **behavior):
    with serve(*sample(), **behavior) as options:
        command = [os.environ["PROGRAM"], *options, *extra]
        return subprocess.run(command, stdout=stdout, stderr=subprocess.PIPE, text=True, timeout=60)


for compress in (False, True):
    result = run(compress=compress)
    assert result.returncode == 1, result
    assert result.stderr == "reloading the registry, since the change after serial 40 is missing\n"
    heading, *lines = [" ".join(line.split()) for line in result.stdout.splitlines() if line]
    assert heading.endswith("(collector serial 8, registry serial 41)"), heading
    assert lines[:11] == [
        "Conflicting:",
        "10.1.3.0/24 AS64500 conflicting (too specific) carried by 10.1.0.0/16 AS64500",
        "Uncovered:",
        "192.0.2.0/24 AS64502 uncovered no broader valid route",
        "Valid:",
        "10.1.0.0/16 AS64500 valid",
        "10.1.2.0/24 AS64501 valid",
        "2001:db8::/48 AS64503 valid",
        "Changes within 30 days:",
        f"{day(10)} 10.1.2.0/24 AS64501 valid -> conflicting (wrong origin)"
        " carried by 10.1.0.0/16 AS64500, another network",
        f"{day(20)} 2001:db8::/48 AS64503 valid -> uncovered no broader valid route",
    ], result.stdout

    cut_short = run(compress=compress, dropped_bytes=1)
    assert (cut_short.returncode, cut_short.stdout) == (3, ""), cut_short

oversized = run(stated_length=1 << 50)
assert (oversized.returncode, oversized.stdout) == (3, ""), oversized
assert "can't read the collector: the response was too large" in oversized.stderr, oversized

reader, writer = os.pipe()
os.close(reader)
unread = run(stdout=writer)
assert unread.returncode == 4 and "the report is incomplete" in unread.stderr, unread

with members_option(MEMBERS) as option:
    result = run(*option)
    assert run(*option, stdout=writer).returncode == 4
assert result.returncode == 1, result
assert result.stdout.splitlines()[2:] == [
    "Backbone:",
    "  now authorize or withdraw 10.1.3.0/24 AS64500",
    "North University:",
    f"  {day(10)} renew 10.1.2.0/24 max 24 AS64501",
    f"  {day(10)} 10.1.2.0/24 diverted to AS64500",
    f"  {day(20)} renew 2001:db8::/32 max 48 AS64503",
    "South College: ok",
    "",
    "Unreachable at some time: 0 IPv4, 0 IPv6",
    "Diverted at some time: 256 IPv4, 0 IPv6",
], result.stdout

# That file has been removed by now.
missing = run(*option)
assert missing.returncode == 2 and "--members" in missing.stderr, missing
