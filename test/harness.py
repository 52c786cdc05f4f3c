"""What the scripts share: ways to run the built command, $PROGRAM, and the demo's servers."""
import os
import pathlib
import resource
import subprocess
import sys

# The scripts import these from here, so that none of them has to find demo/.
sys.path.insert(0, str(pathlib.Path(__file__).resolve().parent.parent / "demo"))
from demo import MEMBERS, sample
from servers import Listing, announcement, authorization, day, members_option, reply_to, serve, server_options


def run(*options, timeout=60, stdout=subprocess.PIPE):
    command = [os.environ["PROGRAM"], *options]
    return subprocess.run(command, stdout=stdout, stderr=subprocess.PIPE, text=True, timeout=timeout)


def processor_time():
    usage = resource.getrusage(resource.RUSAGE_CHILDREN)
    return usage.ru_utime + usage.ru_stime


def timed_report(*options, timeout):
    """Expects a report that exits with 1, and returns its text and the processor time that it took."""
    before = processor_time()
    result = run(*options, timeout=timeout)
    assert (result.returncode, result.stderr) == (1, ""), result.stderr
    return result.stdout, processor_time() - before


def totals_in(report):
    """Returns the numbers in each row of a full report's totals."""
    rows = report.replace(",", "").splitlines()[-6:]
    return [[int(word) for word in row.split("  ", 1)[1].split()] for row in rows]
