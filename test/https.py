#!/usr/bin/env python3
# Tests that over https, it's --timeout that says how long the built command, $PROGRAM, waits.
import concurrent.futures
import itertools
import os
import pathlib
import shutil
import ssl
import subprocess
import sys
import time

sys.dont_write_bytecode = True
from raw_server import be_healthy, run_with, says_route_is_valid

if not shutil.which("openssl"):
    pathlib.Path(os.environ["SKIP_FILE"]).write_text("openssl is needed to make a certificate")
    sys.exit()

subprocess.run(
    "openssl req -x509 -newkey rsa:2048 -nodes -days 1 -keyout key.pem -out certificate.pem -subj /CN=test"
    " -addext subjectAltName=IP:127.0.0.1 -addext basicConstraints=critical,CA:FALSE".split(),
    check=True, capture_output=True)
os.environ["SSL_CERT_FILE"] = os.path.abspath("certificate.pem")
context = ssl.SSLContext(ssl.PROTOCOL_TLS_SERVER)
context.load_cert_chain("certificate.pem", "key.pem")


def run_slowly(delay, *options):
    """Returns the result, and how long it was from each connection to the next, or to the end."""
    times = []

    def serve(connection):
        times.append(time.monotonic())
        time.sleep(delay)
        with context.wrap_socket(connection, server_side=True) as secured:
            be_healthy(secured)

    result = run_with("registry", serve, *options, scheme="https")
    return result, [b - a for a, b in itertools.pairwise([*times, time.monotonic()])]


def check_waits(delay, *options):
    result, tries = run_slowly(delay, *options)
    assert says_route_is_valid(result) and result.stderr == "", (tries, result)


def check_gives_up(delay, timeout):
    result, tries = run_slowly(delay, f"--timeout={timeout}s")
    assert (result.returncode, result.stdout) == (3, ""), (tries, result)
    assert len(tries) == 3 and all(timeout - 1 < each < timeout + 3 for each in tries), (tries, result)


with concurrent.futures.ThreadPoolExecutor(20) as pool:
    checks = [
        pool.submit(check_waits, 0),
        pool.submit(check_gives_up, 12, timeout=2),
        pool.submit(check_waits, 12),
        pool.submit(check_waits, 12, "--timeout=5m"),
    ]
    for check in checks:
        check.result()
