#!/usr/bin/env -S python3 -B
# Tests that over https, it's --timeout that says how long the built command, $PROGRAM, waits.
import concurrent.futures
import itertools
import os
import pathlib
import shutil
import ssl
import subprocess
import sys
import time

from raw_server import be_healthy, healthy_reply, read_path, run_with, says_route_is_valid

if not shutil.which("openssl"):
    pathlib.Path(os.environ["SKIP_FILE"]).write_text("openssl is needed to make a certificate")
    sys.exit()

subprocess.run(
    "openssl req -x509 -newkey rsa:2048 -nodes -days 1 -keyout key.pem -out certificate.pem -subj /CN=test"
    " -addext subjectAltName=IP:127.0.0.1 -addext basicConstraints=critical,CA:FALSE".split(),
    check=True, capture_output=True)
os.environ["SSL_CERT_FILE"] = os.path.abspath("certificate.pem")
context = ssl.SSLContext(ssl.PROTOCOL_TLS_SERVER)
context.load_cert_chain("certificate.pem", "key.pem")


def run_slowly(name, stage, delay, *options):
    """Has the server wait at this stage of each connection.

    Returns the result, and how long it was from each connection to the next, or to the end.
    """
    times = []

    def wait_before(this_stage):
        if this_stage == stage:
            time.sleep(delay)

    def serve(connection):
        times.append(time.monotonic())
        wait_before("handshake")
        with context.wrap_socket(connection, server_side=True) as secured:
            reply = healthy_reply(read_path(secured))
            wait_before("reply")
            secured.sendall(reply[:-1])
            wait_before("last byte")
            secured.sendall(reply[-1:])
            be_healthy(secured)

    result = run_with(name, serve, *options, scheme="https")
    return result, [b - a for a, b in itertools.pairwise([*times, time.monotonic()])]


def check_waits(name, stage, delay, *options):
    result, tries = run_slowly(name, stage, delay, *options)
    assert says_route_is_valid(result) and result.stderr == "", (name, stage, tries, result)


def check_gives_up(name, stage, delay, timeout):
    result, tries = run_slowly(name, stage, delay, f"--timeout={timeout}s")
    case = (name, stage, tries, result)
    assert (result.returncode, result.stdout) == (3, ""), case
    assert len(tries) == 3 and all(timeout - 1 < each < timeout + 3 for each in tries), case


# A handshake's limit is 25 s, and the longest wait here leaves room for a busy machine.
with concurrent.futures.ThreadPoolExecutor(50) as pool:
    checks = []
    for where in itertools.product(["collector", "registry"], ["handshake", "reply", "last byte"]):
        checks += [
            pool.submit(check_waits, *where, 0),
            pool.submit(check_waits, *where, 12),
            pool.submit(check_waits, *where, 12, "--timeout=5m"),
            pool.submit(check_waits, *where, 22, "--timeout=25s"),
            pool.submit(check_gives_up, *where, 12, timeout=2),
            pool.submit(check_gives_up, *where, 22, timeout=12),
        ]
    for check in checks:
        check.result()
