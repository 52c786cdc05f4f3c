#!/usr/bin/env -S python3 -B
# Tests that the built command, $PROGRAM, tries a call three times and waits for its Retry-After,
# even if the body is one that the fake servers can't send.
import concurrent.futures
import gzip
import itertools
import time

from raw_server import head, healthy_reply, read_path, run_with, says_route_is_valid

BODIES = {
    "not gzip": (["Content-Encoding: gzip"], b"busy"),
    "cut short": (["Content-Length: 99"], b"busy"),
    "stalled": (["Content-Length: 99"], b"busy"),
    "badly chunked": (["Transfer-Encoding: chunked"], b"busy\r\n"),
    "too long": ([f"Content-Length: {1 << 50}"], b"busy"),
    "too long once unzipped": (["Content-Encoding: gzip"], gzip.compress(bytes(1 << 24)) * 65),
}


def check(status, kind, failures):
    headers, body = BODIES[kind]
    tries = []

    def serve(connection):
        while path := read_path(connection):
            if "/changes" in path:
                tries.append(time.monotonic())
                if len(tries) <= failures:
                    connection.sendall(head(status, "Retry-After: 1", *headers) + body)
                    if kind == "stalled":
                        connection.recv(1)
                    return
            connection.sendall(healthy_reply(path))

    result = run_with("registry", serve, *(["--timeout", "5s"] if kind == "stalled" else []))
    case = (status, kind, failures, tries, result)
    assert len(tries) == 3 and all(b - a >= 1 for a, b in itertools.pairwise(tries)), case
    assert says_route_is_valid(result) if failures < 3 else (result.returncode, result.stdout) == (3, ""), case


with concurrent.futures.ThreadPoolExecutor(20) as pool:
    cases = itertools.product([429, 500, 502, 503, 504], BODIES, [2, 3])
    list(pool.map(lambda case: check(*case), cases))

# A listing that's too long once it's unzipped is refused, and isn't asked for again.
calls = []


def serve_too_much(connection):
    calls.append(read_path(connection))
    headers, body = BODIES["too long once unzipped"]
    connection.sendall(head(200, *headers) + body)


result = run_with("registry", serve_too_much)
assert (result.returncode, len(calls)) == (3, 1) and "too large" in result.stderr, result
