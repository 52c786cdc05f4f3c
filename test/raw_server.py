"""Runs the built command against servers that a test controls byte by byte."""
import contextlib
import json
import socketserver
import threading

from harness import reply_to, run, server_options

ROUTE = {"block": "10.1.0.0/16", "origin": 64501}
AUTHORIZATION = {**ROUTE, "max_length": 16,
                 "starts": "2000-01-01T00:00:00Z", "expires": "9000-01-01T00:00:00Z"}


def read_path(connection):
    """Reads the next request, and returns its path, or None if the client has left."""
    request = b""
    while not request.endswith(b"\r\n\r\n"):
        piece = connection.recv(4096)
        if not piece:
            return None
        request += piece
    return request.split()[1].decode()


def head(status, *headers):
    return "\r\n".join([f"HTTP/1.1 {status} Status", *headers, "", ""]).encode()


def healthy_reply(path):
    """The collector lists one route, and the registry authorizes it."""
    if path.endswith("/snapshot"):
        entry = ROUTE if path.startswith("/collector") else AUTHORIZATION
        body = json.dumps({"session": "a", "serial": 1, "entries": [entry]})
    else:
        body = json.dumps({"session": "a", "latest": 1, "changes": []})
    return head(200, f"Content-Length: {len(body)}") + body.encode()


def be_healthy(connection):
    while path := read_path(connection):
        connection.sendall(healthy_reply(path))


@contextlib.contextmanager
def listening(serve_connection):
    class Handler(socketserver.BaseRequestHandler):
        def handle(self):
            with contextlib.suppress(OSError):  # The client may have given up.
                serve_connection(self.request)

    with socketserver.ThreadingTCPServer(("127.0.0.1", 0), Handler) as server:
        server.daemon_threads = True
        threading.Thread(target=server.serve_forever, args=[0.05], daemon=True).start()
        try:
            yield f"127.0.0.1:{server.server_address[1]}"
        finally:
            server.shutdown()


def run_with(name, serve_connection, *options, scheme="http"):
    """Runs the command with this collector or registry. The other server is healthy."""
    other = "registry" if name == "collector" else "collector"
    with listening(serve_connection) as address, listening(be_healthy) as healthy:
        return run(f"--{name}", f"{scheme}://{address}/{name}", f"--{other}", f"http://{healthy}/{other}",
                   *options, timeout=120)


def run_altered(listings, *headers, alter=lambda body: body):
    """Runs the command on these listings, whose replies have just these headers and an altered body.

    A reply ends when its connection closes.
    """
    def serve_connection(connection):
        body = reply_to(read_path(connection), *listings)
        connection.sendall(head(200, *headers) + alter(body))

    with listening(serve_connection) as address:
        return run(*server_options(address))


def says_route_is_valid(result):
    return result.returncode == 0 and "Valid:\n  10.1.0.0/16  AS64501  valid\n" in result.stdout
