"""A collector and a registry on the loopback address, for the demo and the test scripts."""
import contextlib
import datetime
import http.server
import json
import tempfile
import threading
import urllib.parse

START = datetime.datetime.now(datetime.timezone.utc).replace(microsecond=0)


def day(number):
    return (START + datetime.timedelta(days=number)).strftime("%Y-%m-%dT%H:%M:%SZ")


def announcement(block, origin):
    return {"block": block, "origin": origin}


def authorization(block, max_length, origin, starts=-100, expires=300):
    return {"block": block, "max_length": max_length, "origin": origin,
            "starts": day(starts), "expires": day(expires)}


class Listing:
    """Serves `snapshots`, each a serial and its entries, in turn, and then repeats the last."""

    def __init__(self, snapshots, changes=()):
        self.snapshots = list(snapshots)
        self.changes = list(changes)
        self.latest = max([serial for serial, _ in snapshots] + [each["serial"] for each in changes])

    def snapshot(self):
        serial, entries = self.snapshots.pop(0) if len(self.snapshots) > 1 else self.snapshots[0]
        return {"session": "demo", "serial": serial, "entries": entries}

    def page(self, after):
        changes = [each for each in self.changes if each["serial"] > after][:1000]
        return {"session": "demo", "latest": self.latest, "changes": changes}


def reply_to(path, collector, registry):
    """Returns the body that answers a request for this path."""
    url = urllib.parse.urlsplit(path)
    _, name, resource = url.path.split("/")
    listing = {"collector": collector, "registry": registry}[name]
    if resource == "snapshot":
        reply = listing.snapshot()
    else:
        reply = listing.page(int(urllib.parse.parse_qs(url.query)["after"][0]))
    return json.dumps(reply).encode()


def server_options(address):
    """Returns the options that point the command at both servers."""
    return ["--collector", f"http://{address}/collector", "--registry", f"http://{address}/registry"]


@contextlib.contextmanager
def serve(collector, registry):
    """Runs both servers, and yields their options. A response ends when the connection closes."""

    class Handler(http.server.BaseHTTPRequestHandler):
        def do_GET(self):
            body = reply_to(self.path, collector, registry)
            self.send_response(200)
            self.end_headers()
            self.wfile.write(body)

        def log_message(self, *_):
            pass

    with http.server.ThreadingHTTPServer(("127.0.0.1", 0), Handler) as server:
        threading.Thread(target=server.serve_forever, daemon=True).start()
        try:
            yield server_options(f"127.0.0.1:{server.server_port}")
        finally:
            server.shutdown()


@contextlib.contextmanager
def members_option(members):
    """Writes a members file of these numbers and names, and yields the option that names it."""
    with tempfile.NamedTemporaryFile("w", encoding="utf-8") as file:
        file.writelines(f"AS{number} {name}\n" for number, name in members)
        file.flush()
        yield ["--members", file.name]
