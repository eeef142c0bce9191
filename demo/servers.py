#!/usr/bin/env python3
"""Runs a command with MAP_URL and SENSORS_URL pointing at stand-in servers for a small town."""
import collections
import contextlib
import datetime
import http.server
import json
import os
import subprocess
import sys
import threading
import urllib.parse


class Town:
    def __init__(self):
        self.addresses = {}
        self.manholes = {}
        self.pipes = collections.defaultdict(list)
        self.sensors = collections.defaultdict(dict)

    def add_manhole(self, id, location, cover, invert, access="accessible", **more):
        self.manholes[id] = dict(
            id=id, location=location, cover_m=cover, invert_m=invert, access=access, **more
        )

    def add_pipe(self, id, upper, lower, length, kind="gravity"):
        pipe = {"id": id, "from": upper, "to": lower, "kind": kind}
        for end in upper, lower:
            self.pipes[end].append(dict(pipe, length_m=length, diameter_mm=300))

    def add_sensor(self, id, manhole, value, unit, measured, minutes_old=2):
        time = datetime.datetime.now(datetime.timezone.utc) - datetime.timedelta(minutes=minutes_old)
        self.sensors[manhole][id] = dict(
            status="ok", time=time.isoformat(), value=value, unit=unit, measured=measured
        )

    def answer(self, path, query):
        """Returns the answer's JSON, or None if the server should fail."""
        if path == "/addresses":
            found = [each for each in self.addresses if query["q"].lower() in each.lower()]
            return {"matches": [{"address": each, "manhole": self.addresses[each]} for each in found]}
        if path == "/manhole" and query["id"] in self.manholes:
            return dict(self.manholes[query["id"]], pipes=self.pipes[query["id"]])
        if path == "/sensors":
            return {"manhole": query["manhole"], "sensors": self.sensors[query["manhole"]]}
        return None


@contextlib.contextmanager
def serving(town):
    """Serves the town on a free loopback port, and yields an environment that points there."""

    class Handler(http.server.BaseHTTPRequestHandler):
        protocol_version = "HTTP/1.1"
        disable_nagle_algorithm = True

        def do_GET(self):
            path, _, query = self.path.partition("?")
            answer = town.answer(path, dict(urllib.parse.parse_qsl(query)))
            body = json.dumps(answer).encode()
            self.send_response(503 if answer is None else 200)
            self.send_header("Content-Length", str(len(body)))
            self.end_headers()
            self.wfile.write(body)

        def log_message(self, *_):
            pass

    with http.server.ThreadingHTTPServer(("127.0.0.1", 0), Handler) as server:
        threading.Thread(target=server.serve_forever, daemon=True).start()
        url = f"http://127.0.0.1:{server.server_port}"
        try:
            yield dict(os.environ, MAP_URL=url, SENSORS_URL=url)
        finally:
            server.shutdown()


def quayside():
    """P6 is blocked, L6 stopped reporting before that happened, and the map fails for MH21."""
    town = Town()
    town.addresses["12 Quay Street"] = "MH1"
    town.add_manhole("MH1", "outside 12 Quay Street", 12.0, 10.6)
    town.add_manhole("MH2", "Quay Street, by the bakery", 12.2, 10.4)
    town.add_manhole("MH3", "Quay Street at Mill Lane", 12.3, 10.2)
    town.add_manhole("MH4", "Market Square", 12.5, 10.0, access="under market stalls")
    town.add_manhole("MH5", "Rope Walk, north end", 12.6, 9.8)
    town.add_manhole("MH6", "Rope Walk, by the school", 12.4, 9.6)
    town.add_manhole("MH7", "Rope Walk at Dock Road", 12.1, 9.4)
    town.add_manhole("PS1", "Dock Road pumping station", 12.1, 7.0, high_water_m=8.5)
    town.add_manhole("MH20", "Mill Lane", 13.0, 11.0)
    for n in range(1, 7):
        town.add_pipe(f"P{n}", f"MH{n}", f"MH{n + 1}", 40 + 3 * n)
    town.add_pipe("P7", "MH7", "PS1", 30)
    town.add_pipe("P20", "MH20", "MH3", 60)
    town.add_pipe("P21", "MH21", "MH5", 35)
    town.add_pipe("R1", "PS1", "MH40", 800, "pumped")
    town.add_pipe("R2", "PS2", "MH20", 350, "pumped")
    town.add_sensor("L2", "MH2", 1580, "mm", "above_invert")
    town.add_sensor("L6", "MH6", 90, "mm", "above_invert", minutes_old=190)
    town.add_sensor("L7", "MH7", 2.66, "m", "below_cover")
    town.add_sensor("L20", "MH20", 97, "cm", "above_invert")
    return town


if __name__ == "__main__":
    if len(sys.argv) < 2:
        sys.exit("usage: servers.py COMMAND [ARGUMENT...]")
    with serving(quayside()) as environment:
        sys.exit(subprocess.run(sys.argv[1:], env=environment).returncode)
