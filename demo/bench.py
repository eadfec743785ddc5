"""A pretend oven and magnetometer on one local port, to try demag without a lab."""
import argparse
import contextlib
import json
import threading
import time
import zlib
from http.server import BaseHTTPRequestHandler, ThreadingHTTPServer

parser = argparse.ArgumentParser(description=__doc__)
parser.add_argument("port", type=int)
parser.add_argument("--capacity", type=int, default=2)
parser.add_argument("--load-seconds", type=float, default=0.5)
parser.add_argument("--busy-seconds", type=float, default=0, help="the oven refuses loads for this long at first")
parser.add_argument("--measuring-seconds", type=float, default=0)
parser.add_argument("--outcomes", nargs="+", default=["zero_field", "stray_field"],
                    help="how the first loads end; by default the second needs a reheat")
parser.add_argument("--lifetime", type=float, default=600, help="stop after this many seconds")
options = parser.parse_args()

loads = {}  # When each load ends, by its id.
outcomes = {}
started = []  # The request for each load, which a test can get from /loads.
measurements = {}
measurement_ends = {}
free_at = time.monotonic() + options.busy_seconds
hottest = {}
lock = threading.Lock()


def fire(job, request):
    now = time.monotonic()
    if job not in loads:
        if now < next(reversed(loads.values()), free_at):
            return 409, {}
        if len(request["specimens"]) > options.capacity:
            return 400, {}
        outcomes[job] = options.outcomes.pop(0) if options.outcomes else "zero_field"
        started.append(request)
        loads[job] = now + options.load_seconds
        for name in request["specimens"]:
            hottest[name] = max(hottest.get(name, 0), request["celsius"])
    if now < loads[job]:
        return 200, {"state": "working"}
    return 200, {"state": outcomes[job]}


def measure(job, request):
    name = request["specimen"]
    if job not in measurements:
        # Like magnetite, it loses the last of its magnetism at 580 C.
        left = max(0, 1 - (hottest[name] / 580) ** 2)
        moment = (50_000 + zlib.crc32(name.encode()) % 50_000) * left
        measurements[job] = {"x": int(0.48 * moment), "y": int(-0.36 * moment), "z": int(0.8 * moment)}
        measurement_ends[job] = time.monotonic() + options.measuring_seconds
    if time.monotonic() < measurement_ends[job]:
        return 200, {"state": "working"}
    return 200, {"state": "read", **measurements[job]}


class Handler(BaseHTTPRequestHandler):
    protocol_version = "HTTP/1.1"
    disable_nagle_algorithm = True

    def handle(self):
        with contextlib.suppress(ConnectionError):  # demag may be killed at any moment.
            super().handle()

    def do_GET(self):
        bodies = {"/oven": {"capacity": options.capacity, "max_celsius": 700}, "/magnetometer": {}, "/loads": started}
        self.respond(200 if self.path in bodies else 404, bodies.get(self.path, {}))

    def do_PUT(self):
        request = json.loads(self.rfile.read(int(self.headers["Content-Length"])))
        kind, _, job = self.path.rpartition("/")
        work = {"/oven/loads": fire, "/magnetometer/measurements": measure}.get(kind)
        with lock:
            status, body = work(job, request) if work else (404, {})
        self.respond(status, body)

    def respond(self, status, body):
        encoded = json.dumps(body).encode()
        self.send_response(status)
        self.send_header("Content-Type", "application/json")
        self.send_header("Content-Length", str(len(encoded)))
        self.end_headers()
        self.wfile.write(encoded)

    def log_message(self, *_):
        pass


server = ThreadingHTTPServer(("127.0.0.1", options.port), Handler)
threading.Thread(target=server.serve_forever, daemon=True).start()
print("ready", flush=True)
time.sleep(options.lifetime)
