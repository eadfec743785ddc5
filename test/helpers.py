"""Shared by the scripts that stop the built program, with a signal or a kill."""
import contextlib
import json
import os
import resource
import signal
import subprocess
import sys
import time
import urllib.request
from pathlib import Path

first_port = int(os.environ["PORT"])
stop_signals = [signal.SIGINT, signal.SIGTERM, signal.SIGHUP]


def url_of(port):
    return f"http://127.0.0.1:{port}"


@contextlib.contextmanager
def running(command, **options):
    process = subprocess.Popen(command, **options)
    try:
        yield process
    finally:
        process.kill()
        process.wait()


@contextlib.contextmanager
def bench(options, port=first_port):
    script = Path(__file__).parent / "../demo/bench.py"
    command = [sys.executable, script, str(port), "--outcomes", "zero_field", *options.split()]
    with running(command, stdout=subprocess.PIPE) as process:
        process.stdout.readline()
        yield


def demag(*options, plans="plans.csv", port=first_port, ignoring=None, max_file_size=None, **streams):
    def prepare():
        # The script may itself have been started with a signal ignored.
        for kind in stop_signals:
            signal.signal(kind, signal.SIG_IGN if kind == ignoring else signal.SIG_DFL)
        if max_file_size is not None:
            resource.setrlimit(resource.RLIMIT_FSIZE, (max_file_size, max_file_size))

    url = url_of(port)
    command = [os.environ["PROGRAM"], plans, "--oven", url, "--magnetometer", url, *options]
    streams = {"stdout": subprocess.PIPE, "stderr": subprocess.PIPE, **streams}
    return running(command, text=True, preexec_fn=prepare, **streams)


def write_plans(names, steps, file="plans.csv"):
    listed = " ".join(map(str, steps))
    Path(file).write_text("specimen,steps\n" + "".join(f"{name},{listed}\n" for name in names))


def core_names(count):
    return [f"core-{number}" for number in range(count)]


def started_loads():
    direct = urllib.request.build_opener(urllib.request.ProxyHandler({}))
    return json.load(direct.open(f"{url_of(first_port)}/loads"))


def started_steps():
    return [load["celsius"] for load in started_loads()]


def wait_until(condition, seconds=50):
    deadline = time.monotonic() + seconds
    while not condition():
        assert time.monotonic() < deadline, "the run never got that far"
        time.sleep(0.005)
