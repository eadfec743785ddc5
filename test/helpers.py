"""Shared by the scripts that send signals to the built program."""
import contextlib
import json
import os
import signal
import subprocess
import sys
import time
import urllib.request
from pathlib import Path

url = os.environ["URL"]
stop_signals = [signal.SIGINT, signal.SIGTERM, signal.SIGHUP]


@contextlib.contextmanager
def running(command, **options):
    process = subprocess.Popen(command, **options)
    try:
        yield process
    finally:
        process.kill()
        process.wait()


@contextlib.contextmanager
def bench(options):
    script = Path(__file__).parent / "../demo/bench.py"
    command = [sys.executable, script, os.environ["PORT"], "--outcomes", "zero_field", *options.split()]
    with running(command, stdout=subprocess.PIPE) as process:
        process.stdout.readline()
        yield


def demag(*options, ignoring=None, **streams):
    """Runs plans.csv. The script may itself have been started with a signal ignored."""

    def set_signals():
        for kind in stop_signals:
            signal.signal(kind, signal.SIG_IGN if kind == ignoring else signal.SIG_DFL)

    command = [os.environ["PROGRAM"], "plans.csv", "--oven", url, "--magnetometer", url, *options]
    streams = {"stdout": subprocess.PIPE, "stderr": subprocess.PIPE, **streams}
    return running(command, text=True, preexec_fn=set_signals, **streams)


def write_plans(rows):
    Path("plans.csv").write_text("specimen,steps\n" + "".join(f"{row}\n" for row in rows))


def started_steps():
    direct = urllib.request.build_opener(urllib.request.ProxyHandler({}))
    return [load["celsius"] for load in json.load(direct.open(f"{url}/loads"))]


def wait_until(condition):
    deadline = time.monotonic() + 50
    while not condition():
        assert time.monotonic() < deadline, "the run never got that far"
        time.sleep(0.005)
