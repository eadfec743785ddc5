#!/usr/bin/env python3
"""Presses Ctrl-C in a run of 2,000 specimens, which takes real time to wind down and report.

It's in Python because a shell can't tell exit code 130 from an end by SIGINT.
"""
import csv
import os
import signal
import subprocess
import sys
import time
from pathlib import Path

names = [f"core-{number}" for number in range(2000)]
Path("plans.csv").write_text("specimen,steps\n" + "".join(f"{name},100 200\n" for name in names))


def start_bench():
    options = "--capacity 24 --load-seconds 0 --outcomes zero_field zero_field working".split()
    script = Path(__file__).parent / "../demo/bench.py"
    return subprocess.Popen([sys.executable, script, os.environ["PORT"], *options], stdout=subprocess.PIPE)


def start_run():
    url = os.environ["URL"]
    with open("out", "w") as out, open("err", "w") as err:
        return subprocess.Popen(
            [os.environ["PROGRAM"], "plans.csv", "--oven", url, "--magnetometer", url],
            stdout=out,
            stderr=err,
            # This script may itself have been started with SIGINT ignored.
            preexec_fn=lambda: signal.signal(signal.SIGINT, signal.SIG_DFL),
        )


def wait_for_third_load():
    deadline = time.monotonic() + 50
    while True:
        log = Path("err").read_text()
        if log.count(" at 100 C: ") == 48 and log.count(" goes in the oven ") == 72:
            return
        assert time.monotonic() < deadline, f"the third load never came: {log[-500:]}"
        time.sleep(0.05)


def interrupt_run():
    run = start_run()
    try:
        wait_for_third_load()
        run.send_signal(signal.SIGINT)
        return run.wait(50)
    finally:
        run.kill()


bench = start_bench()
try:
    bench.stdout.readline()
    status = interrupt_run()
finally:
    bench.kill()

assert status == -signal.SIGINT, f"it ended with {status}"

expected = []
for name in names[:48]:
    expected += [(name, "100", "1", "measured"), (name, "200", "0", "not heated")]
expected += [(name, "100", "1", "voided: the oven didn't confirm the load") for name in names[48:72]]
expected += [(name, "100", "0", "not heated") for name in names[72:]]

report = csv.DictReader(Path("out").read_text().splitlines())
rows = [(row["specimen"], row["celsius"], row["firings"], row["outcome"]) for row in report]
assert len(rows) == 2048, f"the report has {len(rows)} rows"
for row, wanted in zip(rows, expected):
    assert row == wanted, f"expected {wanted}, but got {row}"
