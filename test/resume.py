#!/usr/bin/env python3
"""Kills a run of 3,000 specimens of 13 steps at twenty moments, and resumes it after each.

Two of the steps are only added on the way, one at the end and one before it. One more run is
stopped by a limit on the size of its files, as a full disk would stop it.
"""
import collections
import json
import os
import random
import resource
import subprocess
import sys
import time
import urllib.request
from pathlib import Path

names = [f"core-{number}" for number in range(3000)]
steps = list(range(100, 521, 35))
steps_from_run = {0: steps[:-2], 5: steps[:-2] + steps[-1:], 10: steps}
record = Path("site.rec")
port, other_port = int(os.environ["PORT"]), int(os.environ["PORT"]) + 1
processes = []


def write_plans(file, steps):
    Path(file).write_text("specimen,steps\n" + "".join(f"{name},{' '.join(map(str, steps))}\n" for name in names))


def start(command, **options):
    processes.append(subprocess.Popen(command, **options))
    return processes[-1]


def start_bench(port):
    options = "--capacity 48 --load-seconds 0 --outcomes zero_field".split()
    script = Path(__file__).parent / "../demo/bench.py"
    start([sys.executable, script, str(port), *options], stdout=subprocess.PIPE).stdout.readline()


def start_run(port, *options, plans="plans.csv", stdout=subprocess.DEVNULL, **more):
    url = f"http://127.0.0.1:{port}"
    command = [os.environ["PROGRAM"], plans, "--oven", url, "--magnetometer", url, *options]
    return start(command, stdout=stdout, stderr=subprocess.DEVNULL, **more)


def show():
    command = [os.environ["PROGRAM"], "plans.csv", "--show", record]
    return subprocess.run(command, capture_output=True, text=True, timeout=10)


def kill_at(size, run):
    deadline = time.monotonic() + 120
    while not record.exists() or record.stat().st_size < size:
        assert run.poll() is None, f"the run ended early, with {run.returncode}"
        assert time.monotonic() < deadline, "the record stopped growing"
        time.sleep(0.005)
    if size < 1_500_000:  # Later, the run could end while a slow machine shows it.
        assert show().returncode == 1, "the record can't be shown during a run"
    run.kill()
    run.wait()


def run_out_of_room():
    limit = record.stat().st_size + 20_000
    set_limit = lambda: resource.setrlimit(resource.RLIMIT_FSIZE, (limit, limit))
    status = start_run(port, "--resume", record, preexec_fn=set_limit).wait(120)
    assert status == 3, f"with no room, it ended with {status}"


try:
    start_bench(port)
    start_bench(other_port)
    write_plans("whole.csv", steps)
    with open("unstopped.csv", "w") as out:
        unstopped = start_run(other_port, plans="whole.csv", stdout=out)

    # The whole record has over 4 MB.
    for at, size in enumerate(sorted(random.Random(1).sample(range(3_000_000), 20))):
        if at in steps_from_run:
            write_plans("plans.csv", steps_from_run[at])
        kill_at(size, start_run(port, "--resume" if at else "--record", record))
    run_out_of_room()

    last = start_run(port, "--resume", record, stdout=subprocess.PIPE, text=True)
    report = last.communicate(timeout=240)[0]
    assert last.returncode == 0 and unstopped.wait(240) == 0
    direct = urllib.request.build_opener(urllib.request.ProxyHandler({}))
    loads = json.load(direct.open(f"http://127.0.0.1:{port}/loads"))
finally:
    for process in processes:
        process.kill()

assert report.count("\n") == 1 + 3000 * 13
assert report == Path("unstopped.csv").read_text(), "the report isn't that of a run that was never stopped"

heats = collections.Counter((name, load["celsius"]) for load in loads for name in load["specimens"])
assert heats == {(name, step): 1 for name in names for step in steps}, "some heat was repeated or left out"

shown = show()
assert shown.returncode == 0 and shown.stdout == report
