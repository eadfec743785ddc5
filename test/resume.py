#!/usr/bin/env python3
"""Kills a run of 3,000 specimens of 13 steps at twenty moments, and resumes it after each.

Two of the steps are only added on the way, one at the end and one before it. One more run is
stopped by a limit on the size of its files, as a full disk would stop it.
"""
import collections
import os
import random
import subprocess
from pathlib import Path
from subprocess import DEVNULL

from helpers import bench, core_names, demag, first_port, started_loads, wait_until, write_plans

names = core_names(3000)
steps = list(range(100, 521, 35))
steps_from_run = {0: steps[:-2], 5: steps[:-2] + steps[-1:], 10: steps}
record = Path("site.rec")


def show():
    command = [os.environ["PROGRAM"], "plans.csv", "--show", record]
    return subprocess.run(command, capture_output=True, text=True, timeout=10)


def kill_at(size, option):
    with demag(option, record, stdout=DEVNULL, stderr=DEVNULL) as run:

        def has_grown():
            assert run.poll() is None, f"the run ended early, with {run.returncode}"
            return record.exists() and record.stat().st_size >= size

        wait_until(has_grown, seconds=120)
        if size < 1_500_000:  # Later, the run could end while a slow machine shows it.
            assert show().returncode == 1, "the record can't be shown during a run"
        run.kill()


def run_out_of_room():
    limit = record.stat().st_size + 20_000
    with demag("--resume", record, max_file_size=limit, stdout=DEVNULL, stderr=DEVNULL) as run:
        assert run.wait(120) == 3, f"with no room, it ended with {run.returncode}"


def report_after_stops():
    # The whole record has over 4 MB.
    for at, size in enumerate(sorted(random.Random(1).sample(range(3_000_000), 20))):
        if at in steps_from_run:
            write_plans(names, steps_from_run[at])
        kill_at(size, "--resume" if at else "--record")
    run_out_of_room()

    with demag("--resume", record, stderr=DEVNULL) as run:
        report = run.communicate(timeout=240)[0]
        assert run.returncode == 0
        return report


options, other_port = "--capacity 48 --load-seconds 0", first_port + 1
write_plans(names, steps, "whole.csv")
with bench(options), bench(options, other_port), open("unstopped.csv", "w") as out:
    with demag(plans="whole.csv", port=other_port, stdout=out, stderr=DEVNULL) as unstopped:
        report = report_after_stops()
        assert unstopped.wait(240) == 0
    loads = started_loads()

assert report.count("\n") == 1 + 3000 * 13
assert report == Path("unstopped.csv").read_text(), "the report isn't that of a run that was never stopped"

heats = collections.Counter((name, load["celsius"]) for load in loads for name in load["specimens"])
assert heats == {(name, step): 1 for name in names for step in steps}, "some heat was repeated or left out"

shown = show()
assert shown.returncode == 0 and shown.stdout == report
