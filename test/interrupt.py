#!/usr/bin/env python3
"""Presses Ctrl-C in a run of 2,000 specimens, which takes real time to wind down and report.

It's in Python because a shell can't tell exit code 130 from an end by SIGINT.
"""
import csv
import signal
from pathlib import Path

from helpers import bench, core_names, demag, wait_until, write_plans


def is_in_third_load():
    log = Path("err").read_text()
    return log.count(" at 100 C: ") == 48 and log.count(" goes in the oven ") == 72


names = core_names(2000)
write_plans(names, [100, 200])
with bench("--capacity 24 --load-seconds 0 --outcomes zero_field zero_field working"):
    with open("out", "w") as out, open("err", "w") as err, demag(stdout=out, stderr=err) as run:
        wait_until(is_in_third_load)
        run.send_signal(signal.SIGINT)
        status = run.wait(50)

assert status == -signal.SIGINT, f"it ended with {status}"

expected = []
for name in names[:48]:
    expected += [(name, "100", "1", "measured"), (name, "200", "0", "not heated")]
expected += [(name, "100", "1", "voided: the oven didn't confirm the load") for name in names[48:72]]
expected += [(name, "100", "0", "not heated") for name in names[72:]]

report = csv.DictReader(Path("out").read_text().splitlines())
rows = [(row["specimen"], row["celsius"], row["firings"], row["outcome"]) for row in report]
assert len(rows) == 2048, f"the report has {len(rows)} rows"
for row, wanted in zip(rows, expected):
    assert row == wanted, f"expected {wanted}, but got {row}"
