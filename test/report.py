#!/usr/bin/env python3
"""Sends signals while the report is being made or read. It has to come out whole."""
import contextlib
import itertools
import select
import signal
import time

from helpers import bench, core_names, demag, started_steps, stop_signals, wait_until, write_plans

steps = range(100, 521, 35)


def expect_whole(run, kinds, row_count):
    report = run.communicate(timeout=50)[0]
    rows = report.count("\n") - 1
    assert rows == row_count, f"after {kinds}, the report has {rows} of {row_count} rows"
    assert -run.returncode in kinds, f"after {kinds}, it ended with {run.returncode}"


def wait_for_report(run):
    assert select.select([run.stdout], [], [], 240)[0], "the report never began"


def stop_twice(gap):
    """The run is in its last load, and the second signal comes as it's winding down."""
    outcomes = " zero_field" * 12 + " working"
    with bench(f"--capacity 96 --load-seconds 0 --outcomes {outcomes}"), open("log", "w") as log:
        with demag(stderr=log) as run:
            wait_until(lambda: len(started_steps()) == 13)
            run.send_signal(signal.SIGTERM)
            time.sleep(gap)
            run.send_signal(signal.SIGHUP)
            expect_whole(run, [signal.SIGTERM, signal.SIGHUP], 96 * 13)


def stop_finished_run():
    """The report is too large for its pipe, and the reader pauses for longer than a canceled write waits."""
    with bench("--capacity 48 --load-seconds 0"), open("log", "w") as log:
        with demag("--record", "site.rec", stderr=log) as run:
            wait_for_report(run)
            run.send_signal(signal.SIGTERM)
            time.sleep(6)
            expect_whole(run, [signal.SIGTERM], 3000 * 13)


def stop_in_every_way():
    """Shows the record of that run to a paused reader, with each signal and each pair of them."""
    ways = [(kind,) for kind in stop_signals] + list(itertools.product(stop_signals, repeat=2))
    with contextlib.ExitStack() as stack:
        runs = {kinds: stack.enter_context(demag("--show", "site.rec")) for kinds in ways}
        for at in range(2):
            for kinds, run in runs.items():
                wait_for_report(run)
                if at < len(kinds):
                    run.send_signal(kinds[at])
            time.sleep(3)

        assert runs.pop((signal.SIGINT, signal.SIGINT)).wait(10) == -signal.SIGINT, "a second Ctrl-C gives up"
        for kinds, run in runs.items():
            expect_whole(run, kinds, 3000 * 13)


write_plans(core_names(96), steps)
for tenths in range(15):
    stop_twice(tenths / 10_000)

write_plans(core_names(3000), steps)
stop_finished_run()
stop_in_every_way()
