#!/usr/bin/env python3
"""Stops runs that are paused, and so can't act on a signal when it comes. No load may start."""
import contextlib
import os
import pty
import signal
import termios
import time

from helpers import bench, demag, started_steps, write_plans


def expect_stopped(run, kind, steps, last_row):
    report = run.communicate(timeout=50)[0]
    assert started_steps() == steps, f"the oven started {started_steps()}"
    assert report.splitlines()[-1] == last_row, report
    assert run.returncode == -kind, f"it ended with {run.returncode}"


def read_until(log, text):
    assert any(text in line for line in log), f"the log never said {text}"


def pause_terminal():
    """Does what Ctrl-S does while a is being measured, and then what Ctrl-C does."""
    keyboard, terminal = pty.openpty()
    with bench("--load-seconds 0 --measuring-seconds 1.5"), demag(stderr=terminal) as run:
        read_until(open(keyboard, closefd=False), "cooled in zero field")
        termios.tcflow(terminal, termios.TCOOFF)
        time.sleep(4)
        run.send_signal(signal.SIGINT)
        termios.tcflow(terminal, termios.TCOON)
        expect_stopped(run, signal.SIGINT, [100], "a,200,0,,,,,not heated")


def fill_log():
    """The log is stuck at the line that says that a goes in the oven."""
    _, log = os.pipe()
    os.set_blocking(log, False)
    with contextlib.suppress(BlockingIOError):
        while True:
            os.write(log, b"\n" * 4096)
    os.set_blocking(log, True)
    with bench(""), demag(stderr=log) as run:
        time.sleep(3)
        run.send_signal(signal.SIGHUP)
        expect_stopped(run, signal.SIGHUP, [], "a,100,0,,,,,not heated")


def suspend():
    with bench("--busy-seconds 3"), demag() as run:
        read_until(run.stderr, "still trying")
        time.sleep(0.2)
        run.send_signal(signal.SIGSTOP)
        time.sleep(3)
        run.send_signal(signal.SIGTERM)
        run.send_signal(signal.SIGCONT)
        expect_stopped(run, signal.SIGTERM, [], "a,100,0,,,,,not heated")


def interrupt_background_job():
    """A script's `&` has it ignore Ctrl-C, which then mustn't stop anything."""
    with bench(""), demag(ignoring=signal.SIGINT) as run:
        read_until(run.stderr, "goes in the oven")
        run.send_signal(signal.SIGINT)
        assert run.wait(50) == 0 and started_steps() == [100, 200]


write_plans(["a"], [100, 200])
pause_terminal()
fill_log()
suspend()
interrupt_background_job()
