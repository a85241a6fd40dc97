#!/usr/bin/env python3
"""Runs the built program's watch on a large folder, in which two rigs write without a pause.

Listing the folder takes longer than they need to fill Linux's queue of changes again, so once it has
overflowed it goes on doing so.
"""
import contextlib, os, subprocess, time

from support import EDGE, read, stopped, wait_until, watching, write

RUNS, TRACES_IN_A_RUN = 10_000, 10
RIG = "while :; do echo 1 edge 1; done"
SLOWLY = {"limit": 120, "interval": 0.05}  # The output is long, and is read again each time.


@contextlib.contextmanager
def rig_writing(path):
    with open(path, "w") as file:
        rig = subprocess.Popen(["timeout", "300", "sh", "-c", RIG], stdout=file)
    try:
        yield
    finally:
        rig.terminate()
        rig.wait()


def report_count():
    return read("cap.out").count("total")


def overflows():
    return read("cap.log").count("dropped some changes")


def expect_prompt_report(name):
    """The delay is counted in listings, so that a slow machine passes too."""
    before, start = overflows(), time.monotonic()
    write(f"cap/{name}", EDGE)
    wait_until(lambda: f"trace {name}\n" in read("cap.out"), name, **SLOWLY)
    listings = overflows() - before
    print(f"{name}: {time.monotonic() - start:.2f} s, {listings} listings")
    assert listings <= 4, f"{name} waited for {listings} listings"


for run in range(RUNS):
    os.makedirs(f"cap/{run}")
    for trace in range(TRACES_IN_A_RUN):
        write(f"cap/{run}/{trace}", EDGE)

with watching("cap") as auditor:
    wait_until(lambda: report_count() == RUNS * TRACES_IN_A_RUN, "the first reports", **SLOWLY)
    with rig_writing("cap/rig1.part"), rig_writing("cap/rig2.part"):
        with stopped(auditor):
            for number in range(20000):
                write(f"cap/{number % 2}.part", EDGE)
        wait_until(overflows, "the overflow", **SLOWLY)
        for name in ["a", "0/b", "z"]:
            expect_prompt_report(name)

    assert report_count() == RUNS * TRACES_IN_A_RUN + 3
