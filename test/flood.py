#!/usr/bin/env python3
"""Runs the built program's watch on a large folder, in which two rigs write without a pause.

Listing the folder takes longer than they need to fill Linux's queue of changes again, so once it has
overflowed it goes on doing so.
"""
import contextlib, os, signal, subprocess, time

RUNS, TRACES_IN_A_RUN = 10_000, 10
RIG = "while :; do echo 1 edge 1; done"


def count(text, path):
    with open(path) as file:
        return file.read().count(text)


def write(path):
    with open(path, "w") as file:
        file.write("1 edge 3\n")


def wait_until(is_done, what):
    deadline = time.monotonic() + 120
    while not is_done():
        assert time.monotonic() < deadline, f"gave up waiting for {what}"
        time.sleep(0.05)


@contextlib.contextmanager
def running(command, out, log=os.devnull):
    with open(out, "w") as stdout, open(log, "w") as stderr:
        process = subprocess.Popen(command, stdout=stdout, stderr=stderr)
    try:
        yield process
    finally:
        process.terminate()
        process.wait()


def overflows():
    return count("dropped some changes", "log")


def expect_prompt_report(name):
    """The delay is counted in listings, so that a slow machine passes too."""
    before, start = overflows(), time.monotonic()
    write(f"cap/{name}")
    wait_until(lambda: count(f"trace {name}\n", "out"), name)
    listings = overflows() - before
    print(f"{name}: {time.monotonic() - start:.2f} s, {listings} listings")
    assert listings <= 4, f"{name} waited for {listings} listings"


for run in range(RUNS):
    os.makedirs(f"cap/{run}")
    for trace in range(TRACES_IN_A_RUN):
        write(f"cap/{run}/{trace}")

with running([os.environ["PROGRAM"], "watch", "cap"], "out", "log") as auditor:
    wait_until(lambda: count("total", "out") == RUNS * TRACES_IN_A_RUN, "the first reports")
    rig = ["timeout", "300", "sh", "-c", RIG]
    with running(rig, "cap/rig1.part"), running(rig, "cap/rig2.part"):
        auditor.send_signal(signal.SIGSTOP)  # It reads no changes during a long replay either.
        for number in range(20000):
            write(f"cap/{number % 2}.part")
        auditor.send_signal(signal.SIGCONT)
        wait_until(overflows, "the overflow")
        for name in ["a", "0/b", "z"]:
            expect_prompt_report(name)

    assert count("total", "out") == RUNS * TRACES_IN_A_RUN + 3
