#!/usr/bin/env python3
"""Checks that a query's time follows its passes, and hardly how many open shifts they're in."""
import os
import resource
import subprocess

PROGRAM = os.environ["PROGRAM"]
SIDE = 80
RUNS = 600


def run(*args, log=None):
    return subprocess.run([PROGRAM, *args], input=log, check=True, capture_output=True, text=True).stdout


def query_seconds(shift_count):
    """Shares the runs among this many shifts, and returns the processor time of a query on them."""
    store = f"site-{shift_count}"
    log = "".join(f"{x} {y} {n}\n" for n in range(RUNS // shift_count) for y in range(SIDE) for x in range(SIDE))
    run(store, "init")
    for shift in range(shift_count):
        run(store, "record", f"shift-{shift}", log=log)

    start = resource.getrusage(resource.RUSAGE_CHILDREN).ru_utime
    report = run(store, "query", "0", "0", str(SIDE - 1), str(SIDE - 1), "--need", "1", "--include-open")
    seconds = resource.getrusage(resource.RUSAGE_CHILDREN).ru_utime - start
    assert report.count(f" {RUNS} ok\n") == SIDE * SIDE
    return seconds


few, many = query_seconds(4), query_seconds(RUNS)
message = f"4 shifts took {few:.2f} s, and {RUNS} with as many passes took {many:.2f} s"
assert many < 15 * few, message
print(message)
