#!/usr/bin/env python3
"""Kills the built program at random moments as it changes a store, and checks the totals and an area."""
import collections
import os
import random
import subprocess
import time

PROGRAM = os.environ["PROGRAM"]
SIDE = 120
rng = random.Random(1)
kills = collections.Counter()


def run(*args):
    return subprocess.run([PROGRAM, "site", *args], check=True, capture_output=True, text=True).stdout


def run_and_kill(delay, *args):
    """Returns what the command printed, and whether it finished before the kill."""
    process = subprocess.Popen([PROGRAM, "site", *args], stdout=subprocess.PIPE, text=True)
    time.sleep(delay)
    process.kill()
    output, _ = process.communicate()
    assert process.returncode in (0, -9), (args, process.returncode)
    kills[args[0]] += process.returncode != 0
    return output, process.returncode == 0


def ever_later_kills(*args):
    """Runs a command until it gets to finish, and yields what each try printed."""
    delay, finished = 0.001, False
    while not finished:
        output, finished = run_and_kill(delay, *args)
        yield output
        delay *= rng.uniform(1.1, 1.8)


def reported_totals(*options):
    lines = run("query", *map(str, (-SIDE, -SIDE, SIDE, SIDE)), "--need", "1", *options).splitlines()[:-1]
    rows = (line.split() for line in lines if line.endswith("ok"))
    return {(int(x), int(y)): int(total) for x, y, total, _ in rows}


def whole_state():
    return run("shifts").splitlines(), reported_totals("--include-open"), run("areas")


def write_random_log():
    """Returns the log's distinct passes."""
    passes = [(rng.randint(-SIDE, SIDE), rng.randint(-SIDE, SIDE), rng.randrange(4)) for _ in range(100_000)]
    with open("log", "w") as log:
        log.writelines(f"{x} {y} {number}\n" for x, y, number in passes)

    return set(passes)


run("init")
sealed = collections.Counter()
for day in range(6):
    shift = f"day-{day}"
    distinct = write_random_log()
    for _ in ever_later_kills("record", shift, "log"):
        assert run("shifts").splitlines()[day:] in ([], [f"{shift} open {len(distinct)}"])

    with_shift = sealed + collections.Counter((x, y) for x, y, _ in distinct)
    for output in ever_later_kills("seal", shift):
        if "sealed" in output or f"{shift} sealed" in run("shifts"):
            sealed = with_shift
        assert reported_totals() == sealed, f"wrong totals after a seal of {shift}"

    assert sealed == with_shift
    if day % 3 == 2:
        for _ in ever_later_kills("merge"):
            assert reported_totals() == sealed, "wrong totals after a merge"

saved = ""
for side in (300, 400):
    with open("job", "w") as job:
        job.writelines(f"outline {x} {y} {x} {y} {x} {y}\n" for x in range(side) for y in range(side))

    replacement = f"job {side * side}\n"
    for output in ever_later_kills("area", "job", "job"):
        listed = run("areas")
        assert listed == replacement or (listed == saved and not output), listed
        saved = listed
        assert reported_totals() == sealed, "wrong totals after saving an area"

assert len(os.listdir("site")) == 3, f"files were left behind: {os.listdir('site')}"

refiled = set()
for shift in ("mon", "mno"):
    refiled |= write_random_log()
    run("record", shift, "log")

sealed_lines = run("shifts").splitlines()[:-2]
with_refiled = sealed + collections.Counter((x, y) for x, y, _ in refiled)
for source, target in (("mno", "mon"), ("mon", "mon-night")):
    before = whole_state()
    after = (sealed_lines + [f"{target} open {len(refiled)}"], with_refiled, saved)
    for output in ever_later_kills("refile", source, target):
        state = whole_state()
        if state == after:
            break  # Another try would be refused, since the shift is gone.
        assert state == before and not output, f"{source} was refiled in part"

print(f"kills that landed: {dict(kills)}")
