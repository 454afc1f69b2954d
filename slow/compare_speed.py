#!/usr/bin/env python3
# Compares the package in this folder with an earlier commit, and fails if a feed has got slower:
#
#     slow/compare_speed.py COMMIT
#
# Times drift by more than the differences that matter, so it runs the two builds in turn on one
# core, and counts the pairs that each loses. That can still fail by chance, so it's run by hand, on
# a Linux machine that's otherwise idle. It takes about a quarter of an hour.

import os
import shutil
import subprocess
import sys
import tempfile
from pathlib import Path
from statistics import median

PACKAGE = Path(__file__).resolve().parent.parent

# The arguments for tests/feed.stet. What speeds up one of these can slow another.
FEEDS = [
    "100000 all_watched each_wake",
    "10000 all_watched each_wake",
    "100000 one_quiet each_wake",
    "100000 half_quiet each_wake",
    "100000 all_watched each_second",
    "100000 all_quiet each_second",
    "100000 all_watched each_minute",
    "100000 all_quiet each_minute",
]

# A build that's just as fast loses this many pairs about once in a thousand tries.
PAIRS = 40
TOO_MANY_LOST = 30


def build(package, program):
    command = ["stet", "build", "tests/feed.stet", "-o", program]
    built = subprocess.run(command, cwd=package, capture_output=True, text=True)
    if built.returncode != 0:
        sys.exit(built.stdout + built.stderr)


def check_out(commit, folder):
    folder.mkdir()
    archive = subprocess.check_output(["git", "archive", commit], cwd=PACKAGE)
    subprocess.run(["tar", "-x"], cwd=folder, input=archive, check=True)
    shutil.copy(PACKAGE / "tests/feed.stet", folder / "tests")


# Returns the processor time of one run, in seconds.
def time_run(program, feed):
    child = subprocess.Popen([program, *feed.split()], stdout=subprocess.DEVNULL)
    _, status, usage = os.wait4(child.pid, 0)
    if status != 0:
        sys.exit(f"The feed `{feed}` failed.")
    return usage.ru_utime + usage.ru_stime


# Prints how the two builds compare, and returns whether the new one is slower.
def compare(before, now, feed):
    if len({subprocess.check_output([program, *feed.split()]) for program in (before, now)}) > 1:
        sys.exit(f"The feed `{feed}` gives different answers.")

    times = {before: [], now: []}
    for pair in range(PAIRS):
        for program in (before, now) if pair % 2 == 0 else (now, before):
            times[program].append(time_run(program, feed))

    lost = sum(new > old for old, new in zip(times[before], times[now]))
    is_slower = lost >= TOO_MANY_LOST
    print(
        f"{feed}: {median(times[before]):.3f} s before, {median(times[now]):.3f} s now,",
        f"lost {lost} of {PAIRS} pairs{'  SLOWER' if is_slower else ''}",
        flush=True,
    )
    return is_slower


def main():
    if len(sys.argv) != 2:
        sys.exit("Give the commit to compare with.")

    with tempfile.TemporaryDirectory() as folder:
        source, before, now = (Path(folder, name) for name in ("source", "before", "now"))
        check_out(sys.argv[1], source)
        build(source, before)
        build(PACKAGE, now)
        os.sched_setaffinity(0, {max(os.sched_getaffinity(0))})
        verdicts = [compare(before, now, feed) for feed in FEEDS]

    sys.exit(1 if any(verdicts) else 0)


main()
