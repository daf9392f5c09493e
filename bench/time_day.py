#!/usr/bin/env python3
"""Times builds of the program, in turns, on the batch that make_day.py wrote.

    bench/time_day.py FOLDER PROGRAM...

The roll is written beside the folder, and removed again. To time only some of the outputs, name
them in $OUTPUTS. Any more options for the program, such as --labels, go in $OPTIONS.
"""
import glob
import os
import statistics
import subprocess
import sys
import time

ROUNDS = 7

folder, *programs = sys.argv[1:]
scans = sorted(glob.glob(f"{folder}/*.pbm"))
options = os.environ.get("OPTIONS", "").split()
roll = folder.rstrip("/") + "-roll.pbm"
OUTPUTS = {"report": [], "discarded": ["-o", "-"], "pipe": ["-o", "-"], "file": ["-o", roll]}


def run(program, output):
    """Returns the seconds and the peak megabytes."""
    reader = None
    if output == "pipe":
        reader = subprocess.Popen(["cat"], stdin=subprocess.PIPE, stdout=subprocess.DEVNULL)
    start = time.perf_counter()
    child = subprocess.Popen(
        [program, "--roll", "914mm", "--dpi", "600", *options, *OUTPUTS[output], *scans],
        stdout=reader.stdin if reader else subprocess.DEVNULL,
        stderr=subprocess.DEVNULL,
    )
    _, status, usage = os.wait4(child.pid, 0)
    seconds = time.perf_counter() - start
    assert status == 0, f"{program} failed"
    if reader:
        reader.communicate()
    if output == "file":
        os.remove(roll)
        os.sync()
    return seconds, usage.ru_maxrss / 1024


for output in os.environ.get("OUTPUTS", " ".join(OUTPUTS)).split():
    rounds = [[run(program, output) for program in programs] for _ in range(ROUNDS)]
    for program, runs in zip(programs, zip(*rounds)):
        times, peaks = zip(*runs)
        median, best = statistics.median(times), min(times)
        print(f"{output:10} {median:.3f} s (best {best:.3f}) {max(peaks):4.0f} MB  {program}")
