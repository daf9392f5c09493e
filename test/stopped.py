#!/usr/bin/env python3
"""Stops the built program, $PROGRAM, as it saves a roll, with each signal that asks a program to
stop. It has to end by that signal, and leave nothing behind."""
import os
import resource
import signal
import subprocess
import time

SIGNALS = [signal.SIGTERM, signal.SIGINT, signal.SIGHUP, signal.SIGQUIT, signal.SIGXCPU]

# This scan is a sparse file that's slow to plot.
with open("long.pbm", "wb") as scan:
    scan.write(b"P4 1 1000000001 \x80")
    scan.seek(999_999_999, os.SEEK_CUR)
    scan.write(b"\x80")

os.mkdir("stopped")
resource.setrlimit(resource.RLIMIT_CORE, (0, 0))
for kind in SIGNALS:
    # The run would inherit a signal that's being ignored, as some are in a background job.
    signal.signal(kind, signal.SIG_DFL)
    options = "--roll 8dots --dpi 10 long.pbm --out stopped/roll.pbm".split()
    with subprocess.Popen([os.environ["PROGRAM"], *options], stderr=subprocess.DEVNULL) as run:
        while not os.listdir("stopped") and run.poll() is None:
            time.sleep(0.01)
        run.send_signal(kind)
    assert run.returncode == -kind, f"after {kind.name}, the exit code was {run.returncode}"
    assert not os.listdir("stopped"), f"{kind.name} left {os.listdir('stopped')}"
