#!/usr/bin/env python3
"""Stops the built program, $PROGRAM, as it saves a roll, with each signal that asks a program to
stop. It has to end by that signal, and leave nothing behind."""
import os
import resource
import signal
import subprocess
import time

from slow_scan import write_slow_scan

SIGNALS = [signal.SIGTERM, signal.SIGINT, signal.SIGHUP, signal.SIGQUIT, signal.SIGXCPU]

write_slow_scan("long.pbm", height=1_000_000_001)

os.mkdir("stopped")
resource.setrlimit(resource.RLIMIT_CORE, (0, 0))
for kind in SIGNALS:
    # The run would inherit a signal that's being ignored, as some are in a background job.
    signal.signal(kind, signal.SIG_DFL)
    options = "--roll 8dots --dpi 10 long.pbm --out stopped/roll.pbm".split()
    with subprocess.Popen([os.environ["PROGRAM"], *options], stderr=subprocess.DEVNULL) as run:
        while not os.listdir("stopped") and run.poll() is None:
            time.sleep(0.01)
        run.send_signal(kind)
    assert run.returncode == -kind, f"after {kind.name}, the exit code was {run.returncode}"
    assert not os.listdir("stopped"), f"{kind.name} left {os.listdir('stopped')}"
