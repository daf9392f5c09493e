#!/usr/bin/env python3
"""Has several runs of the built program, $PROGRAM, save one output at the same time, and kills some.
The next good save has to remove their unfinished rolls, and nothing else."""
import atexit
import itertools
import os
import signal
import subprocess
import tempfile
import time

from slow_scan import write_slow_scan

PLOT = [os.environ["PROGRAM"], "--roll", "8dots", "--dpi", "10"]
MY_FILES = {
    "notes.txt", ".roll.pbm", ".roll.pbm.old.saving~", "roll.pbm~", "roll.pbm.tmp", "tmp-2027-1-7-1"
}

with open("dot.pbm", "wb") as scan:
    scan.write(b"P4 1 1 \x80")

write_slow_scan("long.pbm", height=50_000_001)


class Save:
    """A run that's held up once it has begun to fill its unfinished roll."""

    def __init__(self, folder, out):
        earlier = set(os.listdir(folder))
        self.run = subprocess.Popen([*PLOT, "long.pbm", "-o", out], stdout=subprocess.DEVNULL)
        atexit.register(self.kill)
        while not (names := set(os.listdir(folder)) - earlier):
            assert self.run.poll() is None, "the run ended too soon"
            time.sleep(0.001)
        (self.name,) = names
        while os.path.getsize(os.path.join(folder, self.name)) == 0:
            time.sleep(0.001)
        self.run.send_signal(signal.SIGSTOP)

    def kill(self):
        self.run.kill()
        self.run.wait()

    def finish(self):
        self.run.send_signal(signal.SIGCONT)
        assert self.run.wait() == 0, "a live run failed"


def new_folder():
    folder = os.path.relpath(tempfile.mkdtemp(dir="."))
    for name in MY_FILES:
        open(os.path.join(folder, name), "w").close()
    return folder


def save_quickly(out, cwd="."):
    run = subprocess.run([*PLOT, os.path.abspath("dot.pbm"), "-o", out], cwd=cwd, capture_output=True)
    assert (run.returncode, run.stderr) == (0, b""), run


def check_left(folder, live=()):
    expected = MY_FILES | {"roll.pbm"} | {save.name for save in live}
    assert set(os.listdir(folder)) == expected, set(os.listdir(folder)) ^ expected


# Of three runs, any may be killed, while the others go on and then finish.
for kills in itertools.product([False, True], repeat=3):
    folder = new_folder()
    saves = [Save(folder, f"{folder}/roll.pbm") for _ in kills]
    for save in itertools.compress(saves, kills):
        save.kill()
    live = [save for save, is_killed in zip(saves, kills) if not is_killed]
    save_quickly(f"{folder}/roll.pbm")
    check_left(folder, live)
    for save in live:
        save.finish()
    check_left(folder)
    os.remove(f"{folder}/roll.pbm")

# The next good save may be one that was under way already.
folder = new_folder()
first, second = Save(folder, f"{folder}/roll.pbm"), Save(folder, f"{folder}/roll.pbm")
second.kill()
first.finish()
check_left(folder)

# A live run is left alone, without a word, if it's saving another output in that folder.
folder = new_folder()
other = Save(folder, f"{folder}/other.pbm")
save_quickly(f"{folder}/roll.pbm")
other.finish()
os.remove(f"{folder}/other.pbm")
check_left(folder)

# The unfinished roll is beside the file itself, however that's named.
folder = new_folder()
os.symlink(f"{folder}/roll.pbm", "link")
os.symlink("link", "link-to-link")
for out, cwd in [
    ("roll.pbm", folder),
    (f"./{folder}/./roll.pbm", "."),
    (os.path.abspath(f"{folder}/roll.pbm"), "."),
    ("link-to-link", "."),
]:
    for save in [Save(folder, f"{folder}/roll.pbm") for _ in range(2)]:
        save.kill()
    save_quickly(out, cwd)
    check_left(folder)
