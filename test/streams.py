#!/usr/bin/env python3
"""Runs the built program, $PROGRAM, with its standard streams and --out leading to the same place
or to different ones, and checks everything that each place gets."""
import itertools
import os
import socket
import subprocess

PAPER = "--roll 16dots --dpi 254 --gap 2dots --overlap 3dots"
SCAN = b"P4\n8 2\n\xff\x80"
ROLL = b"P4\n16 4\n\0\0\xff\0\x80\0\0\0"
REPORT = b"""Roll width: 1.6 mm (16 dots) at 254 dpi
Paper length: 0.4 mm (4 dots)

Row 1: cut across the roll at 0.4 mm (4 dots)
  a.pbm, upright
    8 x 2 dots from 0, 0 in the scan to 0, 1 on the roll
    cut along the row at 0.9 mm (9 dots) from the left
"""
NO_PLACE = b"rollplot: the report has nowhere to go but into the roll (see --help)\n"
IN_SCAN = b"rollplot: standard output is one of the scans (see --help)\n"


def read(path):
    with open(path, "rb") as file:
        return file.read()


def write(path, contents):
    with open(path, "wb") as file:
        file.write(contents)


def files():
    return {name: read(name) for name in os.listdir() if not os.path.islink(name)}


def plot(out, stdout, stderr):
    write("a.pbm", SCAN)
    command = [os.environ["PROGRAM"], *PAPER.split(), "a.pbm", *(["--out", out] if out else [])]
    return subprocess.run(command, stdout=stdout, stderr=stderr, timeout=60)


def shell(line):
    write("a.pbm", SCAN)
    return subprocess.run(f'"$PROGRAM" {PAPER} {line}', shell=True, capture_output=True, timeout=60)


def plot_into(kind, out, is_merged):
    """Returns the exit code, what standard output's place got, and what standard error got."""
    if kind == "file":
        writer = os.open("out", os.O_WRONLY | os.O_CREAT | os.O_TRUNC)
    elif kind == "pipe":
        reader, writer = os.pipe()
    else:
        reader, writer = (end.detach() for end in socket.socketpair())
    run = plot(out, writer, writer if is_merged else subprocess.PIPE)
    os.close(writer)
    return run.returncode, read("out" if kind == "file" else reader), run.stderr or b""


def check(case, got, expected):
    assert got == expected, f"{case}: expected {expected}, but got {got}"


os.symlink("/dev/stdout", "link")
os.symlink("out", "link-to-out")
stream_names = ["-", "/dev/stdout", "/dev/fd/1", "/dev//stdout", "link"]
if os.path.exists("/proc/self/fd/1"):
    stream_names.append("/proc/self/fd/1")

# The roll never shares a place with the report, however that place is named.
cases = list(itertools.product(["file", "pipe"], stream_names))
for kind, out in cases + [("socket", "-"), ("file", "out"), ("file", "link-to-out")]:
    check(f"{out} into a {kind}", plot_into(kind, out, False), (0, ROLL, REPORT))
    check(f"{out} into a {kind}, with 2>&1", plot_into(kind, out, True), (2, NO_PLACE, b""))

# While the roll is elsewhere, the report goes to standard output.
for kind in ["file", "pipe", "socket"]:
    for out, is_merged in itertools.product([None, "roll.pbm", "/dev/null"], [False, True]):
        check(f"{out} beside a {kind}", plot_into(kind, out, is_merged), (0, REPORT, b""))
    check(f"/dev/stderr beside a {kind}", plot_into(kind, "/dev/stderr", False), (0, REPORT, ROLL))
check("roll.pbm", read("roll.pbm"), ROLL)

# Neither the roll nor the report is added to a scan, or written over one.
for mode, out in itertools.product(["ab", "r+b"], ["-", None, "roll.pbm"]):
    with open("a.pbm", mode) as scan:
        run = plot(out, scan, subprocess.PIPE)
    check(f"{out} into the scan", (run.returncode, read("a.pbm"), run.stderr), (2, SCAN, IN_SCAN))

# Nor is a message or the help, when the shell sends it there.
for line, message in [
    ("a.pbm -o - > roll.pbm 2<> a.pbm", b""),
    ("a.pbm -o roll.pbm >> a.pbm 2>&1", b""),
    ("a.pbm --copies 0 2>> a.pbm", b""),
    ("a.pbm --help >> a.pbm", IN_SCAN),
]:
    run = shell(line)
    check(line, (run.returncode, read("a.pbm"), run.stdout, run.stderr), (2, SCAN, b"", message))

# However a run would end, and whatever the scan is called, nothing at all is written if standard
# error leads to it. Only a message is, if standard output does.
write("blank.pbm", b"P4 1 1 \0")
write("short.pbm", b"P4 8 2 x")
write("other.pbm", SCAN)
os.link("a.pbm", "hard.pbm")
os.symlink("a.pbm", "soft.pbm")
endings = [
    "", "-o -", "-o new.pbm", "-o roll.pbm", "-o a.pbm", "-o other.pbm", "-o missing/roll.pbm",
    "-o /dev/stderr", "missing.pbm", "short.pbm", "blank.pbm", "--labels", "--roll 0dots",
    "--copies 0", "--unknown", "--gap", "''", "--help", "-h", "--help --unknown",
]
names = ["a.pbm", "./a.pbm", "hard.pbm", "soft.pbm", os.path.abspath("a.pbm")]
redirections = ["2>> a.pbm", "2<> a.pbm", ">> a.pbm 2>&1", ">> a.pbm", "1<> a.pbm"]
before = files()
for ending, name, redirection in itertools.product(endings, names, redirections):
    for line in [f"{name} {ending} {redirection}", f"other.pbm {ending} -- {name} {redirection}"]:
        run = shell(line)
        check(line, (run.returncode, run.stdout, files()), (2, b"", before))
        check(line, run.stderr.count(b"\n"), 0 if "2" in redirection else 1)

# An --out that's refused is safe from its own refusal, however it's spelled.
for out, ending, redirection in itertools.product(
    ["-o a.pbm", "-oa.pbm", "--out a.pbm", "--out=a.pbm", "-o /dev/stderr"],
    ["", "--copies 0", "--roll 0dots", "--help"],
    redirections[:3],
):
    line = f"other.pbm {out} {ending} {redirection}"
    run = shell(line)
    check(line, (run.returncode, run.stdout, files()), (2, b"", before))

# Of several reasons to refuse a run, only the first is given. Each line mends the one before.
for line, message in [
    ("--roll 0dots -o a.pbm >> a.pbm", b"--roll has to come to"),
    ("-o a.pbm >> a.pbm", b"--out is one of the scans"),
    ("-o other.pbm >> a.pbm", b"other.pbm is a picture of another width"),
    ("-o - >> a.pbm", b"standard output is one of the scans"),
    ("-o - >&2", b"the report has nowhere to go"),
]:
    run = shell(f"a.pbm missing.pbm {line}")
    check(line, (run.returncode, message in run.stderr, files()), (2, True, before))

# A scan in the batch needn't be a PBM file. On a mistaken command line, only those count.
for contents, is_pbm in [(b"P4 8 9 x", True), (b"P1 1 1 1", True), (b"notes\n", False)]:
    for ending, code in [("2>>", 2), ("--copies 0 2>>", 2), ("--help >>", 2 if is_pbm else 0)]:
        write("word", contents)
        run = shell(f"word {ending} word")
        is_kept = is_pbm or ending == "2>>"
        check(f"{ending} {contents}", (run.returncode, read("word") == contents), (code, is_kept))

# While the streams lead elsewhere, a named scan doesn't hold back the help or a message.
run = shell("a.pbm /dev/stdout /dev/stderr /proc/1/mem --help")
check("the help", (run.returncode, run.stdout[:6], run.stderr), (0, b"usage:", b""))
check("a mistake", b"--copies" in shell("a.pbm --copies 0 >> a.pbm").stderr, True)

# Anything can be discarded together.
check("all discarded", plot("-", subprocess.DEVNULL, subprocess.DEVNULL).returncode, 0)
run = plot("/dev/null", subprocess.DEVNULL, subprocess.PIPE)
check("both discarded", (run.returncode, run.stderr), (0, b""))
