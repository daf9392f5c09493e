#!/usr/bin/env python3
"""Plots about 300 MB of scans with the built program, $PROGRAM, and checks every dot of the roll
against the scans and the report. The turned drawings are too large for one slab. It does so
again with labels and cutting lines, and checks that three copies make the roll that giving each
name three times does."""
import filecmp
import hashlib
import os
import random
import re
import subprocess

ROLL_WIDTH = 21_601
OVERLAP = 236  # 10 mm at 600 dpi
MARK_SIZE = 118  # 5 mm
MARK_STROKE = 4
MARK_CLEARANCE = 24  # 1 mm
SQUARE = 11  # 0.5 mm
LINE_THICKNESS = 4  # 0.2 mm
DASH = 47  # 2 mm

# The trimmed size of each drawing, and how many pieces it should become.
DRAWINGS = {
    "upright.pbm": (19_867, 28_087, 1),
    "turned.pbm": (45_001, 19_867, 1),
    "split.pbm": (23_003, 42_005, 2),
    "small.pbm": (4_961, 1_507, 1),
    "thin.pbm": (3, 25_000, 1),
}
LEFT, TOP, RIGHT, BOTTOM = 101, 37, 58, 11  # Each scan's blank margins.

# For each bit of a byte, a table that turns bytes into the digits 0 and 1.
DIGITS = [bytes(48 + (byte >> 7 - bit & 1) for byte in range(256)) for bit in range(8)]


class Picture:
    """Gives runs of dots as integers, with the first dot in the highest bit."""

    def __init__(self, path):
        with open(path, "rb") as file:
            assert file.readline() == b"P4\n"
            self.width, self.height = map(int, file.readline().split())
            self.dots = file.read()
        self.stride = (self.width + 7) // 8
        assert len(self.dots) == self.stride * self.height

    def line(self, y, left, width):
        whole = int.from_bytes(self.dots[y * self.stride : (y + 1) * self.stride], "big")
        return whole >> self.stride * 8 - left - width & (1 << width) - 1

    def columns_upward(self, left, top, width, height):
        for x in range(left, left + width):
            if x == left or x % 8 == 0:
                start = top * self.stride + x // 8
                column = self.dots[start : start + height * self.stride : self.stride][::-1]
            yield int(column.translate(DIGITS[x % 8]), 2)

    def black_count(self):
        return sum(self.line(y, 0, self.stride * 8).bit_count() for y in range(self.height))


def write_scan(name, width, height):
    rng = random.Random(name)
    full_width = LEFT + width + RIGHT
    stride = (full_width + 7) // 8
    with open(name, "wb") as file:
        file.write(b"P4\n%d %d\n" % (full_width, TOP + height + BOTTOM) + bytes(TOP * stride))
        for y in range(height):
            dots = (1 << width) - 1 if y in (0, height - 1) else rng.getrandbits(width)
            file.write((dots << stride * 8 - LEFT - width).to_bytes(stride, "big"))
        file.write(bytes(BOTTOM * stride))


def check_marks(roll, pieces):
    """Checks that each of two strips has a cross above and below the middle of their overlap."""
    arm = (MARK_SIZE - MARK_STROKE) // 2
    upright_stroke = [(1 << MARK_STROKE) - 1 << arm] * arm
    cross = upright_stroke + [(1 << MARK_SIZE) - 1] * MARK_STROKE + upright_stroke
    for turn, width, height, _, _, roll_x, roll_y in pieces:
        across, along = (width, height) if turn == "upright" else (height, width)
        is_first = across == ROLL_WIDTH
        left = roll_x + (across - OVERLAP if is_first else 0) + (OVERLAP - MARK_SIZE) // 2
        for top in (roll_y - MARK_CLEARANCE - MARK_SIZE, roll_y + along + MARK_CLEARANCE):
            assert [roll.line(top + y, left, MARK_SIZE) for y in range(MARK_SIZE)] == cross


def check_labels(roll, report):
    """Checks that each piece's label is above it, and returns how many dots they have."""
    with open(os.path.join(os.path.dirname(__file__), "../src/font.txt")) as file:
        blocks = [block.splitlines()[1:] for block in file.read().split("\n\n")]
    letters = [rows for block in blocks for rows in zip(*map(str.split, block))]
    labels = re.findall(r"to (\d+), (\d+) on the roll\n    label: (.*)", report)
    assert sorted(text for _, _, text in labels) == [
        "1 upright.pbm", "2 turned.pbm", "3:1/2 split.pbm", "3:2/2 split.pbm", "4 small.pbm", "5"
    ]
    count = 0
    for left, drawing_top, text in labels:
        top = int(drawing_top) - 9 * SQUARE - (MARK_SIZE + MARK_CLEARANCE if ":" in text else 0)
        for y in range(7 * SQUARE):
            squares = ".".join(letters[ord(letter) - 32][y // SQUARE] for letter in text)
            dots = squares.replace(".", "0" * SQUARE).replace("#", "1" * SQUARE)
            assert roll.line(top + y, int(left), len(dots)) == int(dots, 2), f"{text} differs"
            count += dots.count("1")
    return count


def check_cut_lines(roll, report):
    """Checks that each cut has its dashes, and returns how many dots they have."""

    def dashes(cut, start, end):
        return [
            (along, across)
            for along in range(start, end)
            if (along - start) // DASH % 2 == 0
            for across in range(cut - LINE_THICKNESS // 2, cut + LINE_THICKNESS // 2)
        ]

    dots, bottom = set(), 0
    for kind, at in re.findall(r"cut (across|along|off) .* \((\d+) dots\)", report):
        if kind == "across":
            top, bottom, right = bottom, int(at), 0
            dots.update(dashes(bottom, 0, ROLL_WIDTH))
        elif kind == "along":
            left, right = right, int(at)
            dots.update((x, y) for y, x in dashes(right, top, bottom))
        else:
            # No piece of this batch that has an end to cut off reaches the roll's edge.
            dots.update(dashes(top + int(at), left, right))
    on_paper = [(x, y) for x, y in dots if y < roll.height]
    assert all(roll.dots[y * roll.stride + x // 8] << x % 8 & 0x80 for x, y in on_paper)
    return len(on_paper)


def plot(*options, stdout=subprocess.PIPE):
    command = [os.environ["PROGRAM"], "--roll", f"{ROLL_WIDTH}dots", "--dpi", "600", *options]
    return subprocess.run(command + list(DRAWINGS), stdout=stdout, stderr=subprocess.PIPE, check=True)


def check_roll(*options):
    report = plot(*options, "-o", "roll.pbm").stdout
    for band_height in ("1", "1001"):
        with open("other.pbm", "wb") as other:
            printed = plot(*options, "-o", "-", "--band-height", band_height, stdout=other)
        assert printed.stderr == report
        assert filecmp.cmp("roll.pbm", "other.pbm", shallow=False), f"bands of {band_height} differ"

    roll = Picture("roll.pbm")
    assert roll.width == ROLL_WIDTH
    assert re.search(rf"Paper length: .* \({roll.height} dots\)", report.decode())
    entries = re.findall(
        r"  (\S+?),.* (upright|turned clockwise)\n"
        r" +(\d+) x (\d+) dots from (\d+), (\d+) in the scan to (\d+), (\d+) on the roll",
        report.decode(),
    )
    assert {turn for _, turn, *_ in entries} == {"upright", "turned clockwise"}

    black_count = 0
    for name, (full_width, full_height, piece_count) in DRAWINGS.items():
        scan = Picture(name)
        pieces = [(turn, *map(int, numbers)) for named, turn, *numbers in entries if named == name]
        assert len(pieces) == piece_count, f"{name} is in {len(pieces)} pieces"
        area = 0
        for turn, width, height, left, top, roll_x, roll_y in pieces:
            if turn == "upright":
                across, along = width, height
                lines = (scan.line(y, left, width) for y in range(top, top + height))
            else:
                across, along = height, width
                lines = scan.columns_upward(left, top, width, height)
            for y, dots in enumerate(lines):
                assert roll.line(roll_y + y, roll_x, across) == dots, f"{name} differs in line {y}"
                black_count += dots.bit_count()
            area += width * height
        if piece_count > 1:
            check_marks(roll, pieces)
        assert area - (piece_count - 1) * OVERLAP * along == full_width * full_height

    if "--labels" in options:
        black_count += check_labels(roll, report.decode())
    if "--cut-lines" in options:
        black_count += check_cut_lines(roll, report.decode())

    # Nothing else is printed, but for the two crosses on each of the two strips.
    cross = 2 * MARK_SIZE * MARK_STROKE - MARK_STROKE**2
    assert roll.black_count() == black_count + 4 * cross


def check_copies(copies):
    def digest(*arguments):
        command = [os.environ["PROGRAM"], "--roll", f"{ROLL_WIDTH}dots", "--dpi", "600", "-o", "-"]
        with open("report.txt", "wb") as report:
            with subprocess.Popen([*command, *arguments], stdout=subprocess.PIPE, stderr=report) as run:
                roll = hashlib.file_digest(run.stdout, "sha256").digest()
        assert run.returncode == 0
        return roll

    repeated = digest(*(name for name in DRAWINGS for _ in range(copies)))
    assert digest("--copies", str(copies), *DRAWINGS) == repeated
    with open("report.txt") as report:
        listed = re.findall(rf"  (\S+), copy (\d+) of {copies},", report.read())
    assert sorted((name, int(number)) for name, number in listed) == sorted(
        (name, number + 1)
        for name, (_, _, piece_count) in DRAWINGS.items()
        for number in list(range(copies)) * piece_count
    )


for name, (width, height, _) in DRAWINGS.items():
    write_scan(name, width, height)

check_roll()
check_roll("--labels", "--cut-lines")
check_copies(3)
