#!/usr/bin/env python3
"""Writes a day's batch of an engineering office into a folder: 120 scans at 600 dpi, 3.8 GB in all.

    bench/make_day.py FOLDER
"""
import os
import random
import sys

# A name, how many there are, and the short and long sides in millimeters.
SHEETS = [
    ("a0", 12, 841, 1189),
    ("a1", 30, 594, 841),
    ("a2", 25, 420, 594),
    ("a3", 30, 297, 420),
    ("a4", 18, 210, 297),
    ("section", 3, 841, 4000),
    ("site", 2, 1500, 2400),
]


def dots(millimeters):
    return int(millimeters * 600 / 25.4)


def write_scan(path, width, height, rng):
    """Draws walls and diagonals inside blank margins. Most sheets have a frame too."""
    left, top, right, bottom = (dots(rng.uniform(5, 20)) for _ in range(4))
    right, bottom = width - right, height - bottom
    line_size = (width + 7) // 8

    def run(start, end):
        return (1 << end - start) - 1 << line_size * 8 - end

    def span(low, high):
        return sorted(rng.sample(range(low, high), 2))

    # Each box is its top, its bottom and the dots of each of its lines.
    boxes = []
    if rng.random() < 0.8:
        boxes += [(top, top + 12, run(left, right)), (bottom - 12, bottom, run(left, right))]
        boxes.append((top, bottom, run(left, left + 12) | run(right - 12, right)))
    for _ in range(width // 100):
        x = rng.randrange(left, right - 8)
        boxes.append((*span(top, bottom), run(x, x + rng.randint(3, 8))))
    for _ in range(height // 100):
        y = rng.randrange(top, bottom - 8)
        boxes.append((y, y + rng.randint(3, 8), run(*span(left, right))))

    edges = sorted({0, height} | {y for box in boxes for y in box[:2]})
    raster = bytearray()
    for start, end in zip(edges, edges[1:]):
        line = 0
        for box_top, box_bottom, box_dots in boxes:
            if box_top <= start < box_bottom:
                line |= box_dots
        raster += line.to_bytes(line_size, "big") * (end - start)

    for _ in range(8):
        (y0, y1), x0, x1 = span(top, bottom), *rng.sample(range(left + 8, right - 8), 2)
        for y in range(y0, y1):
            x = x0 + (x1 - x0) * (y - y0) // (y1 - y0)
            raster[y * line_size + x // 8] |= 0xF0 >> x % 8

    with open(path, "wb") as file:
        file.write(b"P4\n%d %d\n" % (width, height))
        file.write(raster)


folder = sys.argv[1]
os.makedirs(folder, exist_ok=True)
for name, count, short, long in SHEETS:
    for number in range(count):
        rng = random.Random(f"{name}{number}")
        is_landscape = number % 5 != 4
        width, height = (long, short) if is_landscape else (short, long)
        write_scan(f"{folder}/{name}-{number:02}.pbm", dots(width), dots(height), rng)
