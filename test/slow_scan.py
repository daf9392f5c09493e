"""Makes a scan for the scripts that have to catch a run while it's saving."""
import os


def write_slow_scan(path, height):
    """The scan is one dot wide, and black only at its ends. So it's a sparse file that takes no
    room, but is slow to plot."""
    with open(path, "wb") as scan:
        scan.write(b"P4 1 %d \x80" % height)
        scan.seek(height - 2, os.SEEK_CUR)
        scan.write(b"\x80")
