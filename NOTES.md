# Notes

## Open questions
SPEC.md is a brief, and leaves these to be decided.
- **Which file format?** Raw PBM (P4), in and out, since it's packed one bit to a dot and can be read
  at any place. Scans in TIFF or PDF have to be converted first.
- **What's the resolution?** PBM doesn't say, so the user has to, and it's the same for the whole
  batch. A wrong guess would waste paper, so there's no default.
- **Is a speck of dust part of a drawing?** Yes. No black dot may be lost, so a margin with one speck
  in it isn't blank.
- **Must drawings be printed in the order given?** No. They're reordered to save paper, and the
  report says where each one went.
- **How far should it go to notice that a scan changes during a run?** It compares the file's identity,
  size and modification time. So it misses an edit in place that keeps the size and puts the time
  back, and new dots in the old margins are then lost. Hashing each scan would catch that, at the cost
  of reading it all again.
- **May the roll be longer than a scan can be?** Yes, though Netpbm can't read more than 2,147,483,647
  lines, which is 90 km at 600 dpi. Only a roll of over 2^56 bytes is refused. There's no limit for
  the paper that's left on the real roll, so a mistaken `--gap` shows only in the report.

## Rules that always hold
1. No black dot is lost. Trimming takes only white, and a drawing's strips cover all of it.
2. My drawing is never scaled or mirrored. It's printed dot for dot, upright or turned a quarter turn.
3. My drawing is split only when it fits the roll neither way.
4. Separate drawings never overlap, and nothing runs off the roll.
5. Every cut in the report is on the paper, and none goes through a drawing or a joining mark.
6. The output is identical for any band height.
7. A run that fails never damages my scans, or leaves half an output file.
8. Neighboring strips overlap by as much as I asked, and my drawing lines up when their marks do.

## Other rules
- Every picture in a PBM file is a drawing. The report calls the later ones `name#2`, `name#3` and so
  on. Any other data after a picture, apart from white space, is refused.
- A scan has to be an ordinary file, and from 1 to 2,147,483,647 dots each way, as in Netpbm.
- One bad scan stops the whole batch, before anything is written.
- A blank drawing is named in the report and takes no paper.
- A length has at most four decimal places, and is rounded down to whole dots.
- A turn is always a quarter turn clockwise. A whole drawing is left upright if its row has room.
- The paper starts and ends with half a gap. There's no margin at the roll's sides.
- A drawing is split in the direction whose strips take less paper, counting a row for each strip.
  On a tie it's the one with fewer strips, and then upright.
- Strips are numbered from left to right as they're printed. All but the last are as wide as the
  roll. Each is printed even if it has no ink, and the last may be placed before the others.
- A joining mark is a cross of 5 mm, or the overlap's width if that's less, and at least 3 dots. Marks
  go above and below a strip, never on the drawing.
- The run is refused if `--out` or standard output is one of the scans.
- The report never goes into the roll's file or pipe. If standard output leads there, by any name, it
  goes to standard error. If that does too, as with `2>&1` or under `nohup`, the run is refused.
- If a run fails while the roll is going to standard output, a pipe or a descriptor such as
  /dev/fd/3, part of it may have been sent. Only the exit code shows that.
- A run that's asked to stop removes its unfinished roll. `kill -9` or a power cut can leave that
  beside the output as a hidden file, which the next save of that output removes.
