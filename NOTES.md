# Notes

## Rules that always hold
1. No black dot is lost. Every drawing that isn't blank is on the roll exactly as many times as
   `--copies` says, trimming takes only white, and each copy's strips cover all of it.
2. My drawing is never scaled or mirrored. It's printed dot for dot, upright or turned a quarter turn.
3. My drawing is split only when it fits the roll neither way.
4. Separate drawings never overlap, and nothing runs off the roll. No label or cutting line puts a dot
   on a drawing, a joining mark or another label.
5. Every cut in the report is on the paper, and none goes through a drawing or a joining mark.
6. The output is identical for any band height.
7. My scans are safe. A run that fails never damages one, and no report, message or help is ever
   written into one that I named. A picture that isn't as wide as the roll is never replaced by it,
   and a picture that's refused as `--out` is left byte for byte as it was.
8. A run that fails never leaves half an output file. The next good save removes a killed run's
   unfinished roll, however the runs overlapped, and never a live run's or a file of mine.
9. Neighboring strips overlap by as much as I asked, and my drawing lines up when their marks do.
10. With `--labels`, once the paper is cut as the report says, every piece carries its own label,
    whole, and no two labels are alike.
11. N copies never take more than N times the paper of one, unless their longer keys widen a piece.
    Any number of copies of one whole drawing get the shortest layout in rows.
12. All of these hold for any mix of `--labels`, `--cut-lines` and `--copies`. A day's batch takes
    about the same time and memory with labels and lines, and three copies of it take about the same
    memory as one, and no longer than three runs.

## Other rules
- One resolution holds for the whole batch, and there's no default, since a wrong guess wastes paper.
- A speck of dust is part of a drawing, so a margin with one in it isn't blank.
- Drawings are reordered to save paper.
- A change to a scan during a run is noticed by the file's identity, size and modification time. Scans
  aren't hashed, so an edit in place that keeps the size and puts the time back is missed.
- The roll's length has no limit, even past the 2,147,483,647 lines that Netpbm can read. Only a roll
  of over 2^56 bytes is refused.
- Every picture in a PBM file is a drawing. The report calls the later ones `name#2`, `name#3` and so
  on. Any other data after a picture, apart from white space, is refused.
- A scan has to be an ordinary file, and from 1 to 2,147,483,647 dots each way, as in Netpbm.
- One bad scan stops the whole batch, before anything is written.
- A blank drawing is named once in the report, however many copies there are, and takes no paper.
- A length has at most four decimal places, and is rounded down to whole dots.
- A turn is always a quarter turn clockwise. A whole drawing is left upright if its row has room.
- The paper starts and ends with half a gap. There's no margin at the roll's sides.
- A drawing is split in the direction whose strips take less paper, counting a row for each strip.
  On a tie it's the one with fewer strips, and then upright. Paper alone decides, even if a key is
  then refused where the other direction's would have fitted.
- Strips are numbered from left to right as they're printed. All but the last are as wide as the
  roll. Each is printed even if it has no ink, and the last may be placed before the others.
- A joining mark is a cross of 5 mm, or the overlap's width if that's less, and at least 3 dots. Marks
  go above and below a strip, never on the drawing.

### Files and streams
- For the help and every refusal with 2, a word names a PBM file if that starts with a raw header or
  with `P1`, or can't be read. A name that's joined to `-o` or `--out=` counts as a word.
- A mistaken command line gets its own message even if standard output leads to a scan.
- Only the first header of the file at `--out` decides whether it's kept, even if its dots are cut
  short. It's read as a scan's is, once, before the scans are.
- The report never goes into the roll's file or pipe. If standard output leads there, by any name, it
  goes to standard error. If that does too, as with `2>&1` or under `nohup`, the run is refused.
  The refusal is written there, unless that's a PBM file, since it's the only word of what went wrong.
- If a run fails while the roll is going to standard output, a pipe or a descriptor such as
  /dev/fd/3, part of it may have been sent. Only the exit code shows that.
- A run that's asked to stop removes its unfinished roll. `kill -9` or a power cut can leave that
  beside the output as a hidden file, which the next good save of a file in that folder removes as it
  ends. It stays if the folder can't be listed, the disk has no locks or the removal fails, and the
  run still succeeds.
- A leftover is a file that no live run holds, and whose name is of the kind that Stet gives its
  temporary files, such as `.roll.pbm.30c3a74648835271-2.saving~`.

### Copies
- A whole drawing's copies needn't be turned the same way. A split drawing's all have the same strips.
- On a tie, the copies are laid out together, and one copy's rows aren't repeated. Those can be
  repeated even if longer keys widen a piece, so long as every row still fits the roll.
- Where the shortest layout of a single sheet's copies beats laying them out together, its longer rows
  come first, and only the last row has room to spare for a copy. Of two such layouts that are as
  short, it's the one with fewer rows.
- A whole drawing's copies are numbered in the order that the report lists them. So are each strip's.

### Labels
- A label starts at its piece's left edge and reads across the roll, however the drawing is turned.
- It has the same name for the drawing, and the same number for the copy, as the report.
- Letters are 5 by 7 squares, with one square between them. A square is 0.5 mm, rounded down to whole
  dots and at least 1.
- Each character that isn't printable ASCII becomes one `?`. An accent that's stored apart from its
  letter counts as a character.
- A label adds 9 squares to its piece's length, 7 of text and 2 blank. A strip's marks come after it.
- A text that's too wide loses as little of the name's start as it must, for `...`. If none of the
  name would be left, the key stands alone.
- A piece that's narrower than its key is widened on the right.
- A key that's too wide is refused before anything is written. A blank drawing has no label, so its
  key never is.
- A label's room counts for gaps, cuts, turns, the direction of strips and the shortest layout, but
  never causes a split.
- The report gives each label's text after its piece's place, which is the drawing's own corner.

### Cutting lines
- Each cut in the report is a dashed line, and no other is. A row's crosses the roll, one along a row
  runs from the row's start to its end, and an end's runs between the cuts or edges beside its piece.
- A line is centered on its cut, with an odd dot above it or left of it. What's off the paper is left
  out.
- Dashes and spaces are 2 mm, starting with a dash at the left or the top. Their length and the line's
  thickness are rounded down to whole dots, and are at least 1.
- A gap that's too small for the lines is refused with 2, even if only the report is made.
- The lines change neither the layout nor the report.
