# rollplot

Lays out a batch of black-and-white scans on a paper roll. It trims their blank margins, turns some
sideways to save paper, and places them in rows that are easy to cut apart. A drawing that's too wide
either way becomes overlapping strips with joining marks. It writes the roll as one picture, and
reports the paper length and where to cut. It can also print the cuts and a label for each piece, so
that the paper can be cut and sorted without the report.

## Running it
Scans and output are raw PBM (P4) files. This builds the program, makes two striped scans, and plots
them:

    stet build -o tmp/rollplot
    cd tmp
    { echo P4 8000 2000; yes | head -c 2000000; } > plan.pbm
    { echo P4 2400 1200; yes | head -c 360000; } > detail.pbm
    ./rollplot --roll 24in --dpi 400 --out roll.pbm plan.pbm detail.pbm

It prints:

    Roll width: 609.6 mm (9600 dots) at 400 dpi
    Paper length: 157.2 mm (2476 dots)

    Row 1: cut across the roll at 157.2 mm (2476 dots)
      plan.pbm, upright
        7998 x 2000 dots from 1, 0 in the scan to 0, 39 on the roll
        cut along the row at 510.3 mm (8037 dots) from the left
        cut off its end at 132.0 mm (2078 dots) from the start of the row
      detail.pbm, turned clockwise
        2398 x 1200 dots from 1, 0 in the scan to 8076, 39 on the roll
        cut along the row at 591.5 mm (9315 dots) from the left

Cut the rows off first, then cut along each row, and then cut off the ends. To join two strips, lay
the crosses of one on the crosses of the other.

| Option | Meaning |
|-|-|
| `--roll LENGTH` | The roll's printable width. A length needs a unit, as in `914mm`, `36in` or `14400dots`. |
| `--dpi N` | The resolution of the scans and the plotter. |
| `-o`, `--out FILE` | Where to write the roll. With `-` it goes to standard output, and the report to standard error. Without this option, only the report is made. |
| `--gap LENGTH` | The space between drawings, with the cut down its middle. It's 5 mm by default. |
| `--overlap LENGTH` | How far strips overlap, from 3 dots to half of the roll. It's 10 mm by default. |
| `--copies N` | Prints each drawing N times, from 1 to 99. With 1, the default, nothing mentions copies. The copies are laid out together, or as one copy's rows N times over if that's shorter. With more than one, the report says which copy each piece is, as in `site.pbm, copy 1 of 3, strip 2 of 4, upright`. |
| `--labels` | Prints a line above each piece, and gives it in the report. `7:2/3 site.pbm` is strip 2 of 3 of the seventh picture, counting blank ones. With several copies, the first copy's is `7-1:2/3 site.pbm`, or `7-01:2/3 site.pbm` with ten or more. A name that's too wide loses its start. The key before it is never shortened, so it has to fit the roll. |
| `--cut-lines` | Prints each cut as a dashed line, 0.2 mm thick. The gap has to be at least 2 dots more than that. |
| `--band-height LINES` | How many lines are assembled at once. It's 64 by default. Short bands are taken several at a time, to make up half a megabyte, and one of over 32 MB is taken in parts. |

It exits with 2 for a mistake in the command line or a key that's wider than the roll, and with 1 if
a scan is damaged, every drawing is blank, or a file can't be read or written.

A header ends after one byte of white space, as the format says. So if it ends in CR LF, the LF is
taken for the first eight dots. Such a scan is nearly always refused, but if its last byte looks like
white space, it's plotted shifted by a byte, with exit 0.

### Keeping your scans safe
`--out` is refused with 2 if it's one of the scans. If you forget the output's name, as in `-o *.pbm`,
the first scan is taken for it. So it's also refused if it leads to an ordinary file that starts with
a raw PBM header, and that picture's width isn't the roll's. Remove the file, or choose another name.
Any other file is replaced, even one that can't be read.
**A scan that's exactly as wide as the roll isn't protected,** unless it's in the batch, since it
can't be told from an old roll.

If standard error leads to a scan's file, by any name, the run exits with 2 and writes nothing
anywhere. If only standard output does, it's refused with a message, and so is `--help`. With `--help`
or a mistaken command line, any word that names a PBM file counts as a scan. A redirection with a
single `>` empties the file before the program starts, so nothing can protect a scan from that.

## Speed and memory
Drawings stay packed and on the disk, and are read a part at a time, on up to 8 cores. `STET_CORES=1`
keeps it to one. A day's batch of 120 line drawings at 600 dpi (3.9 GB, half of it turned) takes
about 43 MB of memory, and these times on four cores of a recent EPYC, with the scans in the cache:

| Output | Seconds |
|-|-|
| Only the report | 0.06 |
| Standard output, discarded | 0.35 |
| Standard output, into a pipe | 0.95 |
| A file, synced to the disk | 0.75 |

The pipe and the disk set the pace of the last two. bench/make_day.py makes that batch, and
bench/time_day.py times it. Labels and cutting lines add up to a tenth to the time when the output is
discarded, and nothing to the memory. Three copies take the same memory as one, and a little less
time than three runs, since the scans are trimmed only once. With 99 it's about 70 MB.

Blank parts of a turned drawing take no memory, so dense pictures need 10 to 20 MB more. A band takes
a bit for each of its dots, and up to two where they're turned, so a tall or wide one needs more too.
With the tallest, the day's batch takes about 90 MB.

## What's proved
A *piece* is one copy of a whole drawing or of a strip, with the room for its label and its marks.

The proofs cover trimming, the layout and the painting of each band. They don't cover finding the
pictures in a file, passing work among the cores, saving the roll or writing the report. They suppose
that no scan changes during the run, and they don't say that a run never fails, panics or hangs.

**Trimming**
- Every file on the command line is searched for pictures, and each that's found is trimmed.
- What's left of a scan is the smallest rectangle that has all of its black dots.

**Layout**
- The layout is made for the roll, resolution, gap, overlap, copies, labels and lines that were asked
  for.
- A drawing that fits the roll either way, once it's trimmed, stays in one piece.
- A drawing that isn't blank has every copy from 1 to N, and none with another number.
- Each copy's pieces cover all of its drawing, and each has a place on the roll, upright or turned.
  None is scaled or mirrored.
- Neighboring strips overlap by exactly the dots that `--overlap` comes to.
- A strip's marks are in its own margins, and off its drawing. When two neighbors are laid so that
  the drawing lines up, their marks do too.
- No two pieces get the same dot of paper.
- Every cut is on the paper, and none goes through a piece.

**Labels and cutting lines**
- With `--labels`, every piece has a label that starts with its whole key. All of it is on that piece,
  above the drawing and any marks, so no cut goes through it.
- Different drawings, and different copies or strips of one, never have the same text as their label.
- If a key is wider than the roll, the batch is refused. No label is refused for any other reason.
- No cutting line has a dot on any piece. The room for a label has only that label's dots, and a
  strip's margins have only its marks.

**Printing**
- A band is painted with exactly the scans' black dots, where the layout says, and the marks, labels
  and cutting lines. Nothing else gets onto a drawing. That holds for any band height, and covers the
  vector shifts and transposes.
- Turning a drawing keeps every black dot and adds none. No band is handed out for painting until the
  turned parts that it needs are ready.
- The bands are handed out once each and in order, first to be painted and then to be written.

**Files**
- The roll is only saved where `--out` says, and only after that has been checked against the scans
  and for a picture of another width. Only the code that saves the roll can change or remove a file.
- Neither the roll nor the report goes to standard output until that, too, has been found not to be a
  scan. The run doesn't begin, or report a failure, until the same has been found of standard error.
- No mistake or help is printed until its stream has been checked against the PBM files that the
  command line names.

Those say that each check is made first, and obeyed. That the checks give the right answers is only
tested: where a stream leads, which words name PBM files, and how wide the picture at `--out` is.

## What's checked on every run
Before anything is written, the program checks that the rows have each piece exactly once, so that no
drawing is printed more than N times, and that no row is wider than the roll. The proofs of the layout
rest on these two checks. A run also fails if a scan's size or time has changed when it's read again.

## What's only tested
- The whole run, from the command line to the saved roll: that no dot is lost, and that the output
  is identical for any band height and however the cores take turns. One test cuts up generated
  rolls as their reports say, joins the strips by their marks, and compares the result with the
  scans. Another does that with the 118-dot crosses of 600 dpi. Others compare rolls with a plain
  version that copies a dot at a time, and test/large.py checks every dot of 300 MB of scans.
- Each core hands back the work that it did, and the header and every painted band reach the output.
- Finding every picture in a file and reading its header, turning lengths into dots, and the size of
  a mark.
- The report's text, including that it gives the cuts that the proofs are about.
- The letters' shapes, the sizes of squares, lines and dashes, how a key is worded, and how a name is
  shortened. Generated rolls are cut up to check the label on each sheet, and are compared with lines
  that are ruled from the report's text. The lines leave the layout and the report the same.
- Copies are numbered in the report's order. Generated rolls are cut up to get every copy back. A
  single copy isn't called one.
- N copies never take more paper than N runs, unless their labels' longer keys widen a piece. Without
  labels, they make the same roll as giving each name N times, or a shorter one.
- Neighboring pieces are a whole gap apart, with the cut down its middle.
- The report never goes into the roll's file or pipe.
- No core waits forever, and the bands and tiles in hand stay within their budgets.
- Up to 12 pieces get the shortest possible layout in rows, counting their labels and each copy,
  which is compared with a full search for up to 6. So do up to 99 copies, if just one drawing isn't
  blank and it isn't split. Other batches get a good layout, but not always the shortest.
- After a failure, a kill or a power cut, the output file is the old one or the whole new one.
  A run that's asked to stop leaves nothing else behind. A killed run's unfinished roll is removed by
  the next good save, which leaves live runs' rolls and your own files alone.
