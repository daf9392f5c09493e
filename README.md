# rollplot

rollplot lays out a batch of black-and-white scans on a plotter's paper roll, so that printing them
wastes little paper. It trims their blank margins, turns some sideways, and places them in rows that
are easy to cut apart. A drawing that's too wide either way becomes overlapping strips with joining
marks. It writes the roll as one picture, and reports the paper length and where to cut. It can also
print the cuts and labels on the roll, so that the paper can be cut and sorted without the report.

## Running it
The scans and the roll are raw PBM (P4) files. Run these commands in the project's folder to build the
program, make two striped scans, and lay them out on a 24-inch roll:

    stet build -o tmp/rollplot
    cd tmp
    { echo P4 8000 2000; yes | head -c 2000000; } > plan.pbm
    { echo P4 2400 1200; yes | head -c 360000; } > detail.pbm
    ./rollplot --roll 24in --dpi 400 --out roll.pbm plan.pbm detail.pbm

The last command saves the roll as roll.pbm, and prints this report:

    Roll width: 609.6 mm (9600 dots) at 400 dpi
    Paper length: 157.2 mm (2476 dots)

    Row 1: cut across the roll at 157.2 mm (2476 dots)
      plan.pbm, upright
        7998 x 2000 dots from 1, 0 in the scan to 0, 39 on the roll
        cut along the row at 510.3 mm (8037 dots) from the left
        cut off its end at 132.0 mm (2078 dots) from the start of the row
      detail.pbm, turned clockwise
        2398 x 1200 dots from 1, 0 in the scan to 8076, 39 on the roll
        cut along the row at 591.5 mm (9315 dots) from the left

Cut the rows off first, then cut along each row, and then cut off the ends. To join two strips, lay
the crosses of one on the crosses of the other.

### Options
Only `--roll` and `--dpi` are required. Here and below, a *piece* is what you cut out of the roll: one
copy of a whole drawing or of a strip, with any label and marks.

| Option | Meaning |
|-|-|
| `--roll LENGTH` | This is the roll's printable width. A length needs a unit, as in `914mm`, `36in` or `14400dots`. |
| `--dpi N` | This is the resolution of the scans and the plotter, in dots per inch. |
| `-o`, `--out FILE` | The roll is written to this file. With `-` it goes to standard output, and the report to standard error. Without this option, only the report is made. |
| `--gap LENGTH` | Pieces are this far apart, with the cut down the middle. It's 5 mm by default. |
| `--overlap LENGTH` | Strips overlap by this much, from 3 dots to half of the roll. It's 10 mm by default. |
| `--copies N` | Each drawing is printed N times, from 1 to 99. The copies are laid out together, or as one copy's rows N times over if that's shorter. The report says which copy each piece is, as in `site.pbm, copy 1 of 3, strip 2 of 4, upright`. With 1, the default, nothing mentions copies. |
| `--labels` | Each piece gets a line of text above it, which the report gives too. In `7:2/3 site.pbm`, the *key* before the name means strip 2 of 3 of the seventh picture given, counting blank ones. With several copies, the first copy's key is `7-1:2/3`, or `7-01:2/3` with ten or more. A name that's too wide loses its start, but a key is never shortened, so it has to fit the roll. |
| `--cut-lines` | Each cut is printed as a dashed line, 0.2 mm thick. The gap has to be at least 2 dots more than that. |
| `--band-height LINES` | The roll is assembled in *bands* of this many lines of dots, which affects only speed and memory. It's 64 by default. Short bands are taken several at a time, to make up half a megabyte, and one of over 32 MB is taken in parts. |

The program exits with 2 if it refuses the command line, or a key is wider than the roll. It exits with
1 if a scan is damaged, every drawing is blank, or a file can't be read or written.

### Keeping your scans safe
`--out` is refused with 2 if it's one of the scans. If you forget the output's name, as in `-o *.pbm`,
the first scan is taken for it. So it's also refused if it leads to an ordinary file that starts with
a raw PBM header, and that picture's width isn't the roll's. Remove the file, or choose another name.
Any other file is replaced, even one that can't be read.

If standard error leads to a scan's file, by any name, the run exits with 2 and writes nothing
anywhere. If only standard output does, it's refused with a message, and so is `--help`. With `--help`
or a mistaken command line, any word that names a PBM file counts as a scan.

The limits in package.stet allow the program to edit any file. It has to look up any word of a mistaken
command line, and to remove the unfinished rolls that killed runs left in the output's folder, and no
narrower limit can name those. It changes only the output, its own unfinished roll and those
leftovers.

### Limits
- **A scan that's exactly as wide as the roll is replaced if `--out` names it,** unless it's in the
  batch, since it can't be told from an old roll.
- **A redirection with a single `>` empties its file** before the program starts, so nothing can
  protect a scan from that.
- **A header that ends in CR LF is misread.** The format ends a header after one byte of white space,
  so the LF is taken for the first eight dots. Such a scan is nearly always refused, but if its last
  byte looks like white space, it's plotted shifted by a byte, with exit 0.
- **A batch of over 12 pieces may not get the shortest layout in rows,** though it gets a good one.
  Each copy counts as a piece. Copies of a single drawing that isn't split always get the shortest.

## Speed and memory
Drawings stay on the disk, eight dots to a byte, and are read a part at a time, on up to 8 cores.
`STET_CORES=1` keeps it to one. A day's batch of 120 line drawings at 600 dpi (3.9 GB, half of it
turned) takes about 43 MB of memory, and these times on four cores of a recent EPYC, with the scans in
the cache:

| Output | Seconds |
|-|-|
| Only the report | 0.06 |
| Standard output, discarded | 0.35 |
| Standard output, into a pipe | 0.95 |
| A file, synced to the disk | 0.75 |

The pipe and the disk set the pace of the last two. bench/make_day.py makes that batch, and
bench/time_day.py times it. Labels and cutting lines add up to a tenth to the time when the output is
discarded, and nothing to the memory. Three copies take the same memory as one, and a little less
time than three runs, since the scans are trimmed only once. With 99 it's about 70 MB.

Blank parts of a turned drawing take no memory, so dense pictures need 10 to 20 MB more. A band takes
a bit for each of its dots, and up to two where they're turned, so a tall or wide one needs more too.
With the tallest, the day's batch takes about 90 MB.

## What's proved
`stet prove` proves these rules for every input. The proofs suppose that no scan changes during the
run, and they don't say that a run never fails, panics or hangs.

- **Trimming.** Each picture that's found in the scans is trimmed to the smallest rectangle that has
  all of its black dots.
- **Layout.** The layout is made with the options that were given. Every copy of every drawing that
  isn't blank has all of its dots in it, upright or turned, and never scaled or mirrored. A drawing is
  split only if it fits the roll neither way.
- **Strips.** Neighboring strips overlap by as much as was asked. Their marks are off the drawing, and
  line up when it does.
- **Cuts.** No two pieces share a dot of paper. Every cut is on the paper, and neither a cut nor a
  cutting line goes through a piece.
- **Labels.** With `--labels`, each piece's label starts with its whole key, is all on that piece, and
  differs from those of other drawings, copies and strips. They're refused just when a key is wider
  than the roll.
- **Painting.** A band of any height gets exactly the scans' black dots, where the layout says, and the
  marks, labels and cutting lines. Nothing else gets onto a drawing. This supposes that each core hands
  back the work that it was given.
- **Files.** Only the code that saves the roll can change a file, and it saves where `--out` says. The
  roll, the report, the messages and the help each wait for their checks under "Keeping your scans
  safe". Whether those checks give the right answers is only tested.

Two more rules are checked on every run, before anything is written, and the proofs of the layout rest
on them: the rows have each piece exactly once, and no row is wider than the roll. A run also fails if
a scan's size or time has changed when it's read again.

## What's only tested
`stet test --scripts` runs the tests. The main ones cut up generated rolls as their reports say, join
the strips by their marks, and compare the result with the scans. These things are tested but not
proved:

- The parts work together, so that the saved roll loses no dot, and is the same for any band height
  and however the cores take turns. No core waits forever, and the work in hand keeps to its memory.
- The pictures in a file are all found, and lengths come to the right number of dots.
- The report gives the layout's cuts, and numbers the copies in order. It never goes into the roll.
- Gaps, marks, letters and dashes have the right sizes and shapes, and labels have the right wording.
- Up to 12 pieces get the shortest layout in rows, though that's only compared with a full search for
  up to 6. So do the copies of one whole drawing. N copies take no more paper than N runs, unless
  their longer keys widen a piece.
- The checks that keep scans safe recognize a scan, by any name, and a picture of another width.
- After a failure, a kill or a power cut, the output file is the old one or the whole new one. A run
  that's asked to stop leaves nothing else behind. The next good save removes a killed run's
  unfinished roll, and leaves live runs' rolls and your own files alone.
