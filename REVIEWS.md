# Reviews

## 2027-01-07, after `--copies`
One bug, which takes an unusual redirection. Nothing was found wrong in a roll or a report.

### What was tried
- 13,000 random batches, with copies, labels, cutting lines, blank and split drawings, several
  pictures in a file, and sizes at the edge of each rule. A separate program, written for this review,
  checked each report, every dot of each roll, and the shortest layout for up to 12 pieces.
- Odd numbers, lengths, headers and names, the same scan twice, and `--out` as a link, a descriptor,
  a pipe or a folder. With `--copies 1`, the roll and the report match the build before `--copies`.
- A scan that's cut short, removed or replaced during a run, two runs saving one file, signals,
  `nohup`, limits on file size and open files, and a reader that stalls for two minutes.
- The day's batch on rolls from 20 mm to 1,600 mm, a scan of 100,000 dots each way, and 50,000 small
  pictures. With the roll discarded, none took over 3 s. Saving three copies of the day's batch took
  5.6 s, against 6.2 s for three runs.

### Bugs
**1. A scan is damaged if standard error leads to it.** Each case starts with a new scan:

    printf 'P4\n8 2\n\377\200' > a.pbm
    plot() { tmp/main --roll 16dots --dpi 254 --gap 2dots --overlap 3dots "$@"; }

| Command | Exit | What happened to a.pbm |
|-|-|-|
| `plot a.pbm -o - > roll.pbm 2<> a.pbm` | 0 | The report is written over it, and the drawing is gone. |
| `plot a.pbm -o - > roll.pbm 2>> a.pbm` | 0 | The report is added to it. |
| `plot a.pbm -o roll.pbm >> a.pbm 2>&1` | 2 | The message "standard output is one of the scans" is added to it. |
| `plot a.pbm missing.pbm -o roll.pbm 2>> a.pbm` | 1 | The message about the missing file is added to it. |

With text added, the scan can't be plotted: "a.pbm#2 isn't a raw PBM (P4) picture". The right answer
is a run that fails and leaves a.pbm as it was. Rule 7 in NOTES.md says that a run that fails never
damages a scan, and sending the report to a scan is already refused when it's on standard output.

### For the owner to decide
- **Should `--out` replace a scan that isn't in the batch?** If the output's name is forgotten, as in
  `-o *.pbm`, the first scan is taken for it. That scan is replaced by a roll of the others, with exit
  0 and no warning. Many commands do the same, but a scan may be the only copy.
- **May copies take more paper than separate runs?** NOTES.md asks this too, and it happens with
  ordinary sheets. Three copies of an A2, two A3s and two A4s, on an 841 mm roll at 100 dpi, take
  2,773 mm, where three runs take 2,548 mm. Of 2,952 such jobs, with two to five sheets from A0 to A4
  and 3, 5 or 10 copies, 68 took more, and that one was the worst.
- **Is it enough to notice a changed scan by its size and time?** NOTES.md names this gap. A scan was
  rewritten in place during a run, with its size kept and its time put back, as `cp -p` can do. The run
  ended with 0 and kept the old trimming, so the dots that were new in its margins were left out.
