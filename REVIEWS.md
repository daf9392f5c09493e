# Reviews

## 2027-01-07, after `--copies`
One bug, which takes an unusual redirection. Nothing was found wrong in a roll or a report.

### What was tried
- 13,000 random batches, with copies, labels, cutting lines, blank and split drawings, several
  pictures in a file, and sizes at the edge of each rule. A separate program, written for this review,
  checked each report, every dot of each roll, and the shortest layout for up to 12 pieces.
- Odd numbers, lengths, headers and names, the same scan twice, and `--out` as a link, a descriptor,
  a pipe or a folder. With `--copies 1`, the roll and the report match the build before `--copies`.
- A scan that's cut short, removed or replaced during a run, two runs saving one file, signals,
  `nohup`, limits on file size and open files, and a reader that stalls for two minutes.
- The day's batch on rolls from 20 mm to 1,600 mm, a scan of 100,000 dots each way, and 50,000 small
  pictures. With the roll discarded, none took over 3 s. Saving three copies of the day's batch took
  5.6 s, against 6.2 s for three runs.

### Bugs
**1. A scan is damaged if standard error leads to it.** Each case starts with a new scan:

    printf 'P4\n8 2\n\377\200' > a.pbm
    plot() { tmp/main --roll 16dots --dpi 254 --gap 2dots --overlap 3dots "$@"; }

| Command | Exit | What happened to a.pbm |
|-|-|-|
| `plot a.pbm -o - > roll.pbm 2<> a.pbm` | 0 | The report is written over it, and the drawing is gone. |
| `plot a.pbm -o - > roll.pbm 2>> a.pbm` | 0 | The report is added to it. |
| `plot a.pbm -o roll.pbm >> a.pbm 2>&1` | 2 | The message "standard output is one of the scans" is added to it. |
| `plot a.pbm missing.pbm -o roll.pbm 2>> a.pbm` | 1 | The message about the missing file is added to it. |

With text added, the scan can't be plotted: "a.pbm#2 isn't a raw PBM (P4) picture". The right answer
is a run that fails and leaves a.pbm as it was. Rule 7 in NOTES.md says that a run that fails never
damages a scan, and sending the report to a scan is already refused when it's on standard output.

### For the owner to decide
- **Should `--out` replace a scan that isn't in the batch?** If the output's name is forgotten, as in
  `-o *.pbm`, the first scan is taken for it. That scan is replaced by a roll of the others, with exit
  0 and no warning. Many commands do the same, but a scan may be the only copy.
- **May copies take more paper than separate runs?** NOTES.md asks this too, and it happens with
  ordinary sheets. Three copies of an A2, two A3s and two A4s, on an 841 mm roll at 100 dpi, take
  2,773 mm, where three runs take 2,548 mm. Of 2,952 such jobs, with two to five sheets from A0 to A4
  and 3, 5 or 10 copies, 68 took more, and that one was the worst.
- **Is it enough to notice a changed scan by its size and time?** NOTES.md names this gap. A scan was
  rewritten in place during a run, with its size kept and its time put back, as `cp -p` can do. The run
  ended with 0 and kept the old trimming, so the dots that were new in its margins were left out.

## 2027-01-07, a second look
One more small bug, which wastes disk space. The program hasn't changed, so the bug above is still
there. Again, nothing was found wrong in a roll or a report.

### What was tried
- About 80 injected faults, each with a small roll and a large one: a full disk, failed reads, writes,
  syncs and renames, and no locks or threads. The output was always the old file or the whole new one.
  Ctrl-C, once or twice, left nothing behind while the disk was made slow.
- A 95 MB roll and a 1 MB report into pipes, sockets and terminals, blocking and not. Closed streams
  and descriptors, scans given as descriptors, and scans that weren't in the cache.
- 273 random batches with scans of up to 50 MB, so that several cores share the bands. A separate
  checker compared each piece with its scan, and the rolls matched for other band heights and cores.
- Scans, rolls and gaps of 2,147,483,647 dots, a drawing 100 m long, 40,000 files, and names that
  aren't UTF-8. The day's batch with copies and labels, on four rolls, always took 40 to 44 MB.
- Very many pieces. Laying out 99 copies of 120 sheets took 1.4 s, and of 2,000 sheets up to 67 s.
  With 5,000 small pictures it took over two minutes. No real batch is near those last two.

### Bugs
**1. A killed run's unfinished roll can outlast later saves.** This happens if another run was saving
the same output when it began, as when a command is started twice by mistake and the second is killed:

    { echo P4 20000 20000; yes | head -c 50000000; } > a.pbm
    plot="tmp/main --roll 914mm --dpi 600 a.pbm -o roll.pbm"
    $plot --copies 40 > /dev/null & sleep 0.2
    $plot --copies 40 > /dev/null & sleep 0.2
    kill -9 $!; wait
    $plot; $plot; du -h .roll*

Nothing should be left, since NOTES.md says that after `kill -9` the next save of that output removes
the hidden file. But both saves end with 0, and `.roll.pbm.*-2.saving~` still takes 2.1 GB, which is the
whole roll's size. It happened in all three tries, and the day's batch left 4.1 GB. The file went only
when two saves next overlapped. A run that's killed while it's alone is cleaned up as promised.

### For the owner to decide
- **Should copies of one sheet get the shortest layout past 12?** README.md names this gap, and the
  plainest job meets it. On a 914 mm roll, 13 copies of a full A4 take 1,075 mm. A row of four upright
  and three rows of three turned would take 947 mm. Of 738 jobs with 13 to 99 copies of one sheet, 78
  took more than they had to, by up to 14%. Without copies, 677 of 2,500 batches of 13 to 24 sheets
  took more than the same sheets in two runs, by up to 12%.
- **Should white space after a picture be allowed if its header ends in CR LF?** The format takes the
  LF for the first eight dots, which leaves a byte over, so such a file is nearly always refused. But
  if that byte looks like white space, as in `printf 'P4\r\n8 2\r\n\377\040'`, the run ends with 0.
  The drawing is shifted by a byte, gains two dots, and loses its last byte's.
