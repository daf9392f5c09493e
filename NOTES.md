# Notes

## Open questions
SPEC.md is a brief, and leaves these to be decided.
- **Which file format?** Raw PBM (P4), in and out, since it's packed one bit to a dot and can be read
  at any place. Scans in TIFF or PDF have to be converted first.
- **What's the resolution?** PBM doesn't say, so the user has to, and it's the same for the whole
  batch. A wrong guess would waste paper, so there's no default.
- **Is a speck of dust part of a drawing?** Yes. No black dot may be lost, so a margin with one speck
  in it isn't blank.
- **Must drawings be printed in the order given?** No. They're reordered to save paper, and the
  report says where each one went.

## Rules that always hold
1. No black dot is lost. Trimming takes only white, and a drawing's strips cover all of it.
2. My drawing is never scaled or mirrored. It's printed dot for dot, upright or turned a quarter turn.
3. My drawing is split only when it fits the roll neither way.
4. Separate drawings never overlap, and nothing runs off the roll.
5. No cut in the report goes through a drawing or a joining mark.
6. The output is identical for any band height.
7. A run that fails never damages my scans, or leaves half an output file.
