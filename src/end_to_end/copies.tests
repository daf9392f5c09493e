// How --copies prints, numbers and labels each copy.
import server/scenarios { read_file_bytes, run_command, write_file }
import /src/main { plot, plot_on_roll, saved_roll, stripes, with_tool }
import ./batches {
  Extent, FewCopies, FewSketches, Paper, Sketch, check_batch, check_cut_lines, set_up,
}

test "copies are laid out together, and numbered as they're listed" with scenarios {
  with_tool(() => {
    write_file("plan.pbm", "P4 8 13\n" + ">".repeat(13))
    expect plot_on_roll("12dots", "--copies 4 plan.pbm").stdout == """
      Roll width: 12.2 mm (12 dots) at 25 dpi
      Paper length: 30.5 mm (30 dots)

      Row 1: cut across the roll at 15.2 mm (15 dots)
        plan.pbm, copy 1 of 4, upright
          5 x 13 dots from 2, 0 in the scan to 0, 1 on the roll
          cut along the row at 6.1 mm (6 dots) from the left
        plan.pbm, copy 2 of 4, upright
          5 x 13 dots from 2, 0 in the scan to 7, 1 on the roll

      Row 2: cut across the roll at 30.5 mm (30 dots)
        plan.pbm, copy 3 of 4, upright
          5 x 13 dots from 2, 0 in the scan to 0, 16 on the roll
          cut along the row at 6.1 mm (6 dots) from the left
        plan.pbm, copy 4 of 4, upright
          5 x 13 dots from 2, 0 in the scan to 7, 16 on the roll

      """
  })
}

test "each strip is printed for every copy, and has its own numbers" with scenarios {
  with_tool(() => {
    write_file("site.pbm", stripes(24, 21))
    write_file("pile.pbm", "P4 8 40\n" + "@".repeat(40))
    expect plot_on_roll("20dots", "--copies 2 site.pbm pile.pbm").stdout == """
      Roll width: 20.3 mm (20 dots) at 25 dpi
      Paper length: 105.7 mm (104 dots)

      Row 1: cut across the roll at 42.7 mm (42 dots)
        pile.pbm, copy 1 of 2, upright
          1 x 40 dots from 1, 0 in the scan to 0, 1 on the roll
          cut along the row at 2.0 mm (2 dots) from the left
        pile.pbm, copy 2 of 2, upright
          1 x 40 dots from 1, 0 in the scan to 3, 1 on the roll
          cut along the row at 5.1 mm (5 dots) from the left
        site.pbm, copy 1 of 2, strip 2 of 2, upright
          6 x 21 dots from 18, 0 in the scan to 6, 5 on the roll
          cut along the row at 13.2 mm (13 dots) from the left
          cut off its end at 31.5 mm (31 dots) from the start of the row
        site.pbm, copy 2 of 2, strip 2 of 2, upright
          6 x 21 dots from 18, 0 in the scan to 14, 5 on the roll
          cut off its end at 31.5 mm (31 dots) from the start of the row

      Row 2: cut across the roll at 74.2 mm (73 dots)
        site.pbm, copy 1 of 2, strip 1 of 2, upright
          20 x 21 dots from 1, 0 in the scan to 0, 47 on the roll

      Row 3: cut across the roll at 105.7 mm (104 dots)
        site.pbm, copy 2 of 2, strip 1 of 2, upright
          20 x 21 dots from 1, 0 in the scan to 0, 78 on the roll

      """
  })
}

test "a blank drawing is named once, however many copies there are" with scenarios {
  with_tool(() => {
    write_file("set.pbm", concat(["P4 8 1\n", [0], "P4 8 2\n>>"]))
    expect plot_on_roll("14dots", "--copies 2 set.pbm").stdout == """
      Roll width: 14.2 mm (14 dots) at 25 dpi
      Paper length: 4.1 mm (4 dots)
      Blank, and left out: set.pbm

      Row 1: cut across the roll at 4.1 mm (4 dots)
        set.pbm#2, copy 1 of 2, upright
          5 x 2 dots from 2, 0 in the scan to 0, 1 on the roll
          cut along the row at 6.1 mm (6 dots) from the left
        set.pbm#2, copy 2 of 2, upright
          5 x 2 dots from 2, 0 in the scan to 7, 1 on the roll
          cut along the row at 13.2 mm (13 dots) from the left

      """
  })
}

test "one copy isn't called a copy" with scenarios {
  with_tool(() => {
    write_file("plan.pbm", "P4 8 2\n>>")
    expect plot_on_roll("14dots", "--copies 1 plan.pbm").stdout == """
      Roll width: 14.2 mm (14 dots) at 25 dpi
      Paper length: 4.1 mm (4 dots)

      Row 1: cut across the roll at 4.1 mm (4 dots)
        plan.pbm, upright
          5 x 2 dots from 2, 0 in the scan to 0, 1 on the roll
          cut along the row at 6.1 mm (6 dots) from the left

      """
  })
}

test "copies have cutting lines between them" with scenarios {
  with_tool(() => {
    write_file("plan.pbm", "P4 8 3\n> 8")
    paper = "--roll 16dots --dpi 25 --gap 3dots --overlap 3dots"
    expect run_command("{paper} --cut-lines -o roll.pbm --copies 2 plan.pbm").stdout == """
      Roll width: 16.3 mm (16 dots) at 25 dpi
      Paper length: 6.1 mm (6 dots)

      Row 1: cut across the roll at 6.1 mm (6 dots)
        plan.pbm, copy 1 of 2, upright
          5 x 3 dots from 2, 0 in the scan to 0, 1 on the roll
          cut along the row at 7.1 mm (7 dots) from the left
        plan.pbm, copy 2 of 2, upright
          5 x 3 dots from 2, 0 in the scan to 8, 1 on the roll
          cut along the row at 15.2 mm (15 dots) from the left

      """
    expect saved_roll().drawn() == """
      ......#.......#.
      #####...#####...
      #.....#.#.....#.
      ###.....###.....
      ......#.......#.
      #.#.#.#.#.#.#.#.
      """
  })
}

test "cutting up the roll gives back every copy of every drawing, for any band height" (
  sketches: FewSketches,
  paper: Paper,
  band_height: Extent,
  copies: FewCopies,
) with scenarios {
  with_tool(() => check_batch(sketches, paper, band_height, copies: copies))
}

// The roll has room for a key such as 3-2:2/2.
test "each copy's sheets have labels of their own" (
  sketches: FewSketches,
  paper: Paper,
  band_height: Extent,
  copies: FewCopies,
) with scenarios {
  wide = Paper { ..paper, width: max(paper.width, 41) }
  with_tool(() => check_batch(sketches, wide, band_height, has_labels: true, copies: copies))
}

test "eleven copies of whole and split drawings have their own labels, clear of cutting lines"
    with scenarios {
  sketches = [(50, 48), (30, 9), (1, 1)].map(((width, height)) => Sketch {
    left: 3,
    top: 2,
    width,
    height,
    seed: 7,
  })

  paper = Paper { width: 47, dpi: 10, gap: 3, overlap: 6 }
  with_tool(() => {
    check_batch(sketches, paper, band_height: 7, has_labels: true, copies: 11)
    check_cut_lines("{set_up(sketches, paper)} --labels --copies 11", paper.dpi)
  })
}

test "with ten copies, each one's number has two digits in its key" with scenarios {
  with_tool(() => {
    write_file("dot.pbm", "P4 8 1\n@")
    outcome = plot_on_roll("48dots", "--labels --copies 10 dot.pbm")
    expect outcome.exit_code == 0 and outcome.stdout == """
      Roll width: 48.8 mm (48 dots) at 25 dpi
      Paper length: 61.0 mm (60 dots)

      Row 1: cut across the roll at 12.2 mm (12 dots)
        dot.pbm, copy 1 of 10, upright
          1 x 1 dots from 1, 0 in the scan to 0, 10 on the roll
          label: 1-01
          cut along the row at 24.4 mm (24 dots) from the left
        dot.pbm, copy 2 of 10, upright
          1 x 1 dots from 1, 0 in the scan to 25, 10 on the roll
          label: 1-02

      Row 2: cut across the roll at 24.4 mm (24 dots)
        dot.pbm, copy 3 of 10, upright
          1 x 1 dots from 1, 0 in the scan to 0, 22 on the roll
          label: 1-03
          cut along the row at 24.4 mm (24 dots) from the left
        dot.pbm, copy 4 of 10, upright
          1 x 1 dots from 1, 0 in the scan to 25, 22 on the roll
          label: 1-04

      Row 3: cut across the roll at 36.6 mm (36 dots)
        dot.pbm, copy 5 of 10, upright
          1 x 1 dots from 1, 0 in the scan to 0, 34 on the roll
          label: 1-05
          cut along the row at 24.4 mm (24 dots) from the left
        dot.pbm, copy 6 of 10, upright
          1 x 1 dots from 1, 0 in the scan to 25, 34 on the roll
          label: 1-06

      Row 4: cut across the roll at 48.8 mm (48 dots)
        dot.pbm, copy 7 of 10, upright
          1 x 1 dots from 1, 0 in the scan to 0, 46 on the roll
          label: 1-07
          cut along the row at 24.4 mm (24 dots) from the left
        dot.pbm, copy 8 of 10, upright
          1 x 1 dots from 1, 0 in the scan to 25, 46 on the roll
          label: 1-08

      Row 5: cut across the roll at 61.0 mm (60 dots)
        dot.pbm, copy 9 of 10, upright
          1 x 1 dots from 1, 0 in the scan to 0, 58 on the roll
          label: 1-09
          cut along the row at 24.4 mm (24 dots) from the left
        dot.pbm, copy 10 of 10, upright
          1 x 1 dots from 1, 0 in the scan to 25, 58 on the roll
          label: 1-10

      """
  })
}

test "a key that's only too wide with its copy's number is refused" with scenarios {
  with_tool(() => {
    write_file("dot.pbm", "P4 8 1\n@")
    expect plot("--labels --copies 1 dot.pbm").stdout.contains("label: 1\n")
    refused = plot("--labels --copies 2 dot.pbm -o roll.pbm")
    expect refused.exit_code == 2 and refused.stderr.contains("key, 1-1, is wider")
    expect read_file_bytes("roll.pbm") is none
  })
}
