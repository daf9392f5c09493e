// Which rows --copies chooses, so as to use little paper.
import server/scenarios { run_command, write_file }
import /src/main { plot_on_roll, saved_roll, stripes, with_tool }
import ./batches { FewCopies, FewSketches, Paper, set_up }

test "copies are turned to share a row" with scenarios {
  with_tool(() => {
    write_file("plan.pbm", stripes(8, 3))
    expect plot_on_roll("13dots", "--copies 3 plan.pbm").stdout == """
      Roll width: 13.2 mm (13 dots) at 25 dpi
      Paper length: 9.1 mm (9 dots)

      Row 1: cut across the roll at 9.1 mm (9 dots)
        plan.pbm, copy 1 of 3, turned clockwise
          7 x 3 dots from 1, 0 in the scan to 0, 1 on the roll
          cut along the row at 4.1 mm (4 dots) from the left
        plan.pbm, copy 2 of 3, turned clockwise
          7 x 3 dots from 1, 0 in the scan to 5, 1 on the roll
          cut along the row at 9.1 mm (9 dots) from the left
        plan.pbm, copy 3 of 3, turned clockwise
          7 x 3 dots from 1, 0 in the scan to 10, 1 on the roll

      """
  })
}

test "copies make the roll that repeating each name does, or else a shorter one" (
  sketches: FewSketches,
  paper: Paper,
  copies: FewCopies,
) with scenarios {
  with_tool(() => {
    expect run_command("{set_up(sketches, paper)} --copies {copies} -o roll.pbm").exit_code == 0
    copied = saved_roll()
    repeated = sketches.flat_map(sketch => List.filled(copies, sketch))
    expect run_command("{set_up(repeated, paper)} -o roll.pbm").exit_code == 0
    expect copied == saved_roll() or copied.height < saved_roll().height
  })
}

test "one copy's rows are repeated where that takes less paper" with scenarios {
  with_tool(() => {
    write_file("wall.pbm", stripes(12, 6))
    write_file("plan.pbm", stripes(12, 10))
    expect plot_on_roll("19dots", "--copies 7 wall.pbm plan.pbm").stdout == """
      Roll width: 19.3 mm (19 dots) at 25 dpi
      Paper length: 92.5 mm (91 dots)

      Row 1: cut across the roll at 13.2 mm (13 dots)
        plan.pbm, copy 1 of 7, upright
          11 x 10 dots from 1, 0 in the scan to 0, 1 on the roll
          cut along the row at 12.2 mm (12 dots) from the left
          cut off its end at 12.2 mm (12 dots) from the start of the row
        wall.pbm, copy 1 of 7, turned clockwise
          11 x 6 dots from 1, 0 in the scan to 13, 1 on the roll

      Row 2: cut across the roll at 26.4 mm (26 dots)
        plan.pbm, copy 2 of 7, upright
          11 x 10 dots from 1, 0 in the scan to 0, 14 on the roll
          cut along the row at 12.2 mm (12 dots) from the left
          cut off its end at 12.2 mm (12 dots) from the start of the row
        wall.pbm, copy 2 of 7, turned clockwise
          11 x 6 dots from 1, 0 in the scan to 13, 14 on the roll

      Row 3: cut across the roll at 39.6 mm (39 dots)
        plan.pbm, copy 3 of 7, upright
          11 x 10 dots from 1, 0 in the scan to 0, 27 on the roll
          cut along the row at 12.2 mm (12 dots) from the left
          cut off its end at 12.2 mm (12 dots) from the start of the row
        wall.pbm, copy 3 of 7, turned clockwise
          11 x 6 dots from 1, 0 in the scan to 13, 27 on the roll

      Row 4: cut across the roll at 52.8 mm (52 dots)
        plan.pbm, copy 4 of 7, upright
          11 x 10 dots from 1, 0 in the scan to 0, 40 on the roll
          cut along the row at 12.2 mm (12 dots) from the left
          cut off its end at 12.2 mm (12 dots) from the start of the row
        wall.pbm, copy 4 of 7, turned clockwise
          11 x 6 dots from 1, 0 in the scan to 13, 40 on the roll

      Row 5: cut across the roll at 66.0 mm (65 dots)
        plan.pbm, copy 5 of 7, upright
          11 x 10 dots from 1, 0 in the scan to 0, 53 on the roll
          cut along the row at 12.2 mm (12 dots) from the left
          cut off its end at 12.2 mm (12 dots) from the start of the row
        wall.pbm, copy 5 of 7, turned clockwise
          11 x 6 dots from 1, 0 in the scan to 13, 53 on the roll

      Row 6: cut across the roll at 79.2 mm (78 dots)
        plan.pbm, copy 6 of 7, upright
          11 x 10 dots from 1, 0 in the scan to 0, 66 on the roll
          cut along the row at 12.2 mm (12 dots) from the left
          cut off its end at 12.2 mm (12 dots) from the start of the row
        wall.pbm, copy 6 of 7, turned clockwise
          11 x 6 dots from 1, 0 in the scan to 13, 66 on the roll

      Row 7: cut across the roll at 92.5 mm (91 dots)
        plan.pbm, copy 7 of 7, upright
          11 x 10 dots from 1, 0 in the scan to 0, 79 on the roll
          cut along the row at 12.2 mm (12 dots) from the left
          cut off its end at 12.2 mm (12 dots) from the start of the row
        wall.pbm, copy 7 of 7, turned clockwise
          11 x 6 dots from 1, 0 in the scan to 13, 79 on the roll

      """
  })
}

test "copies of one sheet get the shortest rows, with the longer ones first" with scenarios {
  with_tool(() => {
    write_file("plan.pbm", "P4 8 7\n>>>>>>>")
    expect plot_on_roll("26dots", "--copies 13 plan.pbm").stdout == """
      Roll width: 26.4 mm (26 dots) at 25 dpi
      Paper length: 30.5 mm (30 dots)

      Row 1: cut across the roll at 9.1 mm (9 dots)
        plan.pbm, copy 1 of 13, upright
          5 x 7 dots from 2, 0 in the scan to 0, 1 on the roll
          cut along the row at 6.1 mm (6 dots) from the left
        plan.pbm, copy 2 of 13, upright
          5 x 7 dots from 2, 0 in the scan to 7, 1 on the roll
          cut along the row at 13.2 mm (13 dots) from the left
        plan.pbm, copy 3 of 13, upright
          5 x 7 dots from 2, 0 in the scan to 14, 1 on the roll
          cut along the row at 20.3 mm (20 dots) from the left
        plan.pbm, copy 4 of 13, upright
          5 x 7 dots from 2, 0 in the scan to 21, 1 on the roll

      Row 2: cut across the roll at 16.3 mm (16 dots)
        plan.pbm, copy 5 of 13, turned clockwise
          5 x 7 dots from 2, 0 in the scan to 0, 10 on the roll
          cut along the row at 8.1 mm (8 dots) from the left
        plan.pbm, copy 6 of 13, turned clockwise
          5 x 7 dots from 2, 0 in the scan to 9, 10 on the roll
          cut along the row at 17.3 mm (17 dots) from the left
        plan.pbm, copy 7 of 13, turned clockwise
          5 x 7 dots from 2, 0 in the scan to 18, 10 on the roll

      Row 3: cut across the roll at 23.4 mm (23 dots)
        plan.pbm, copy 8 of 13, turned clockwise
          5 x 7 dots from 2, 0 in the scan to 0, 17 on the roll
          cut along the row at 8.1 mm (8 dots) from the left
        plan.pbm, copy 9 of 13, turned clockwise
          5 x 7 dots from 2, 0 in the scan to 9, 17 on the roll
          cut along the row at 17.3 mm (17 dots) from the left
        plan.pbm, copy 10 of 13, turned clockwise
          5 x 7 dots from 2, 0 in the scan to 18, 17 on the roll

      Row 4: cut across the roll at 30.5 mm (30 dots)
        plan.pbm, copy 11 of 13, turned clockwise
          5 x 7 dots from 2, 0 in the scan to 0, 24 on the roll
          cut along the row at 8.1 mm (8 dots) from the left
        plan.pbm, copy 12 of 13, turned clockwise
          5 x 7 dots from 2, 0 in the scan to 9, 24 on the roll
          cut along the row at 17.3 mm (17 dots) from the left
        plan.pbm, copy 13 of 13, turned clockwise
          5 x 7 dots from 2, 0 in the scan to 18, 24 on the roll

      """
  })
}

test "copies of one sheet get the shortest rows even if a blank one is in the batch"
    with scenarios {
  with_tool(() => {
    write_file("cover.pbm", concat(["P4 8 1\n", [0]]))
    write_file("plan.pbm", "P4 8 7\n>>>>>>>")
    expect plot_on_roll("19dots", "--copies 13 cover.pbm plan.pbm").stdout == """
      Roll width: 19.3 mm (19 dots) at 25 dpi
      Paper length: 41.7 mm (41 dots)
      Blank, and left out: cover.pbm

      Row 1: cut across the roll at 9.1 mm (9 dots)
        plan.pbm, copy 1 of 13, upright
          5 x 7 dots from 2, 0 in the scan to 0, 1 on the roll
          cut along the row at 6.1 mm (6 dots) from the left
        plan.pbm, copy 2 of 13, upright
          5 x 7 dots from 2, 0 in the scan to 7, 1 on the roll
          cut along the row at 13.2 mm (13 dots) from the left
        plan.pbm, copy 3 of 13, upright
          5 x 7 dots from 2, 0 in the scan to 14, 1 on the roll

      Row 2: cut across the roll at 18.3 mm (18 dots)
        plan.pbm, copy 4 of 13, upright
          5 x 7 dots from 2, 0 in the scan to 0, 10 on the roll
          cut along the row at 6.1 mm (6 dots) from the left
        plan.pbm, copy 5 of 13, upright
          5 x 7 dots from 2, 0 in the scan to 7, 10 on the roll
          cut along the row at 13.2 mm (13 dots) from the left
        plan.pbm, copy 6 of 13, upright
          5 x 7 dots from 2, 0 in the scan to 14, 10 on the roll

      Row 3: cut across the roll at 27.4 mm (27 dots)
        plan.pbm, copy 7 of 13, upright
          5 x 7 dots from 2, 0 in the scan to 0, 19 on the roll
          cut along the row at 6.1 mm (6 dots) from the left
        plan.pbm, copy 8 of 13, upright
          5 x 7 dots from 2, 0 in the scan to 7, 19 on the roll
          cut along the row at 13.2 mm (13 dots) from the left
        plan.pbm, copy 9 of 13, upright
          5 x 7 dots from 2, 0 in the scan to 14, 19 on the roll

      Row 4: cut across the roll at 34.5 mm (34 dots)
        plan.pbm, copy 10 of 13, turned clockwise
          5 x 7 dots from 2, 0 in the scan to 0, 28 on the roll
          cut along the row at 8.1 mm (8 dots) from the left
        plan.pbm, copy 11 of 13, turned clockwise
          5 x 7 dots from 2, 0 in the scan to 9, 28 on the roll
          cut along the row at 17.3 mm (17 dots) from the left

      Row 5: cut across the roll at 41.7 mm (41 dots)
        plan.pbm, copy 12 of 13, turned clockwise
          5 x 7 dots from 2, 0 in the scan to 0, 35 on the roll
          cut along the row at 8.1 mm (8 dots) from the left
        plan.pbm, copy 13 of 13, turned clockwise
          5 x 7 dots from 2, 0 in the scan to 9, 35 on the roll
          cut along the row at 17.3 mm (17 dots) from the left

      """
  })
}
