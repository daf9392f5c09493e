// The dashed lines that --cut-lines prints.
import server/scenarios { run_command, write_file }
import /src/main { saved_roll, with_tool }
import /src/pictures { Picture }
import ./batches { FineResolution, Paper, Sketches, check_cut_lines, set_up }

test "each cut is a dashed line along just what's cut" with scenarios {
  with_tool(() => {
    write_file("a.pbm", "P4 8 5\n>>>>>")
    write_file("b.pbm", "P4 8 3\n888")
    paper = "--roll 16dots --dpi 30 --gap 3dots --overlap 3dots"
    expect run_command("{paper} --cut-lines -o roll.pbm a.pbm b.pbm").stdout == """
      Roll width: 13.5 mm (16 dots) at 30 dpi
      Paper length: 6.8 mm (8 dots)

      Row 1: cut across the roll at 6.8 mm (8 dots)
        a.pbm, upright
          5 x 5 dots from 2, 0 in the scan to 0, 1 on the roll
          cut along the row at 5.9 mm (7 dots) from the left
        b.pbm, upright
          3 x 3 dots from 2, 0 in the scan to 8, 1 on the roll
          cut along the row at 11.0 mm (13 dots) from the left
          cut off its end at 5.1 mm (6 dots) from the start of the row

      """
    expect saved_roll().drawn() == """
      ......#.....#...
      #####.#.###.#...
      #####...###.....
      #####...###.....
      #####.#.....#...
      #####.###..##...
      ................
      ##..##..##..##..
      """
  })
}

test "a cutting line of 4 dots needs a gap of 6" with scenarios {
  with_tool(() => {
    write_file("dot.pbm", "P4 8 1\n@")
    refused = run_command("--roll 914mm --dpi 600 --gap 5dots --cut-lines dot.pbm")
    expect refused.exit_code == 2 and refused.stdout == "" and refused.stderr.contains("gap")
    expect run_command("--roll 914mm --dpi 600 --gap 6dots --cut-lines dot.pbm").exit_code == 0
  })
}

test "cutting lines add only the report's cuts to the roll, and go over no dot" (
  sketches: Sketches,
  paper: Paper,
  dpi: FineResolution,
) with scenarios {
  gap = max(paper.gap, max(dpi * 2 / 254, 1) + 2)
  with_tool(() => check_cut_lines(set_up(sketches, Paper { ..paper, gap }), dpi))
}

test "cutting lines go over no label" (sketches: Sketches, paper: Paper) with scenarios {
  batch = Paper { ..paper, width: max(paper.width, 29), gap: max(paper.gap, 3) }
  with_tool(() => check_cut_lines("{set_up(sketches, batch)} --labels", paper.dpi))
}

// The second piece's cuts are one dot from the roll's edge and from the paper's end.
test "the part of a cutting line that's off the paper is left out" with scenarios {
  with_tool(() => {
    write_file("a.pbm", Picture.noise(9, 61, 1).file())
    write_file("b.pbm", Picture.noise(9, 60, 2).file())
    check_cut_lines("--roll 30dots --gap 7dots --overlap 3dots a.pbm b.pbm", 700)
  })
}
