// The labels that --labels prints, and the keys that are refused.
import server/scenarios { read_file_bytes, run_command, write_file }
import /src/cutting
import /src/main { plot, saved_roll, stripes, with_tool }
import /src/pictures { Picture }
import ./batches { Extent, Paper, Sketches, check_batch, check_cut_lines }

test "a label has a key and a name, and the place is still the drawing's corner" with scenarios {
  with_tool(() => {
    write_file("plan.pbm", stripes(296, 4))
    expect run_command("--roll 40mm --dpi 254 --labels plan.pbm").stdout == """
      Roll width: 40.0 mm (400 dots) at 254 dpi
      Paper length: 9.9 mm (99 dots)

      Row 1: cut across the roll at 9.9 mm (99 dots)
        plan.pbm, upright
          295 x 4 dots from 1, 0 in the scan to 0, 70 on the roll
          label: 1 plan.pbm
          cut along the row at 32.0 mm (320 dots) from the left

      """
  })
}

test "a key counts blank pictures, and a long name loses its start" with scenarios {
  with_tool(() => {
    write_file("ground/été.pbm", concat(["P4 8 1\n", [0], "P4 8 77\n", ">".repeat(77)]))
    expect run_command("--roll 80dots --dpi 50 --gap 4dots --labels ground/été.pbm").stdout == """
      Roll width: 40.6 mm (80 dots) at 50 dpi
      Paper length: 9.1 mm (18 dots)
      Blank, and left out: ground/été.pbm

      Row 1: cut across the roll at 9.1 mm (18 dots)
        ground/été.pbm#2, turned clockwise
          5 x 77 dots from 2, 0 in the scan to 0, 11 on the roll
          label: 2 ...t?.pbm#2
          cut along the row at 40.1 mm (79 dots) from the left

      """
  })
}

test "a line break in a name is one ? of its label" with scenarios {
  with_tool(() => {
    write_file("a\nb", "P4 32 1 ~~~~")
    expect plot("--labels --dpi 10 'a\nb'").stdout.contains("\n    label: 1 a?b\n")
  })
}

test "each strip has a label, and a narrow one is widened to its key" with scenarios {
  with_tool(() => {
    write_file("site.pbm", stripes(80, 47))
    paper = "--roll 40dots --dpi 50 --gap 4dots --overlap 4dots"
    expect run_command("{paper} --labels site.pbm").stdout == """
      Roll width: 20.3 mm (40 dots) at 50 dpi
      Paper length: 103.6 mm (204 dots)

      Row 1: cut across the roll at 51.8 mm (102 dots)
        site.pbm, strip 1 of 2, turned clockwise
          79 x 40 dots from 1, 7 in the scan to 0, 16 on the roll
          label: 1:1/2

      Row 2: cut across the roll at 103.6 mm (204 dots)
        site.pbm, strip 2 of 2, turned clockwise
          79 x 11 dots from 1, 0 in the scan to 0, 118 on the roll
          label: 1:2/2
          cut along the row at 15.7 mm (31 dots) from the left

      """
  })
}

test "drawings are turned to share a row if their labels make that shorter" with scenarios {
  with_tool(() => {
    write_file("a.pbm", stripes(32, 12))
    write_file("b.pbm", stripes(30, 12))
    paper = "--roll 40dots --dpi 50 --gap 4dots"
    expect run_command("{paper} --labels --cut-lines -o roll.pbm a.pbm b.pbm").stdout == """
      Roll width: 20.3 mm (40 dots) at 50 dpi
      Paper length: 22.4 mm (44 dots)

      Row 1: cut across the roll at 22.4 mm (44 dots)
        a.pbm, turned clockwise
          31 x 12 dots from 1, 0 in the scan to 0, 11 on the roll
          label: 1
          cut along the row at 7.1 mm (14 dots) from the left
        b.pbm, turned clockwise
          29 x 12 dots from 1, 0 in the scan to 16, 11 on the roll
          label: 2
          cut along the row at 15.2 mm (30 dots) from the left
          cut off its end at 21.3 mm (42 dots) from the start of the row

      """
  })
}

// The roll has room for a key such as 5:4/4.
test "each sheet that's cut out has its own label, whole, and gives back its drawing" (
  sketches: Sketches,
  paper: Paper,
  band_height: Extent,
) with scenarios {
  wide = Paper { ..paper, width: max(paper.width, 29) }
  with_tool(() => check_batch(sketches, wide, band_height, has_labels: true))
}

test "strips and a speck carry their labels at a plotter's resolution" with scenarios {
  scan = Picture.noise(400, 380, 1)
  with_tool(() => {
    write_file("a.pbm", scan.file())
    write_file("b.pbm", "P4 8 1 @")
    command = "--roll 370dots --gap 7dots --overlap 9dots --labels a.pbm b.pbm"
    report = run_command("{command} --dpi 400 -o roll.pbm").stdout
    sheets = cutting.cut_up(saved_roll(), report)
    expect sheets.filter_map(sheet => sheet.label) == ["1:1/2", "1:2/2", "2"]

    drawings = sheets.map(sheet => cutting.without_label(sheet, 3, 7))
    expect cutting.reassemble(drawings[..2], 9) == scan and drawings[2].paper.black_count() == 1
    check_cut_lines(command, 400)
  })
}

test "a key may be as wide as the roll, and a wider one is refused" with scenarios {
  with_tool(() => {
    write_file("dot.pbm", "P4 8 1\n@")
    command = "--dpi 254 --overlap 3dots --labels dot.pbm"
    expect run_command("--roll 25dots {command}").stdout == """
      Roll width: 2.5 mm (25 dots) at 254 dpi
      Paper length: 9.6 mm (96 dots)

      Row 1: cut across the roll at 9.6 mm (96 dots)
        dot.pbm, upright
          1 x 1 dots from 1, 0 in the scan to 0, 70 on the roll
          label: 1

      """
    for out in ["", "-o -", "-o roll.pbm"] {
      refused = run_command("--roll 24dots {command} {out}")
      expect refused.exit_code == 2 and refused.stdout == ""
      expect refused.stderr.contains("a label's key, 1, is wider than --roll")
      expect read_file_bytes("roll.pbm") is none
    }
  })
}

test "a key is only refused if it would be printed" with scenarios {
  with_tool(() => {
    write_file("dot.pbm", "P4 8 1\n@")
    write_file("blank.pbm", "P4 1 1 x".repeat(9))
    expect plot("--labels dot.pbm blank.pbm").exit_code == 0
    expect plot("--labels blank.pbm dot.pbm").stderr.contains("key, 10, is wider")
  })
}

test "a key of more dots than any roll has is refused" with scenarios {
  with_tool(() => {
    write_file("a.pbm", Picture.noise(400, 400, 1).file())
    refused = plot("a.pbm --labels --dpi 2147483647 --roll 6dots --overlap 3dots")
    expect refused.exit_code == 2 and refused.stderr.contains("key, 1:1/133, is wider")
  })
}
