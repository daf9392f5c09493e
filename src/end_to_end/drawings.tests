// Trimming, turning and splitting drawings, and getting them back from the roll.
import server/scenarios { read_file_bytes, run_command, write_file }
import /src/cutting
import /src/main { plot, plot_on_roll, saved_roll, stripes, with_tool }
import /src/pictures { Picture }
import ./batches { Extent, Paper, Sketch, Sketches, check_batch }

test "a drawing is trimmed, turned clockwise and printed" with scenarios {
  with_tool(() => {
    // An L, three dots high and two wide.
    write_file("a.pbm", concat(["P4 8 5 ", [0, 0x10, 0x10, 0x18, 0]]))
    expect plot("a.pbm --roll 16dots --out roll.pbm").exit_code == 0
    expect read_file_bytes("roll.pbm")
      == concat(["P4\n16 6\n", [0, 0, 0, 0, 0xe0, 0, 0x80, 0, 0, 0, 0, 0]])
  })
}

test "a turned drawing goes to standard output a line at a time" with scenarios {
  with_tool(() => {
    dots: List<u8> = [
      0x60, 0x20, 0, 0x60, 0, 0x60, 0x20, 0x40, 0x60, 0x60, 0x20, 0x20, 0, 0x20, 0x60, 0x40,
    ]
    write_file("pile.pbm", concat(["P4 8 16\n", dots]))
    paper = "--roll 16dots --dpi 25 --gap 0mm --overlap 3dots"
    outcome = run_command("{paper} --band-height 1 -o - pile.pbm")
    expect outcome.exit_code == 0 and outcome.stderr.contains("clockwise")

    // The roll's four bytes of dots were chosen to read as text.
    expect outcome.stdout == "P4\n16 2\néok"
  })
}

test "the report gives each strip's part of the scan, and its place below its marks"
    with scenarios {
  with_tool(() => {
    write_file("site.pbm", stripes(22, 21))
    outcome = plot_on_roll("10dots", "site.pbm")
    expect outcome.exit_code == 0 and outcome.stdout == """
      Roll width: 10.2 mm (10 dots) at 25 dpi
      Paper length: 94.5 mm (93 dots)

      Row 1: cut across the roll at 31.5 mm (31 dots)
        site.pbm, strip 1 of 3, upright
          10 x 21 dots from 1, 0 in the scan to 0, 5 on the roll

      Row 2: cut across the roll at 63.0 mm (62 dots)
        site.pbm, strip 2 of 3, upright
          10 x 21 dots from 8, 0 in the scan to 0, 36 on the roll

      Row 3: cut across the roll at 94.5 mm (93 dots)
        site.pbm, strip 3 of 3, upright
          7 x 21 dots from 15, 0 in the scan to 0, 67 on the roll
          cut along the row at 8.1 mm (8 dots) from the left

      """
  })
}

test "a drawing is split by its trimmed size, and a speck in its margin counts" with scenarios {
  var scan = Picture.blank(60, 60)
  scan.blacken(10, 10)
  scan.blacken(49, 59)
  with_tool(() => {
    write_file("a.pbm", scan.file(padding: true))
    expect plot("a.pbm").stdout.contains("a.pbm, upright\n    40 x 50 dots from 10, 10")

    scan.blacken(50, 30)
    write_file("a.pbm", scan.file(padding: true))
    expect plot("a.pbm").stdout.contains("a.pbm, strip 2 of 2")
  })
}

test "cutting up the roll as the report says gives back every drawing, for any band height" (
  sketches: Sketches,
  paper: Paper,
  band_height: Extent,
) with scenarios {
  with_tool(() => check_batch(sketches, paper, band_height))
}

test "a batch with upright, turned and split drawings, with and without gaps and labels"
    with scenarios {
  sizes = [(75, 46), (46, 75), (60, 9), (9, 60), (5, 5), (1, 1), (31, 32), (13, 17)]
  sketches = sizes.map(((width, height)) => Sketch { left: 3, top: 2, width, height, seed: 7 })
  (gap, has_labels) = (each(0, 3), each(false, true))
  paper = Paper { width: 31, dpi: 10, gap, overlap: 6 }
  with_tool(() => check_batch(sketches, paper, band_height: 7, has_labels: has_labels))
}

test "a strip with no ink is printed too, so that its neighbors can be joined" with scenarios {
  var scan = Picture.blank(100, 90)
  scan.blacken(0, 0)
  scan.blacken(99, 89)
  with_tool(() => {
    write_file("a.pbm", scan.file())
    report = plot("a.pbm -o roll.pbm").stdout
    sheets = cutting.cut_up(saved_roll(), report)
    expect sheets.size == 3 and cutting.reassemble(sheets, 5) == scan
  })
}

// The gap and the overlap are the defaults, and the roll is as narrow as that allows, so a middle
// strip's two overlaps meet.
test "strips are joined by their 5 mm crosses at a plotter's resolution" with scenarios {
  set_time_limit(120s)
  (dpi, roll_width, mark_size, is_turned) = each((600, 472, 118, false), (300, 236, 59, true))
  (short, long) = (roll_width * 3 / 2 + 1, roll_width * 3 / 2 + 9)
  scan = if is_turned { Picture.noise(short, long, 1) } else { Picture.noise(long, short, 1) }
  with_tool(() => {
    write_file("a.pbm", scan.file())
    outcome = run_command("--roll 20mm --dpi {dpi} a.pbm -o roll.pbm")
    sheets = cutting.cut_up(saved_roll(), outcome.stdout)
    expect sheets.size == 3 and sheets[0].is_turned == is_turned
    expect cutting.reassemble(sheets, mark_size) == scan
  })
}

// Short bands are joined, so the rolls above are each a single band.
test "a roll that's so wide that a band can be one line is the same for any height" with scenarios {
  with_tool(() => {
    write_file("a.pbm", Picture.noise(5, 70, 1).file())
    write_file("b.pbm", Picture.noise(70, 3, 2).file())
    command = "--roll 4200000dots --dpi 10 --gap 1dots --overlap 3dots a.pbm b.pbm"
    outcome = run_command("{command} -o roll.pbm --band-height 1")
    expect outcome.exit_code == 0
    expect outcome.stdout.contains("turned") and outcome.stdout.contains("upright")
    for band in [4, 64] {
      expect run_command("{command} -o other.pbm --band-height {band}") == outcome
      expect read_file_bytes("other.pbm") == read_file_bytes("roll.pbm")
    }
  })
}
