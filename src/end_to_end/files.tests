// Where the roll and the report may go, and which files are kept. test/streams.py has the cases
// that need real pipes and redirections.
import file_details
import server/scenarios { check_all_or_nothing, read_file_bytes, write_file }
import /src/main { failure, plot, plot_on_roll, saved_roll, with_tool }
import /src/pictures { Picture }
import ./batches { Extent, RollWidth }

test "the report goes to standard error when the roll goes to standard output" with scenarios {
  with_tool(() => {
    write_file("a.pbm", concat(["P4 8 1 ", [0x80]]))
    expect plot("a.pbm --roll 10dots --gap 0mm --out -").stderr
      == plot("a.pbm --roll 10dots --gap 0mm").stdout
  })
}

test "the output can't replace a scan" with scenarios {
  with_tool(() => {
    write_file("a.pbm", "P4 8 1 x")
    expect plot("a.pbm --out ./a.pbm").exit_code == 2
    expect read_file_bytes("a.pbm") == copy "P4 8 1 x".bytes

    write_file("b.pbm", "P4 8 1 y")
    expect plot("a.pbm b.pbm --out b.pbm").exit_code == 2
    expect read_file_bytes("b.pbm") == copy "P4 8 1 y".bytes
  })
}

test "the output can't replace a scan of the batch that's as wide as the roll" with scenarios {
  with_tool(() => {
    write_file("plan.pbm", "P4 8 2\n>>")
    refused = plot_on_roll("8dots", "-o ./plan.pbm plan.pbm")
    expect refused.exit_code == 2 and refused.stdout == "" and refused.stderr.contains("scans")
    expect read_file_bytes("plan.pbm") == copy "P4 8 2\n>>".bytes
  })
}

test "a scan that's taken for the output's name is refused, and kept" with scenarios {
  with_tool(() => {
    write_file("plan.pbm", "P4 8 2\n>>")
    write_file("wall.pbm", "P4 8 1\n8")
    refused = plot_on_roll("14dots", "-o plan.pbm wall.pbm")
    expect refused.exit_code == 2 and refused.stdout == "" and refused.stderr.contains("plan.pbm")
    expect refused.stderr.contains("remove it or choose another name")
    expect read_file_bytes("plan.pbm") == copy "P4 8 2\n>>".bytes
  })
}

test "an old roll is replaced, and so is a file that isn't a picture" with scenarios {
  old_file = each("P4 14 2\nU@U@", "not a picture\n")
  with_tool(() => {
    write_file("roll.pbm", old_file)
    write_file("wall.pbm", "P4 8 1\n8")
    expect plot_on_roll("14dots", "-o roll.pbm wall.pbm").stdout == """
      Roll width: 14.2 mm (14 dots) at 25 dpi
      Paper length: 3.0 mm (3 dots)

      Row 1: cut across the roll at 3.0 mm (3 dots)
        wall.pbm, upright
          3 x 1 dots from 2, 0 in the scan to 0, 1 on the roll
          cut along the row at 4.1 mm (4 dots) from the left

      """
    expect read_file_bytes("roll.pbm") == concat(["P4\n14 3\n", [0, 0, 0xe0, 0, 0, 0]])
  })
}

// What may be at --out already. In each, W stands for a width.
table OldFile   | contents: Str              | is_picture: Bool {
  plain         | "P4\nW 1\nxxxxxxxxxxxx"    | true
  commented     | " P4 # 40\r\t0W# 40\n 9 x" | true
  only_header   | "P4 W 2147483647 "         | true
  then_others   | "P4 W 1 xP4 40 1 xxxxx"    | true
  empty         | ""                         | false
  text          | "about P4 W 1 x"           | false
  other_format  | "P1 W 1 0"                 | false
  broken_header | "P4 W x "                  | false
  half_header   | "P4 W"                     | false
}

test "the roll replaces any file but a picture of another width" (
  roll_width: RollWidth,
  other_width: Extent,
) with scenarios {
  with_tool(() => {
    write_file("a.pbm", "P4 8 1 x")
    command = "a.pbm --roll {roll_width}dots"
    saved = plot("{command} -o roll.pbm")
    for kind in OldFile.all {
      for width in [roll_width, roll_width - 1, roll_width + 1, other_width] {
        contents = kind.contents.replace("W", "{width}")
        write_file("old", contents)
        outcome = plot("{command} -o old")
        if kind.is_picture and width != roll_width {
          expect outcome.exit_code == 2 and outcome.stdout == ""
          expect read_file_bytes("old") == copy contents.bytes
        } else {
          expect outcome == saved and read_file_bytes("old") == read_file_bytes("roll.pbm")
        }
      }
    }
  })
}

test "a picture that can't be read is replaced" with scenarios {
  with_tool(() => {
    write_file("a.pbm", "P4 8 1 x")
    write_file("roll.pbm", "P4 8 1 y")
    scenarios.main_host().run_function(() => file_details.chmod("roll.pbm", 0o200))
    expect plot("a.pbm -o roll.pbm").exit_code == 0
    expect saved_roll().width == 40
  })
}

test "a roll that's too large for any file is refused" with scenarios {
  out = each("roll.pbm", "-")
  with_tool(() => {
    write_file("a.pbm", "P4 8 1 x")
    expect plot("a.pbm --roll 2147483647dots --gap 2147483647dots -o {out}")
      == failure("the roll: it's too large")
    expect read_file_bytes("roll.pbm") is none
  })
}

test "whatever fails, the output is the old file or the whole new one" with scenarios {
  with_tool(() => {
    write_file("a.pbm", Picture.noise(50, 20, 1).file())
    write_file("b.pbm", Picture.noise(15, 50, 2).file())
    write_file("roll.pbm", "yesterday's roll")
    check_all_or_nothing("--roll 40dots --dpi 10 --overlap 5dots a.pbm b.pbm -o roll.pbm")
  })
}
