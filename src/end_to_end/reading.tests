// Finding the pictures in the scans' files, and refusing a batch that can't be printed.
import server/scenarios { read_file_bytes, run_command, write_file }
import /src/main { failure, plot, plot_on_roll, with_tool }

test "every picture in a file is a drawing, and a blank one is left out" with scenarios {
  with_tool(() => {
    write_file("a.pbm", "P4 1 2 xxP4 8 1 x\n")
    expect plot("a.pbm").stdout == """
      Roll width: 4.0 mm (40 dots) at 254 dpi
      Paper length: 0.5 mm (5 dots)
      Blank, and left out: a.pbm

      Row 1: cut across the roll at 0.5 mm (5 dots)
        a.pbm#2, upright
          4 x 1 dots from 1, 0 in the scan to 0, 2 on the roll
          cut along the row at 0.6 mm (6 dots) from the left

      """
  })
}

test "a header's comment, a line's spare bits and a last line break aren't dots" with scenarios {
  with_tool(() => {
    write_file("plan.pbm", concat(["P4 # scanned\n6 4\n", [0x03, 0x33, 0x1b, 0x03], "\n"]))
    outcome = run_command("--roll 1.25in --dpi 25 plan.pbm")
    expect outcome.exit_code == 0 and outcome.stdout == """
      Roll width: 31.5 mm (31 dots) at 25 dpi
      Paper length: 6.1 mm (6 dots)

      Row 1: cut across the roll at 6.1 mm (6 dots)
        plan.pbm, upright
          3 x 2 dots from 2, 1 in the scan to 0, 2 on the roll
          cut along the row at 5.1 mm (5 dots) from the left

      """
  })
}

test "a file's name can't add a line to the report" with scenarios {
  with_tool(() => {
    write_file("a\nRow 9", "P4 8 1 x")
    outcome = plot("'a\nRow 9'")
    expect outcome.exit_code == 0 and not outcome.stdout.contains("\nRow 9")
  })
}

table Damage | contents: Str                | message: Str {
  empty      | ""                           | "a.pbm isn't a raw PBM (P4) picture"
  short      | "P4 9 2 xxx"                 | "a.pbm is cut short"
  huge       | "P4 2147483647 2147483647 x" | "a.pbm is cut short"
  extra_dots | "P4 8 1 xx"                  | "a.pbm#2 isn't a raw PBM (P4) picture"
  no_width   | "P4 0 1 "                    | "a.pbm needs a width and a height from 1 to 2147483647"
}

test "a damaged scan is refused" with scenarios {
  damage = each(Damage.all)
  with_tool(() => {
    write_file("a.pbm", damage.contents)
    expect plot("a.pbm") == failure(damage.message)
  })
}

test "a missing scan is refused" with scenarios {
  with_tool(() => {
    expect plot("a.pbm") == failure("a.pbm: no such file or folder")
  })
}

test "one bad scan stops the batch before anything is written" with scenarios {
  out = each("roll.pbm", "-")
  with_tool(() => {
    write_file("a.pbm", "P4 8 1 x")
    write_file("b.pbm", "P4 8 2 x")
    write_file("roll.pbm", "old")
    expect plot("a.pbm b.pbm -o {out}") == failure("b.pbm is cut short")
    expect read_file_bytes("roll.pbm") == copy "old".bytes
  })
}

test "a later picture that's cut short is named, and no roll is made" with scenarios {
  with_tool(() => {
    write_file("plan.pbm", "P4 8 2\n>>")
    write_file("set.pbm", "P4 8 1\n8P4 8 3\n88")
    expect plot_on_roll("14dots", "-o roll.pbm plan.pbm set.pbm")
      == failure("set.pbm#2 is cut short")
    expect read_file_bytes("roll.pbm") is none
    expect read_file_bytes("plan.pbm") == copy "P4 8 2\n>>".bytes
  })
}

test "a batch of blank drawings writes nothing" with scenarios {
  with_tool(() => {
    write_file("a.pbm", "P4 1 1 x")
    expect plot("a.pbm -o roll.pbm")
      == failure("every drawing is blank, so there's nothing to print")
    expect read_file_bytes("roll.pbm") is none
  })
}

test "a scan with only its spare bits set is blank, and sends nothing to standard output"
    with scenarios {
  with_tool(() => {
    write_file("cover.pbm", "P4 1 2\nxx")
    expect plot_on_roll("14dots", "-o - cover.pbm")
      == failure("every drawing is blank, so there's nothing to print")
  })
}
