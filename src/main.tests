// These tests run the real main on a simulated machine.
import server/scenarios { CommandResult, run_command, write_file }

fn with_tool(scene: fn()) { scenarios.run(main, autostart: false, scene) }

fn failure(message: Str) -> CommandResult {
  CommandResult { exit_code: 1, stderr: "rollplot: {message}\n" }
}

test "every picture in a file is a drawing" with scenarios {
  with_tool(() => {
    write_file("a.pbm", "P4 8 1 xP4 1 2 xx\n")
    expect run_command("a.pbm").stdout == "a.pbm: 4 x 1 dots at 1, 0\na.pbm#2: blank\n"
  })
}

table Damage | contents: Str                | message: Str {
  empty      | ""                           | "a.pbm isn't a raw PBM (P4) picture"
  short      | "P4 9 2 xxx"                 | "a.pbm is cut short"
  huge       | "P4 2147483647 2147483647 x" | "a.pbm is cut short"
  extra_dots | "P4 8 1 xx"                  | "a.pbm#2 isn't a raw PBM (P4) picture"
  no_width   | "P4 0 1 "                    | "a.pbm needs a width and a height from 1 to 2147483647"
}

test "a damaged scan is refused" with scenarios {
  damage = each(Damage.all)
  with_tool(() => {
    write_file("a.pbm", damage.contents)
    expect run_command("a.pbm") == failure(damage.message)
  })
}

test "a missing scan is refused" with scenarios {
  with_tool(() => {
    expect run_command("a.pbm") == failure("a.pbm: no such file or folder")
  })
}
