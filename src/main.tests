// Runs the real main on a simulated machine. The command line is tested here, and each other topic
// has a file in end_to_end/, which uses these helpers.
import server/scenarios { CommandResult, read_file_bytes, run_command, write_file }
import ./cutting
import ./pictures { Picture }

pub fn with_tool(scene: fn()) { scenarios.run(main, autostart: false, scene) }

// At this resolution a dot is a tenth of a millimeter.
pub fn plot(arguments: Str) -> CommandResult {
  run_command("--roll 40dots --dpi 254 --gap 4dots --overlap 5dots {arguments}")
}

// At this resolution a dot is about a millimeter.
pub fn plot_on_roll(width: Str, arguments: Str) -> CommandResult {
  run_command("--roll {width} --dpi 25 --gap 2dots --overlap 3dots {arguments}")
}

pub fn saved_roll() -> Picture {
  cutting.read_roll(read_file_bytes("roll.pbm") else panic("there's no output"))
}

pub fn failure(message: Str) -> CommandResult {
  CommandResult { exit_code: 1, stderr: "rollplot: {message}\n" }
}

// Lines of alternating dots, which start with a white one.
pub fn stripes(width: Size, height: Size) -> Text {
  "P4 {width} {height}\n" + "U".repeat(width.ceil_div(8) * height)
}

table Mistake   | arguments: Str            | message: Str {
  no_unit       | "--roll 914"              | "a length such as 914mm"
  no_width      | "--roll 0.01mm"           | "--roll has to come to between 1 and"
  large_width   | "--roll 99999999in"       | "--roll has to come to between 1 and"
  no_resolution | "--dpi 0"                 | "--dpi"
  no_band       | "--band-height 0"         | "has to be at least 1"
  large_gap     | "--gap 99999999in"        | "--gap can't come to more than"
  small_overlap | "--overlap 2dots"         | "--overlap has to come to at least 3 dots"
  huge_overlap  | "--overlap 99999999in"    | "--overlap can't be more than half"
  large_overlap | "--overlap 21dots"        | "--overlap can't be more than half"
  small_gap     | "--cut-lines --gap 3dots" | "--gap has to be at least 2 dots more"
}

test "impossible options are refused" with scenarios {
  mistake = each(Mistake.all)
  with_tool(() => {
    outcome = plot("{mistake.arguments} a.pbm")
    expect outcome.exit_code == 2 and outcome.stdout == ""
    expect outcome.stderr.contains(mistake.message)
  })
}

test "an overlap of more than half of an odd width is refused" with scenarios {
  with_tool(() => {
    write_file("plan.pbm", "P4 8 2\n>>")
    refused = run_command("--roll 15dots --dpi 25 --overlap 8dots plan.pbm")
    expect refused.exit_code == 2 and refused.stdout == "" and refused.stderr.contains("overlap")
  })
}

test "only a whole number of copies from 1 to 99 is printed" with scenarios {
  (copies, out) = (each("0", "100", "-1", "2.5", "two", "''"), each("", "-o -", "-o roll.pbm"))
  with_tool(() => {
    write_file("plan.pbm", "P4 8 2\n>>")
    command = "--roll 20dots --dpi 25 --overlap 3dots plan.pbm"
    refused = run_command("{command} --copies {copies} {out}")
    expect refused.exit_code == 2 and refused.stdout == "" and refused.stderr.contains("copies")
    expect read_file_bytes("roll.pbm") is none
    expect run_command("{command} --copies 99").stdout.count("plan.pbm, copy ") == 99
  })
}
