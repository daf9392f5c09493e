// The command line, the messages and the exit codes.
import cli
import io
import system
import ./scans

// Turns and places one-bit drawings across a paper roll.
data Options {
  scans: Scans,  // raw PBM (P4) files
}

type Scans = List<cli.File> where it.size > 0

Options is cli.Cli { scans as "SCAN" }

fn run(options: Options) {
  for drawing in options.scans.flat_map(source => scans.find_drawings(source)) {
    Console.print(match drawing.inked_area {
      some(area) => "{drawing.name}: {area.width} x {area.height} dots at {area.left}, {area.top}"
      none => "{drawing.name}: blank"
    })
  }
}

fn report_failure(message: Str) -> u8 { io.report(1, "rollplot: {system.unquoted_line(message)}") }

fn main() -> u8 {
  options = cli.read<Options>("rollplot") catch e { return cli.report(e) }
  run(options) catch e {
    return match e {
      scans.BadScan(scan) => report_failure("{scan.name} {scan.problem.message}")
      io.Error(reason) => report_failure("{reason.unquoted()}")
    }
  }

  0
}
