// The command line, the messages and the exit codes.
import cli
import io
import system
import ./pieces
import ./roll { Roll }
import ./scans
import ./units { Dpi, Length }

// Turns and places one-bit drawings across a paper roll.
data Options {
  scans: Scans,  // raw PBM (P4) files
  roll_width: Length,  // the roll's printable width, such as 914mm, 36in or 14400dots
  dpi: Dpi,  // the dots per inch of the scans and the plotter
  gap: Length = Length { amount: 5, unit: :millimeters },  // the space left for each cut
  overlap: Length = Length { amount: 10, unit: :millimeters },  // how far strips overlap
}

type Scans = List<cli.File> where it.size > 0

Options is cli.Cli {
  scans as "SCAN",
  roll_width as "--roll LENGTH",
  gap as "--gap LENGTH",
  overlap as "--overlap LENGTH"
}

fn run(options: Options) {
  paper = Roll(options.roll_width, options.dpi, options.gap, options.overlap)
  drawings = options.scans.flat_map(source => scans.find_drawings(source))
  Console.print("Roll width: {units.describe(paper.width, paper.dpi)} at {paper.dpi} dpi")
  for index, drawing in drawings {
    inked_area = drawing.inked_area else {
      Console.print("{drawing.name}: blank")
      continue
    }

    for piece in pieces.from_drawing(index, inked_area, paper) {
      area = piece.area
      Console.print("{drawing.name}: {area.width} x {area.height} dots at {area.left}, {area.top}")
    }
  }
}

fn report_failure(message: Str) -> u8 { io.report(1, "rollplot: {system.unquoted_line(message)}") }

fn main() -> u8 {
  options = cli.read<Options>("rollplot") catch e { return cli.report(e) }
  run(options) catch e {
    return match e {
      roll.Problem(problem) => cli.report(cli.invalid("rollplot", problem.message))
      scans.BadScan(scan) => report_failure("{scan.name} {scan.problem.message}")
      io.Error(reason) => report_failure("{reason.unquoted()}")
    }
  }

  0
}
