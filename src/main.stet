// The command line, the messages and the exit codes.
import cli
import io
import system
import ./layout { Layout }
import ./packing
import ./pieces
import ./report
import ./roll { Roll }
import ./scans
import ./units { Dpi, Length }

// Turns and places one-bit drawings across a paper roll.
data Options {
  scans: Scans,  // raw PBM (P4) files
  roll_width: Length,  // the roll's printable width, such as 914mm, 36in or 14400dots
  dpi: Dpi,  // the dots per inch of the scans and the plotter
  gap: Length = Length { amount: 5, unit: :millimeters },  // the space left for each cut
  overlap: Length = Length { amount: 10, unit: :millimeters },  // how far strips overlap
}

type Scans = List<cli.File> where it.size > 0

Options is cli.Cli {
  scans as "SCAN",
  roll_width as "--roll LENGTH",
  gap as "--gap LENGTH",
  overlap as "--overlap LENGTH"
}

fn run(options: Options) {
  paper = Roll(options.roll_width, options.dpi, options.gap, options.overlap)
  drawings = options.scans.flat_map(source => scans.find_drawings(source.path(), source.text()))
  io.write_stdout(report.text(arrange(drawings, paper), drawings))
}

fn arrange(drawings: [scans.Drawing], paper: Roll) -> Layout {
  var batch = List<pieces.Piece>()
  for index, drawing in drawings {
    if drawing.inked_area is some(area) { batch.append(pieces.from_drawing(index, area, paper)) }
  }

  Layout(packing.pack(batch, paper), paper)
}

fn report_failure(message: Str) -> u8 { io.report(1, "rollplot: {system.unquoted_line(message)}") }

fn main() -> u8 {
  options = cli.read<Options>("rollplot") catch e { return cli.report(e) }
  run(options) catch e {
    return match e {
      roll.Problem(problem) => cli.report(cli.invalid("rollplot", problem.message))
      scans.BadScan(scan) => report_failure("{scan.name} {scan.problem.message}")
      io.Error(reason) => report_failure("{reason.unquoted()}")
    }
  }

  0
}
