// The command line, the messages and the exit codes.
import cli
import cores
import io
import sockets
import system
import ./arrangement { arrange }
import ./assembly
import ./bands
import ./geometry { Side }
import ./layout { Layout }
import ./output
import ./pieces { Copies }
import ./redirection { Stream }
import ./report
import ./roll { Roll }
import ./scans
import ./units { Dpi, Length }

// More would only wait for the output, and each takes memory and open files.
const max_cores = 8

// The exit code for a mistake in the command line, as `cli.report` returns it.
const refused: u8 = 2

const stdout_in_scan: LogLine = "standard output is one of the scans"

// Turns and places one-bit drawings across a paper roll.
data Options {
  scans: Scans,  // raw PBM (P4) files
  roll_width: Length,  // the roll's printable width, such as 914mm, 36in or 14400dots
  dpi: Dpi,  // the dots per inch of the scans and the plotter
  out: cli.FileOrDash?,  // where to write the roll, as PBM
  gap: Length = Length { amount: 5, unit: :millimeters },  // the space left for each cut
  overlap: Length = Length { amount: 10, unit: :millimeters },  // how far strips overlap
  copies: Copies = 1,  // how many times each drawing is printed
  labels: Bool,  // print each piece's number and name above it
  cut_lines: Bool,  // print each cut as a dashed line
  band_height: bands.BandHeight = 64,  // how many lines are assembled at once
}

type Scans = List<cli.File> where it.size > 0

Options is cli.Cli {
  scans as "SCAN",
  roll_width as "--roll LENGTH",
  out as "-o --out FILE",
  band_height as "--band-height LINES",
  copies as "--copies N",
  gap as "--gap LENGTH",
  overlap as "--overlap LENGTH"
}

type Failure =
  | output_is_a_scan
  | output_may_be_a_scan(Text)
  | stdout_is_a_scan
  | report_in_roll
  | all_blank
  | report_lost

// Only the saving of the roll changes any file.
claim never uses files except [files.read, output.write]

// The run doesn't begin, and no failure is reported, until standard error has been found not to
// lead to any scan.
claim before run(options) {
  every scan in options.scans { Stream.leads_to(:error, scan.path()) returned false }
}

claim before io.report(_, _) { run called }

// No mistake or help is printed until its stream has been found not to lead to a PBM file that's
// named. So the command line's reader, which doesn't look, mustn't print the help by itself.
claim before cli.report(e) {
  leads_to_named_pbm(:error) returned false
    and (e.reason is not :help or leads_to_named_pbm(:output) returned false)
}

claim before cli.read<Options>(_, _, _, _, prints_help) { not prints_help }

// Nothing else prints.
claim never uses Console except [run, cli.read, cli.report]
claim never uses Log except [run, cli.report, io.report]

fn run(options: Options) {
  // It's saved where --out says, and only after each scan has been found to be another file.
  claim before output.write(out, _, _, _) { out == options.out?.path() }
  claim before write_roll(out, _, _, _) {
    if out is some(path) {
      every scan in options.scans { io.is_same_file(scan.path(), path) returned false }
    }
  }

  // Nor is it saved over a picture that was found to be of another width.
  claim before write_roll(out, plan, _, _) {
    if out is some(path) { is_other_picture(path, plan.paper.width) returned false }
  }

  // Nothing goes to standard output until each scan has been found to be another file, either.
  claim before write_roll(_, _, _, _) {
    every scan in options.scans { Stream.leads_to(:output, scan.path()) returned false }
  }

  claim before io.write_stdout(_) {
    every scan in options.scans { Stream.leads_to(:output, scan.path()) returned false }
  }

  // The layout is made for the paper and the copies that were asked for.
  claim before arrange(_, paper, copies) {
    paper.is_as_asked(options.roll_width, options.dpi, options.gap, options.overlap)
      and paper.has_labels == options.labels
      and paper.has_cut_lines == options.cut_lines
      and copies == options.copies
  }

  // No file is left out of the batch, and no picture that was found in one.
  claim before scans.trim_all(batch) {
    every file in options.scans {
      any scans.find(path, _) returned found {
        path == file.path() and every scan in found {
          any it in batch { identical(it, scan) }
        }
      }
    }
  }

  // What's printed is the layout of the scans as they were trimmed.
  claim before write_roll(_, plan, drawings, _) {
    last scans.trim_all returned trimmed
      and identical(trimmed, drawings)
      and last arrange(drawings) returned laid_out
      and identical(laid_out, plan)
  }

  paper = Roll(
    options.roll_width, options.dpi, options.gap, options.overlap, options.labels,
    options.cut_lines,
  )
  if options.out?.path() is some(out) {
    if options.scans.any(scan => io.is_same_file(scan.path(), out)) {
      fail Failure.output_is_a_scan
    }

    if is_other_picture(out, paper.width) { fail Failure.output_may_be_a_scan(out.display()) }
  }

  if options.scans.any(scan => Stream.output.leads_to(scan.path())) {
    fail Failure.stdout_is_a_scan
  }

  report_stream = choose_report_stream(options.out)

  cores.at_most(max_cores)
  drawings = scans.trim_all(options.scans.flat_map(file => scans.find(file.path(), file.text())))
  plan = arrange(drawings, paper, options.copies)
  if plan.rows.is_empty() { fail Failure.all_blank }

  if options.out is some(out) { write_roll(out.path(), plan, drawings, options.band_height) }

  text = report.text(plan, drawings)
  match report_stream {
    :output => io.write_stdout(text)
    :error => if Stderr.write(text) is :failed(_) { fail Failure.report_lost }
  }
}

// A scan can't be told from an old roll for sure, so this goes by the width. A file that can't be
// read is left for the save to replace, or to fail on.
fn is_other_picture(out: Path, roll_width: Side) -> Bool {
  header = scans.first_header(out) catch _ { return false }
  header is some(it) and it.width != roll_width
}

// Keeps the report out of the roll. This has to be asked before a save replaces the roll's file.
fn choose_report_stream(out: cli.FileOrDash?) -> Stream {
  name = out else return :output
  roll_path = name.path() else Stream.output.path()

  // These names are printed to, even on a system where they lead nowhere.
  is_printed = name.text() is "-" | "/dev/stdout" | "/dev/fd/1"
  if not is_printed and not Stream.output.leads_to(roll_path) { return :output }
  if Stream.error.leads_to(roll_path) { fail Failure.report_in_roll }
  :error
}

// Ctrl-C cancels the save, so that its huge temporary file is removed before the program ends.
fn write_roll(out: Path?, plan: Layout, drawings: [scans.Drawing], band_height: bands.BandHeight) {
  (_, received) = sockets.until_signal([:int, :term, :hup, :quit, :xcpu], 5s, () => {
    assembly.write(out, plan, drawings, assembly.Sizes(plan, band_height))
  })

  if received is some(signal) { Signals.exit_with_signal(signal) }
}

fn report_failure(message: Str) -> u8 { io.report(1, "rollplot: {system.unquoted_line(message)}") }

fn report_mistake(message: LogLine) -> u8 { report_usage(cli.invalid("rollplot", message)) }

// Prints a mistake or the help. Here the command line can't be trusted to say which words are
// scans, so any PBM file that it names counts, which also covers an --out that's refused.
fn report_usage(e: cli.Error) -> u8 {
  if leads_to_named_pbm(:error) { return refused }
  if e.reason is :help and leads_to_named_pbm(:output) {
    return cli.report(cli.invalid("rollplot", stdout_in_scan))
  }

  cli.report(e)
}

fn leads_to_named_pbm(stream: Stream) -> Bool {
  words = Env.args()
  outs = words.filter_map(word => word.after_prefix("--out=") else word.after_prefix("-o"))
  (words + outs).any(name => stream.leads_to("{name}") and scans.may_be_pbm("{name}"))
}

fn main() -> u8 {
  options = cli.read<Options>("rollplot", prints_help: false) catch e { return report_usage(e) }
  if options.scans.any(scan => Stream.error.leads_to(scan.path())) { return refused }

  run(options) catch e {
    return match e {
      roll.Problem(problem) => report_mistake(problem.message)
      Failure(:output_is_a_scan) => report_mistake("--out is one of the scans")
      Failure(:output_may_be_a_scan(path)) => {
        name = system.unquoted_line(path)
        report_mistake("{name} is a picture of another width, so remove it or choose another name")
      }
      Failure(:stdout_is_a_scan) => report_mistake(stdout_in_scan)
      Failure(:report_in_roll) => report_mistake("the report has nowhere to go but into the roll")
      arrangement.WideKey { key } =>
        report_mistake("a label's key, {system.unquoted_line(key)}, is wider than --roll")
      Failure(:all_blank) => report_failure("every drawing is blank, so there's nothing to print")
      Failure(:report_lost) => report_failure("the report couldn't be written")
      scans.BadScan(scan) => report_failure("{scan.name} {scan.problem.message}")
      io.Error(reason) => report_failure("{reason.unquoted()}")
    }
  }

  0
}
