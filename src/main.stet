// Runs the command from start to end, and turns each way that it can end into a message and an exit
// code.
import cli
import cores
import io
import sockets
import system
import ./arrangement { arrange }
import ./assembly
import ./bands
import ./command_line { Options }
import ./layout { Layout }
import ./output
import ./redirection { Stream }
import ./refusals { Refusal }
import ./report
import ./roll { Roll }
import ./scans

// More would only wait for the output, and each takes memory and open files.
const max_cores = 8

// The exit code for a mistake in the command line, as `cli.report` returns it.
const refused: u8 = 2

type Failure = all_blank | report_lost

// Only the saving of the roll changes any file.
claim never uses files except [files.read, output.write]

// Once the command line has been read, nothing is plotted or printed until standard error has been
// found not to lead to any scan.
claim before plot_batch(options, _, _) {
  every scan in options.scans { Stream.leads_to(:error, scan.path()) returned false }
}

claim before io.report(_, _) { run called and is_stderr_checked() }
claim before cli.report(_) { is_stderr_checked() }

spec fn is_stderr_checked() -> Bool {
  every cli.read<Options> returned options {
    every scan in options.scans { Stream.leads_to(:error, scan.path()) returned false }
  }
}

// No mistake or help is printed until its stream has been found not to lead to a PBM file that's
// named. So the command line's reader, which doesn't look, mustn't print the help by itself.
claim before cli.report(e) {
  refusals.leads_to_named_pbm(:error) returned false
    and (e.reason is not :help or refusals.leads_to_named_pbm(:output) returned false)
}

claim before cli.read<Options>(_, _, _, _, prints_help) { not prints_help }

// Nothing else prints.
claim never uses Console except [plot_batch, cli.read, cli.report]
claim never uses Log except [plot_batch, cli.report, io.report]

fn run(options: Options) {
  // It's saved where --out says, and only after each scan has been found to be another file.
  claim before output.write(out, _, _, _) { out == options.out?.path() }
  claim before write_roll(out, _, _, _) {
    if out is some(path) {
      every scan in options.scans { io.is_same_file(scan.path(), path) returned false }
    }
  }

  // Nor is it saved over a picture that was found to be of another width.
  claim before write_roll(out, plan, _, _) {
    if out is some(path) {
      refusals.is_other_picture(path, plan.paper.width) returned false
    }
  }

  // Nothing goes to standard output until each scan has been found to be another file, either.
  claim before write_roll(_, _, _, _) {
    every scan in options.scans { Stream.leads_to(:output, scan.path()) returned false }
  }

  claim before io.write_stdout(_) {
    every scan in options.scans { Stream.leads_to(:output, scan.path()) returned false }
  }

  // The layout is made for the paper and the copies that were asked for.
  claim before arrange(_, paper, copies) {
    paper.is_as_asked(options.roll_width, options.dpi, options.gap, options.overlap)
      and paper.has_labels == options.labels
      and paper.has_cut_lines == options.cut_lines
      and copies == options.copies
  }

  // No file is left out of the batch, and no picture that was found in one.
  claim before scans.trim_all(batch) {
    every file in options.scans {
      any scans.find(path, _) returned found {
        path == file.path() and every scan in found {
          any it in batch { identical(it, scan) }
        }
      }
    }
  }

  // What's printed is the layout of the scans as they were trimmed.
  claim before write_roll(_, plan, drawings, _) {
    last scans.trim_all returned trimmed
      and identical(trimmed, drawings)
      and last arrange(drawings) returned laid_out
      and identical(laid_out, plan)
  }

  (paper, report_stream) = refusals.check_run(options)
  plot_batch(options, paper, report_stream)
}

fn plot_batch(options: Options, paper: Roll, report_stream: Stream) {
  cores.at_most(max_cores)
  drawings = scans.trim_all(options.scans.flat_map(file => scans.find(file.path(), file.text())))
  plan = arrange(drawings, paper, options.copies)
  if plan.rows.is_empty() { fail Failure.all_blank }

  if options.out is some(out) { write_roll(out.path(), plan, drawings, options.band_height) }

  text = report.text(plan, drawings)
  match report_stream {
    :output => io.write_stdout(text)
    :error => if Stderr.write(text) is :failed(_) { fail Failure.report_lost }
  }
}

// Ctrl-C cancels the save, so that its huge temporary file is removed before the program ends.
fn write_roll(out: Path?, plan: Layout, drawings: [scans.Drawing], band_height: bands.BandHeight) {
  (_, received) = sockets.until_signal([:int, :term, :hup, :quit, :xcpu], 5s, () => {
    assembly.write(out, plan, drawings, assembly.Sizes(plan, band_height))
  })

  if received is some(signal) { Signals.exit_with_signal(signal) }
}

fn print_failure(message: Str) -> u8 { io.report(1, "rollplot: {system.unquoted_line(message)}") }

fn print_mistake(message: LogLine) -> u8 { print_usage(cli.invalid("rollplot", message)) }

// Prints a mistake or the help, unless that would go into a scan.
fn print_usage(usage: cli.Error) -> u8 {
  refusals.check_usage(usage) catch refusal {
    message = refusal.message() else return refused
    return cli.report(cli.invalid("rollplot", message))
  }

  cli.report(usage)
}

fn main() -> u8 {
  options = cli.read<Options>("rollplot", prints_help: false) catch e { return print_usage(e) }
  run(options) catch e {
    return match e {
      Refusal(refusal) => print_mistake(refusal.message() else return refused)
      roll.Problem(problem) => print_mistake(problem.message)
      arrangement.WideKey { key } =>
        print_mistake("a label's key, {system.unquoted_line(key)}, is wider than --roll")
      Failure(:all_blank) => print_failure("every drawing is blank, so there's nothing to print")
      Failure(:report_lost) => print_failure("the report couldn't be written")
      scans.BadScan(scan) => print_failure("{scan.name} {scan.problem.message}")
      io.Error(reason) => print_failure("{reason.unquoted()}")
    }
  }

  0
}
