// Decides whether a run may begin, and whether a mistake or the help may be printed. It keeps
// anything from being written into a scan, and the report out of the roll.
import cli
import io
import system
import ./command_line { Options }
import ./geometry { Side }
import ./redirection { Stream }
import ./roll { Roll }
import ./scans

pub type Refusal =
  | stderr_is_a_scan
  | out_is_a_scan
  | out_is_other_picture(Text)
  | stdout_is_a_scan
  | report_in_roll

// Returns none if there's nowhere safe to print a message.
pub fn Refusal.message(self) -> LogLine? {
  match self {
    :stderr_is_a_scan => none
    :out_is_a_scan => "--out is one of the scans"
    :out_is_other_picture(path) => {
      name = system.unquoted_line(path)
      "{name} is a picture of another width, so remove it or choose another name"
    }
    :stdout_is_a_scan => "standard output is one of the scans"
    :report_in_roll => "the report has nowhere to go but into the roll"
  }
}

// Makes every check that comes before the scans are read, and fails at the first that isn't met.
// Returns the paper that was asked for, and the stream that the report can go to.
pub fn check_run(options: Options) -> (Roll, Stream) {
  // Standard error comes first, since any other refusal or failure is printed there.
  claim fails Refusal.stderr_is_a_scan
    or every scan in options.scans { Stream.leads_to(:error, scan.path()) returned false }

  if leads_to_a_scan(:error, options.scans) { fail Refusal.stderr_is_a_scan }

  // This fails with a `roll.Problem` if the lengths are impossible.
  paper = Roll(
    options.roll_width, options.dpi, options.gap, options.overlap, options.labels,
    options.cut_lines,
  )

  if options.out?.path() is some(out) {
    if options.scans.any(scan => io.is_same_file(scan.path(), out)) { fail Refusal.out_is_a_scan }
    if is_other_picture(out, paper.width) { fail Refusal.out_is_other_picture(out.display()) }
  }

  if leads_to_a_scan(:output, options.scans) { fail Refusal.stdout_is_a_scan }

  report_stream = choose_report_stream(options.out) else fail Refusal.report_in_roll
  (paper, report_stream)
}

// Makes the checks that come before a mistake or the help is printed. The command line can't then
// be trusted to say which words are scans, so any PBM file that it names counts as one. That also
// keeps a picture that's refused as --out safe from its own refusal.
pub fn check_usage(usage: cli.Error) {
  if leads_to_named_pbm(:error) { fail Refusal.stderr_is_a_scan }
  if usage.reason is :help and leads_to_named_pbm(:output) { fail Refusal.stdout_is_a_scan }
}

fn leads_to_a_scan(stream: Stream, batch: [cli.File]) -> Bool {
  batch.any(scan => stream.leads_to(scan.path()))
}

fn leads_to_named_pbm(stream: Stream) -> Bool {
  command_line.possible_files().any(path => stream.leads_to(path) and scans.may_be_pbm(path))
}

// A scan can't be told from an old roll for sure, so this goes by the width. A file that can't be
// read is left for the save to replace, or to fail on.
fn is_other_picture(out: Path, roll_width: Side) -> Bool {
  header = scans.first_header(out) catch _ { return false }
  header is some(it) and it.width != roll_width
}

// Returns a stream that doesn't lead into the roll, or none if both do. This has to be asked before
// a save replaces the roll's file.
fn choose_report_stream(out: cli.FileOrDash?) -> Stream? {
  name = out else return :output
  roll_path = name.path() else Stream.output.path()

  // These names are printed to, even on a system where they lead nowhere.
  is_printed = name.text() is "-" | "/dev/stdout" | "/dev/fd/1"
  if not is_printed and not Stream.output.leads_to(roll_path) { return :output }
  if Stream.error.leads_to(roll_path) { return none }
  :error
}
