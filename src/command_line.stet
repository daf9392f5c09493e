// The options, whose comments are the help.
import cli
import ./bands
import ./pieces { Copies }
import ./units { Dpi, Length }

// Turns and places one-bit drawings across a paper roll.
pub data Options {
  scans: Scans,  // raw PBM (P4) files
  roll_width: Length,  // the roll's printable width, such as 914mm, 36in or 14400dots
  dpi: Dpi,  // the dots per inch of the scans and the plotter
  out: cli.FileOrDash?,  // where to write the roll, as PBM
  gap: Length = Length { amount: 5, unit: :millimeters },  // the space left for each cut
  overlap: Length = Length { amount: 10, unit: :millimeters },  // how far strips overlap
  copies: Copies = 1,  // how many times each drawing is printed
  labels: Bool,  // print each piece's number and name above it
  cut_lines: Bool,  // print each cut as a dashed line
  band_height: bands.BandHeight = 64,  // how many lines are assembled at once
}

pub type Scans = List<cli.File> where it.size > 0

pub Options is cli.Cli {
  scans as "SCAN",
  roll_width as "--roll LENGTH",
  out as "-o --out FILE",
  band_height as "--band-height LINES",
  copies as "--copies N",
  gap as "--gap LENGTH",
  overlap as "--overlap LENGTH"
}

// Every file that the command line may name, for when it can't be parsed. That's each word, and
// each name that's joined to `-o` or `--out=`. The parser stops at a mistake, so it can't be asked.
pub fn possible_files() -> List<Path> {
  words = Env.args()
  joined = words.filter_map(word => word.after_prefix("--out=") else word.after_prefix("-o"))
  (words + joined).map(name => "{name}")
}
