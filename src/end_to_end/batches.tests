// Generated batches, and the checks that cut up their rolls and compare them with the scans.
import server/scenarios { read_file_bytes, run_command, write_file }
import /src/cutting
import /src/main { saved_roll }
import /src/pictures { Picture }

type Margin = Int where 0 <= it <= 9
pub type Extent = Int where 1 <= it <= 75
pub type RollWidth = Int where 20 <= it <= 90
type Overlap = Int where 3 <= it <= 10
type Resolution = Int where 1 <= it <= 60
pub data Sketch { left: Margin, top: Margin, width: Extent, height: Extent, seed: u8 }
pub data Paper { width: RollWidth, dpi: Resolution, gap: Margin, overlap: Overlap }
pub type Sketches = List<Sketch> where 1 <= it.size <= 5
pub type FineResolution = Int where 1 <= it <= 700
pub type FewCopies = Int where 2 <= it <= 3
pub type FewSketches = List<Sketch> where 1 <= it.size <= 3

// Noise, with white margins around it and at least one black dot.
fn Sketch.scan(self) -> Picture {
  noise = Picture.noise(@width, @height, @seed)
  var scan = Picture.blank(@left + @width + @top, @top + @height + @left)
  for y in 0..@height {
    for x in 0..@width {
      if noise.is_black(x, y) or x + y == 0 { scan.blacken(@left + x, @top + y) }
    }
  }

  scan
}

// Writes the scans, and returns the command that plots them.
pub fn set_up(sketches: [Sketch], paper: Paper) -> Text {
  var command = "--roll {paper.width}dots --dpi {paper.dpi}"
  command.add(" --gap {paper.gap}dots --overlap {paper.overlap}dots")
  for i, sketch in sketches {
    write_file("{i}.pbm", sketch.scan().file(padding: true))
    command.add(" {i}.pbm")
  }

  command
}

pub fn check_batch(
  sketches: [Sketch],
  paper: Paper,
  band_height: Extent,
  has_labels: Bool = false,
  copies: Int = 1,
) {
  var command = set_up(sketches, paper)
  if has_labels { command.add(" --labels") }
  if copies > 1 { command.add(" --copies {copies}") }
  outcome = run_command("{command} -o roll.pbm --band-height {band_height}")
  expect outcome.exit_code == 0
  for other_band in [1, Int.max_value()] {
    expect run_command("{command} -o other.pbm --band-height {other_band}") == outcome
    expect read_file_bytes("other.pbm") == read_file_bytes("roll.pbm")
  }

  // A cross is 5 mm, or the overlap if that's less, and at least 3 dots.
  mark_size = (paper.dpi * 50 / 254).clamp(3, paper.overlap)
  sheets = cutting.cut_up(saved_roll(), outcome.stdout)
  expect Set.of(sheets.filter_map(sheet => sheet.label)).size
    == if has_labels { sheets.size } else { 0 }

  // Each piece is listed once for each copy, in the order of their numbers.
  copy_numbers = List<Int?>.filled_by(copies, i => if copies > 1 { i + 1 } else { none })
  for sheet in sheets {
    alike = sheets.filter(it => it.name == sheet.name and it.strip_number == sheet.strip_number)
    expect alike.map(it => it.copy_number) == copy_numbers
  }

  for i, sketch in sketches {
    drawing = sketch.scan().trimmed()
    for number in copy_numbers {
      var its_sheets =
        sheets.filter(sheet => sheet.name == "{i}.pbm" and sheet.copy_number == number)
      suffix = number.map(it => "-{it.zero_pad("{copies}".size)}") else ""
      if has_labels {
        its_sheets = without_labels(its_sheets, "{i + 1}{suffix}", paper)
      }

      expect (its_sheets.size > 1) == (drawing.width > paper.width and drawing.height > paper.width)
      expect cutting.reassemble(its_sheets, mark_size) == drawing
    }
  }
}

// Checks the labels of one copy's sheets, whose keys start with `number`, and cuts them off.
fn without_labels(sheets: [cutting.Sheet], number: Str, paper: Paper) -> List<cutting.Sheet> {
  square = max(paper.dpi * 5 / 254, 1)
  sheets.map(sheet => {
    place = sheet.strip_number.map(strip => ":{strip}/{sheets.size}") else ""
    expect sheet.label == plain_label("{number}{place}", sheet.name, sheet.drawing_width, square)
    cutting.without_label(sheet, paper.gap / 2, square)
  })
}

// Tries the whole name, and then drops its characters one at a time until the text fits.
fn plain_label(key: Str, name: Str, width: Int, square: Int) -> Text {
  for dropped in 0..name.size {
    text = if dropped == 0 { "{key} {name}" } else { "{key} ...{name[dropped..]}" }
    if (5 * text.size + text.size - 1) * square <= width { return text }
  }

  "{key}"
}

pub fn check_cut_lines(batch: Str, dpi: FineResolution) {
  command = "{batch} --dpi {dpi}"
  outcome = run_command("{command} -o roll.pbm")
  expect outcome.exit_code == 0
  expected = cutting.with_cut_lines(saved_roll(), outcome.stdout, dpi)
  expect run_command("{command} -o roll.pbm --cut-lines") == outcome
  expect saved_roll() == expected
}
