// Does what the office does: follows a report to cut up a roll, and joins the strips by their
// marks. It uses only the report's text and the roll's dots.
import ./font
import ./geometry { Area }
import ./pictures { Picture }

// A piece of paper that's been cut out, and what the report says is on it.
pub data Sheet {
  name: Text,
  copy_number: Int?,
  strip_number: Int?,
  is_turned: Bool,
  label: Text?,
  // Where the piece starts on the sheet, and how wide its drawing is.
  left: Int,
  drawing_width: Int,
  paper: Picture,
}

fn numbers(line: Str) -> List<Int> {
  line.replace(",", " ").words().filter_map(word => word.to_int())
}

// Reads the 2 of "a.pbm, strip 2 of 4, upright", if the word is "strip".
fn number_after(word: Str, line: Str) -> Int? { numbers(try line.cut_text(", {word} ").1).first() }

// Reads the 8 of "0.8 mm (8 dots)".
fn dots_in(line: Str) -> Int { numbers(line.cut('(').1 else panic("no dots in {line}"))[0] }

pub fn read_roll(file: [u8]) -> Picture {
  [magic, sizes, dots] = file.split_n('\n', 3) else panic("the roll has no header")
  [width, height] = numbers(sizes.utf8_lossy()) else panic("the roll has no size")
  line_size = width.ceil_div(8)
  var picture = Picture.blank(width, height)
  for y in 0..height {
    for x in 0..width {
      if (dots[y * line_size + x / 8] >> (7 - x % 8)) & 1 == 1 { picture.blacken(x, y) }
    }
  }

  expect magic == "P4".bytes and picture.file() == file
  picture
}

pub fn cut_up(roll: Picture, report: Str) -> List<Sheet> {
  paragraphs = report.split_text("\n\n")
  expect dots_in(paragraphs[0].lines()[0]) == roll.width
  expect dots_in(paragraphs[0].lines()[1]) == roll.height

  var sheets = List<Sheet>(), top = 0
  for paragraph in paragraphs[1..] {
    end = dots_in(paragraph.lines()[0])
    var left = 0
    for entry in paragraph.replace("\n    ", ";").lines()[1..] {
      lines = entry.split(';').list()
      right = lines.first_where(line => line.starts_with("cut along")).map(line => dots_in(line))
        else roll.width
      height = lines.first_where(line => line.starts_with("cut off")).map(line => dots_in(line))
        else end - top
      [across, down, _, _, x, _] = numbers(lines[1]) else panic("no place in {lines[1]}")
      is_turned = lines[0].ends_with("turned clockwise")
      sheets.push(Sheet {
        name: lines[0].trim().cut(',').0,
        copy_number: number_after("copy", lines[0]),
        strip_number: number_after("strip", lines[0]),
        is_turned,
        label: lines.get(2)?.strip_prefix("label: ").map(label => "{label}"),
        left: x - left,
        drawing_width: if is_turned { down } else { across },
        paper: roll.crop(Area { left, top, width: right - left, height }),
      })

      left = right
    }

    top = end
  }

  // The scraps that are left over are blank.
  expect top == roll.height
  expect sheets.sum(sheet => sheet.paper.black_count()) == roll.black_count()
  sheets
}

// Checks that the sheet has the report's label at `top`, and nothing else in the 9 squares from
// there or above them. Returns the rest of the sheet.
pub fn without_label(sheet: Sheet, top: Size, square: Size) -> Sheet {
  (width, length) = (sheet.paper.width, top + 9 * square)
  var expected = Picture.blank(width, length)
  for i, letter in (sheet.label else panic("{sheet.name} has no label")).bytes {
    for y in 0..7 * square {
      for x in 0..5 * square {
        if font.is_black(letter, x / square, y / square) {
          expected.blacken(sheet.left + i * 6 * square + x, top + y)
        }
      }
    }
  }

  expect sheet.paper.crop(Area { left: 0, top: 0, width, height: length }) == expected
  rest = Area { left: 0, top: length, width, height: sheet.paper.height - length }
  Sheet { ..sheet, paper: sheet.paper.crop(rest) }
}

// Rules a dashed line along each of the report's cuts. No line may go over a dot of the roll.
pub fn with_cut_lines(roll: Picture, report: Str, dpi: Int) -> Picture {
  (thickness, dash) = (max(dpi * 2 / 254, 1), max(dpi * 20 / 254, 1))

  // Each cut has whether it runs across the roll, where it is, and where it starts and ends.
  var cuts = List<(Bool, Int, Int, Int)>(), top = 0, bottom = 0, left = 0, right = 0
  for line in report.lines() {
    if line.starts_with("Row ") {
      (top, bottom, right) = (bottom, dots_in(line), 0)
      cuts.push((true, bottom, 0, roll.width))
    } else if line.ends_with(" on the roll") {
      (left, right) = (right, roll.width)
    } else if line.starts_with("    cut along") {
      right = dots_in(line)
      cuts.push((false, right, top, bottom))
    } else if line.starts_with("    cut off") {
      cuts.push((true, top + dots_in(line), left, right))
    }
  }

  var ruled = copy roll
  for (is_across, at, start, end) in cuts {
    for along in start..end {
      for across in at + thickness / 2 - thickness..at + thickness / 2 {
        (x, y) = if is_across { (along, across) } else { (across, along) }
        if x < roll.width and y < roll.height and (along - start) % (2 * dash) < dash {
          expect not roll.is_black(x, y)
          ruled.blacken(x, y)
        }
      }
    }
  }

  ruled
}

// Returns the drawing that these sheets make up, trimmed and upright. Any marks have to be crosses
// of this size.
pub fn reassemble(sheets: [Sheet], mark_size: Size) -> Picture {
  expect sheets.all(sheet => sheet.is_turned == sheets[0].is_turned)
  drawing = (if sheets.size == 1 { sheets[0].paper } else { join(sheets, mark_size) }).trimmed()
  if not sheets[0].is_turned { return drawing }
  drawing.turned_clockwise().turned_clockwise().turned_clockwise()
}

// Lays each strip's first cross on the last cross of the strip before, and cuts off the marks.
fn join(sheets: [Sheet], mark_size: Size) -> Picture {
  strips = sheets.sorted_by(sheet => sheet.strip_number else 0).map(sheet => sheet.paper.trimmed())
  var joined = Picture.blank(strips.sum(strip => strip.width), strips[0].height - 2 * mark_size)
  var last_cross = 0
  for i, strip in strips {
    crosses = find_crosses(strip, mark_size)
    expect crosses.size == if i == 0 or i == strips.size - 1 { 1 } else { 2 }
    expect strip.height == strips[0].height

    left = if i == 0 { 0 } else { last_cross - crosses[0] }
    last_cross = left + crosses[crosses.size - 1]
    for y in 0..joined.height {
      for x in 0..strip.width {
        if strip.is_black(x, y + mark_size) { joined.blacken(left + x, y) }
      }
    }
  }

  joined
}

// Returns the left edge of each cross. Both ends of the strip have to have the same whole crosses
// and nothing else, with a clear line between them and the drawing.
fn find_crosses(strip: Picture, size: Size) -> List<Int> {
  tips = List.filled_by(strip.width, x => x).filter(x => strip.is_black(x, 0))
  starts = tips.filter(x => not tips.has(x - 1))
  stroke = tips.size / starts.size
  arm = (size - stroke) / 2
  expect arm > 0 and 2 * arm + stroke == size

  var marks = Picture.blank(strip.width, size + 1)
  for start in starts {
    for along in 0..size {
      for across in arm..arm + stroke {
        marks.blacken(start - arm + along, across)
        marks.blacken(start - arm + across, along)
      }
    }
  }

  end = Area { left: 0, top: 0, width: strip.width, height: size + 1 }
  expect strip.crop(end) == marks
  expect every y in 0..=size, x in 0..strip.width {
    strip.is_black(x, strip.height - 1 - y) == marks.is_black(x, y)
  }

  starts.map(start => start - arm)
}
