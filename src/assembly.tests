import system { FakeDisk }
import ./cut_lines
import ./font
import ./geometry { Area }
import ./marks
import ./pictures { Picture }
import ./pieces { Piece }
import ./roll { Roll }

with Fs, Disk, FileInfo, FileControl = FakeDisk.new()

fn saved(file: [u8]) -> List<Drawing> {
  io.save("a.pbm", file)
  scans.trim_all(scans.find("a.pbm", "a.pbm"))
}

fn written(plan: Layout, drawings: [Drawing], band_height: BandHeight, budget: Size) -> List<u8> {
  sizes = Sizes {
    band_height,
    max_bands: 4,
    slab_budget: budget,
    tile_budget: budget,
    core_count: 3,
  }

  write("roll.pbm", plan, drawings, sizes)
  io.read("roll.pbm")
}

// The plain version, which copies a dot at a time.
fn plain_roll(plan: Layout, scan: Picture) -> List<u8> {
  line_size = plan.paper.width.ceil_div(8)
  var dots = List.filled(plan.length() * line_size, u8(0))
  for placement in plan.rows.flat_map(row => row.placements) {
    piece = placement.piece
    part = scan.crop(piece.area)
    printed = if piece.is_turned { part.turned_clockwise() } else { part }
    for y in 0..printed.height {
      edit line =
        dots.chunk(placement.top + piece.label_length + piece.mark_margin() + y, line_size)
      for x in placement.left..placement.left + printed.width {
        if printed.is_black(x - placement.left, y) { line[x / 8] |= u8(0x80) >> (x % 8) }
      }
    }

    for y in 0..plan.length() {
      edit line = dots.chunk(y, line_size)
      marks.paint(placement, plan.paper, y, edit line)
      if y >= placement.top {
        font.paint(
          placement.label,
          plan.paper.square_size(),
          y - placement.top,
          edit line,
          placement.left,
        )
      }
    }
  }

  if plan.paper.has_cut_lines {
    for row in plan.rows {
      for y in 0..plan.length() {
        cut_lines.paint(row, plan.paper, y, edit dots.chunk(y, line_size))
      }
    }
  }

  concat(["P4\n{plan.paper.width} {plan.length()}\n", dots])
}

// The roll is just wide enough for these rows.
fn laid_out(rows: [List<Piece>], gap: Size) -> Layout {
  widest = rows.map(row => row.sum(piece => piece.width() + gap) - gap).max() else 0
  Layout(rows, Roll { width: max(widest, 6), dpi: 10, gap, overlap: 3 }, names: [])
}

fn check_roll(scan: Picture, plan: Layout, band_height: BandHeight, budget: Size) {
  drawings = saved(scan.file(padding: true))
  expect written(plan, drawings, band_height, budget) == plain_roll(plan, scan)
}

fn check_piece(scan: Picture, area: Area, is_turned: Bool, budget: Size) {
  check_roll(scan, laid_out([[Piece { drawing: 0, area, is_turned }]], 0), 64, budget)
}

type Margin = Int where 0 <= it <= 17
type Extent = Int where 1 <= it <= 140
data Part { left: Margin, top: Margin, width: Extent, height: Extent, is_turned: Bool }
type Parts = List<Part> where 1 <= it.size <= 3
type Rows = List<Parts> where 1 <= it.size <= 3

fn Part.piece(self) -> Piece {
  area = Area { left: @left, top: @top, width: @width, height: @height }
  Piece { drawing: 0, area, is_turned: @is_turned }
}

test "rows of pieces are printed dot for dot, whatever the band height and the budget" (
  rows: Rows,
  spare: Margin,
  gap: Margin,
  band_height: Extent,
  budget: u16,
) {
  parts = rows.flat_map(row => row)
  width = parts.map(part => part.left + part.width).max() else 0
  height = parts.map(part => part.top + part.height).max() else 0
  plan = laid_out(rows.map(row => row.map(part => part.piece())), gap)
  check_roll(Picture.noise(width + spare, height + spare, 1), plan, band_height, budget)
}

test "pieces that end at the edges of slices and tiles" {
  (width, height) = each((61, 255), (64, 256), (62, 257), (131, 513), (509, 64), (510, 512))
  area = Area { left: 3, top: 1, width, height }
  check_piece(Picture.noise(width + 3, height + 1, 2), area, true, each(0, 1 << 20))
}

test "turned pieces side by side, in several slabs, that don't start on a byte" {
  parts = [(5, 0, 1100, 3), (0, 9, 1030, 510), (8, 1, 600, 7)].map(((left, top, width, height)) => {
    Piece { drawing: 0, area: Area { left, top, width, height }, is_turned: true }
  })

  (band_height, budget) = each((100, 0), (700, 8 * 32768))
  check_roll(Picture.noise(1105, 519, 6), laid_out([parts, [parts[0]]], 0), band_height, budget)
}

test "a turned drawing that's mostly blank keeps every speck" (
  left: Margin,
  gap: Margin,
  band_height: Extent,
  count: u8,
  seed: u8,
) {
  rule = Piece { drawing: 0, area: Area { left: 0, top: 0, width: 1, height: 9 }, is_turned: false }
  sheet = Piece {
    drawing: 0,
    area: Area { left, top: 0, width: 580, height: 530 },
    is_turned: true,
  }

  check_roll(Picture.specks(600, 530, count, seed), laid_out([[rule, sheet]], gap), band_height, 0)
}

test "the strips of a split drawing, with their marks and any labels" {
  (width, height) = each((40, 70), (70, 40))
  paper = Roll { width: 30, dpi: 26, gap: 1, overlap: 7, has_labels: each(false, true) }
  strips = pieces.from_drawing(0, Area { left: 2, top: 1, width, height }, paper)
  plan = Layout(strips.map(strip => [strip]), paper, ["a"])
  check_roll(Picture.noise(width + 2, height + 1, 7), plan, each(1, 4, 1000), 0)
}

test "labels over upright, turned and widened pieces, wherever a band ends" {
  paper = Roll { width: 99, dpi: 102, gap: 3, overlap: 3, has_labels: true, has_cut_lines: true }
  row = [(3, 20, false), (20, 4, true), (9, 61, true)].map(((width, height, is_turned)) => {
    Piece { ..pieces.from_drawing(0, Area { left: 1, top: 0, width, height }, paper)[0], is_turned }
  })

  plan = Layout([copy row, copy row], paper, ["abc"])
  expect plan.rows[0].placements.map(it => it.label) == ["1", "1", "1 abc"]
  check_roll(Picture.noise(21, 61, 9), plan, each(1, 5, 1000), 0)
}

test "cutting lines that reach into the next row, wherever a band ends" {
  paper = Roll { width: 45, dpi: 635, gap: 7, overlap: 3, has_cut_lines: true }
  row = [(9, 60, false), (59, 8, true), (10, 3, false)].map(((width, height, is_turned)) => {
    Piece { drawing: 0, area: Area { left: 0, top: 0, width, height }, is_turned }
  })

  plan = Layout([copy row, copy row], paper, names: [])
  check_roll(Picture.noise(60, 60, 9), plan, each(1, 2, 67, 68), 0)
}

test "a narrow piece of a scan that's so wide that each line is read by itself" {
  area = Area { left: 20_003, top: 1, width: 70, height: 3 }
  check_piece(Picture.noise(60_000, 5, 3), area, each(false, true), 1000)
}

test "a piece of a scan that takes several reads" {
  // Each line has one dot, and lines of 1,000 bytes fill a read after 263 of them.
  var file = concat(["P4 8000 600 "]), roll = concat(["P4\n4793 600\n"])
  for y in 0..600 {
    line = List.filled_by(1000, i => if i == y { u8(0x80) } else { 0 })
    file.extend(line)
    roll.extend(line[..600])
  }

  drawings = saved(file)
  area = Area { left: 0, top: 0, width: 599 * 8 + 1, height: 600 }
  expect drawings[0].inked_area == area

  plan = laid_out([[Piece { drawing: 0, area, is_turned: false }]], 0)
  expect written(plan, drawings, 600, 0) == roll
}

test "a scan that has changed since it was trimmed is refused" {
  drawings = saved(Picture.noise(8, 8, 4).file())
  io.save("a.pbm", Picture.noise(8, 8, 5).file())
  area = Area { left: 0, top: 0, width: 8, height: 8 }
  plan = laid_out([[Piece { drawing: 0, area, is_turned: each(false, true) }]], 0)
  expect written(plan, drawings, 64, 0) fails io.Error { reason: :changed, .. }
}

test "however the cores take turns and whatever fails, the roll is saved whole or not at all" {
  scan = Picture.noise(20, 9, 8)
  drawings = saved(scan.file())
  area = Area { left: 1, top: 0, width: 19, height: 9 }
  (upright, turned) =
    (Piece { drawing: 0, area, is_turned: false }, Piece { drawing: 0, area, is_turned: true })
  plan = laid_out([[turned, upright], [upright], [turned, turned]], 1)
  var is_saved = false
  simulate(() => {
    _ = written(plan, drawings, 7, 0) catch _ { return }
    is_saved = true
  })

  if is_saved or Fs.files.has("roll.pbm") {
    expect Fs.files.get("roll.pbm") == plain_roll(plan, scan)
  }
}

test "a canceled run saves nothing" {
  drawings = saved("P4 8 1 x")
  area = Area { left: 0, top: 0, width: 8, height: 1 }
  plan = laid_out([[Piece { drawing: 0, area, is_turned: true }]], 0)
  expect tasks.limit_waits(0s, () => written(plan, drawings, 1, 0)) fails io.Error { .. }
  expect Fs.files.keys() == ["a.pbm"]
}

test "short bands are joined, and tall ones are cut down to the budget" {
  area = Area { left: 0, top: 0, width: 21_590, height: 100_000 }
  plan = laid_out([[Piece { drawing: 0, area, is_turned: false }]], 0)
  expect [1, 64, 1001].map(asked => Sizes(plan, asked).band_height) == [195, 256, 1001]
  expect Sizes(plan, Int.max_value()) is Sizes { band_height: 12_432, max_bands: 1, .. }
}

test "the widest roll is assembled a line at a time" {
  piece = Piece {
    drawing: 0,
    area: Area { left: 0, top: 0, width: 8, height: 2 },
    is_turned: false,
  }

  paper = Roll { width: 2_147_483_647, dpi: 600, gap: 118, overlap: 236 }
  plan = Layout([[piece]], paper, names: [])
  expect Sizes(plan, 64) is Sizes { band_height: 1, max_bands: 1, .. }
}
