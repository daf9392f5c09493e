// Assembles one band of the output's lines.
import ./bits { is_black_at }
import ./cut_lines
import ./font
import ./geometry { Area }
import ./layout { Layout, Placement, Row }
import ./marks
import ./pbm
import ./printed { Files }
import ./roll { Roll }
import ./scans { Block, Drawing, Raster }
import ./tiles { Tile }

pub type BandHeight = Int where it >= 1, "has to be at least 1"

// The roll's lines from `top` up to `bottom`, and the turned tiles that reach into them.
pub data Band { top: Size, bottom: Size, tiles: List<Frozen<Tile>> }

// Whether its tiles have all of the turned drawings' dots in its lines, and no others.
pub spec fn Band.has_its_tiles(self, plan: Layout, drawings: [Drawing], files: Files) -> Bool {
  every x: Int, y: Int {
    if @top <= y < @bottom {
      tiles.have_dot(@tiles, x, y) == printed.is_turned_ink(plan, drawings, files, x, y)
    }
  }
}

// Takes the roll's lines from `start` up to `end`, and returns those that are in the band, counted
// from its top. If there are none, the first isn't before the end.
fn Band.clip(self, start: Int, end: Int) -> (Int, Int) {
  (max(start, @top) - @top, min(end, @bottom) - @top)
}

// Replaces `lines` with the band's. It hands its helpers `line_size`, the bytes in each line.
pub fn Band.paint(
  self,
  plan: Layout,
  drawings: [Drawing],
  edit lines: List<u8>,
  edit scratch: List<u8>,
) {
  require @top <= @bottom
  claim never uses files except [files.read]
  claim if succeeds {
    lines.size == (@bottom - @top) * pbm.line_size(plan.paper.width)
  }

  // Each dot is as it should be, so a line doesn't depend on the band that it's in.
  claim every files: Files {
    line_size = pbm.line_size(plan.paper.width)
    if succeeds
        and printed.were_read_from(drawings, files)
        and @has_its_tiles(plan, drawings, files) {
      every x in 0..8 * line_size, y in 0..@bottom - @top {
        is_black_at(lines, line_size, x, y) == printed.is_black(plan, drawings, files, x, @top + y)
      }
    }
  }

  line_size = pbm.line_size(plan.paper.width)
  lines.clear()
  lines.grow_to((@bottom - @top) * line_size, 0)
  for index, tile in @tiles {
    invariant every x in 0..8 * line_size, y in 0..@bottom - @top {
      is_black_at(lines, line_size, x, y) == any i in 0..index { @tiles[i].is_black(x, @top + y) }
    }

    tile.paint(edit lines, @top, line_size)
  }

  first = plan.rows.partition_point(row => row.end <= @top)
  end = plan.rows.partition_point(row => row.start < @bottom)
  prove every i in 0..plan.rows.size {
    first <= i < end or plan.rows[i].end <= @top or plan.rows[i].start >= @bottom
  }

  for index in first..end {
    invariant every files: Files {
      if printed.were_read_from(drawings, files) {
        every x in 0..8 * line_size, y in 0..@bottom - @top {
          is_black_at(lines, line_size, x, y)
            == (tiles.have_dot(@tiles, x, @top + y) or any i in first..index {
              any it in plan.rows[i].placements {
                is_painted(it, plan.paper, drawings, files, x, @top + y)
              }
            })
        }
      }
    }

    @paint_row(plan.rows[index], plan.paper, drawings, edit lines, line_size, edit scratch)
  }

  prove every files: Files, x: Int, y: Int {
    if @top <= y < @bottom {
      printed.is_from_piece(plan, drawings, files, x, y)
        == (printed.is_turned_ink(plan, drawings, files, x, y) or any i in first..end {
          any it in plan.rows[i].placements { is_painted(it, plan.paper, drawings, files, x, y) }
        })
    }
  }

  if plan.paper.has_cut_lines { @paint_cut_lines(plan, edit lines, line_size) }
}

// Whether the piece has a black dot there that doesn't come from a tile.
spec fn is_painted(
  it: Placement,
  paper: Roll,
  drawings: [Drawing],
  files: Files,
  x: Int,
  y: Int,
) -> Bool {
  (not it.piece.is_turned and printed.is_ink(it, drawings, files, x, y))
    or (it.has(x, y) and (marks.is_mark(it, paper, x, y) or printed.is_label(it, paper, x, y)))
}

fn Band.paint_row(
  self,
  row: Row,
  paper: Roll,
  drawings: [Drawing],
  edit lines: [u8],
  line_size: Size,
  edit scratch: List<u8>,
) {
  proved require line_size > 0, lines.size == (@bottom - @top) * line_size
  proved require every it in row.placements {
    it.piece.has_room_for_marks(paper) and it.is_labeled_for(paper)
  }

  claim every files: Files {
    if succeeds and printed.were_read_from(drawings, files) {
      every x in 0..8 * line_size, y in 0..@bottom - @top {
        is_black_at(lines, line_size, x, y)
          == (is_black_at(old lines, line_size, x, y)
            or any it in row.placements { is_painted(it, paper, drawings, files, x, @top + y) })
      }
    }
  }

  for index, placement in row.placements {
    invariant every files: Files {
      if printed.were_read_from(drawings, files) {
        every x in 0..8 * line_size, y in 0..@bottom - @top {
          is_black_at(lines, line_size, x, y)
            == (is_black_at(old lines, line_size, x, y) or any i in 0..index {
              is_painted(row.placements[i], paper, drawings, files, x, @top + y)
            })
        }
      }
    }

    if not placement.piece.is_turned {
      @paint_upright(placement, drawings, edit lines, line_size, edit scratch)
    }

    @paint_marks(placement, paper, edit lines, line_size)
    @paint_label(placement, paper, edit lines, line_size)
  }
}

fn Band.paint_label(self, placement: Placement, paper: Roll, edit lines: [u8], line_size: Size) {
  proved require line_size > 0,
    lines.size == (@bottom - @top) * line_size,
    placement.is_labeled_for(paper)
  claim every x in 0..8 * line_size, y in 0..@bottom - @top {
    is_black_at(lines, line_size, x, y)
      == (is_black_at(old lines, line_size, x, y)
        or (placement.has(x, @top + y) and printed.is_label(placement, paper, x, @top + y)))
  }

  (first, end) = @clip(placement.top, placement.label_bottom())
  for line in first..end {
    invariant every x in 0..8 * line_size, y in 0..@bottom - @top {
      is_black_at(lines, line_size, x, y)
        == (is_black_at(old lines, line_size, x, y)
          or (y < line and printed.is_label(placement, paper, x, @top + y)))
    }

    edit dots = lines.chunk(line, line_size)
    font.paint(
      placement.label,
      paper.square_size(),
      @top + line - placement.top,
      edit dots,
      placement.left,
    )
  }
}

fn Band.paint_cut_lines(self, plan: Layout, edit lines: [u8], line_size: Size) {
  proved require plan.paper.has_cut_lines, line_size > 0, lines.size == (@bottom - @top) * line_size
  claim every x in 0..8 * line_size, y in 0..@bottom - @top {
    is_black_at(lines, line_size, x, y)
      == (is_black_at(old lines, line_size, x, y) or printed.is_cut_line(plan, x, @top + y))
  }

  // A line is on both sides of its cut, so a row that ends just above the band can reach into it.
  reach = plan.paper.line_thickness()
  first = plan.rows.partition_point(row => row.end + reach <= @top)
  end = plan.rows.partition_point(row => row.start - reach < @bottom)
  for index in first..end {
    invariant every x in 0..8 * line_size, y in 0..@bottom - @top {
      is_black_at(lines, line_size, x, y)
        == (is_black_at(old lines, line_size, x, y)
          or any i in first..index { cut_lines.is_cut_line(plan.rows[i], plan.paper, x, @top + y) })
    }

    @paint_row_cuts(plan.rows[index], plan.paper, edit lines, line_size)
  }
}

fn Band.paint_row_cuts(self, row: Row, paper: Roll, edit lines: [u8], line_size: Size) {
  proved require line_size > 0, lines.size == (@bottom - @top) * line_size
  proved require paper.has_cut_lines, every it in row.placements { it.side_cut <= paper.width }
  claim every x in 0..8 * line_size, y in 0..@bottom - @top {
    is_black_at(lines, line_size, x, y)
      == (is_black_at(old lines, line_size, x, y) or cut_lines.is_cut_line(row, paper, x, @top + y))
  }

  reach = paper.line_thickness()
  (first, end) = @clip(row.start - reach, row.end + reach)
  for line in first..end {
    invariant every x in 0..8 * line_size, y in 0..@bottom - @top {
      is_black_at(lines, line_size, x, y)
        == (is_black_at(old lines, line_size, x, y)
          or (y < line and cut_lines.is_cut_line(row, paper, x, @top + y)))
    }

    cut_lines.paint(row, paper, @top + line, edit lines.chunk(line, line_size))
  }
}

fn Band.paint_marks(self, placement: Placement, paper: Roll, edit lines: [u8], line_size: Size) {
  proved require line_size > 0,
    lines.size == (@bottom - @top) * line_size,
    placement.piece.has_room_for_marks(paper)
  claim every x in 0..8 * line_size, y in 0..@bottom - @top {
    is_black_at(lines, line_size, x, y)
      == (is_black_at(old lines, line_size, x, y)
        or (placement.has(x, @top + y) and marks.is_mark(placement, paper, x, @top + y)))
  }

  margin = placement.piece.mark_margin()
  @paint_margin(placement, paper, placement.label_bottom(), edit lines, line_size)
  @paint_margin(placement, paper, placement.bottom() - margin, edit lines, line_size)
}

// Adds the marks in the margin that starts at the roll's line `start`.
fn Band.paint_margin(
  self,
  placement: Placement,
  paper: Roll,
  start: Size,
  edit lines: [u8],
  line_size: Size,
) {
  proved require line_size > 0, lines.size == (@bottom - @top) * line_size
  claim every x in 0..8 * line_size, y in 0..@bottom - @top {
    is_black_at(lines, line_size, x, y)
      == (is_black_at(old lines, line_size, x, y)
        or (start <= @top + y < start + placement.piece.mark_margin()
          and marks.is_mark(placement, paper, x, @top + y)))
  }

  (first, end) = @clip(start, start + placement.piece.mark_margin())
  for line in first..end {
    invariant every x in 0..8 * line_size, y in 0..@bottom - @top {
      is_black_at(lines, line_size, x, y)
        == (is_black_at(old lines, line_size, x, y)
          or (start <= @top + y and y < line and marks.is_mark(placement, paper, x, @top + y)))
    }

    marks.paint(placement, paper, @top + line, edit lines.chunk(line, line_size))
  }
}

fn Band.paint_upright(
  self,
  placement: Placement,
  drawings: [Drawing],
  edit lines: [u8],
  line_size: Size,
  edit scratch: List<u8>,
) {
  proved require not placement.piece.is_turned,
    line_size > 0,
    lines.size == (@bottom - @top) * line_size
  claim every files: Files {
    if succeeds and printed.were_read_from(drawings, files) {
      every x in 0..8 * line_size, y in 0..@bottom - @top {
        is_black_at(lines, line_size, x, y)
          == (is_black_at(old lines, line_size, x, y)
            or printed.is_ink(placement, drawings, files, x, @top + y))
      }
    }
  }

  piece = placement.piece
  start = placement.drawing_top()
  (first, end) = @clip(start, start + piece.drawing_length())
  if first >= end { return }

  area = Area { ..piece.area, top: piece.area.top + @top + first - start, height: end - first }
  drawings[piece.drawing].scan.with_raster(raster => {
    copy_area(raster, area, placement.left, first, edit lines, line_size, edit scratch)
  })
}

// Whether this part of a scan has been added, with its corner at `left` in the line `top`.
spec fn has_area(
  after: [u8],
  before: [u8],
  line_size: Int,
  left: Int,
  top: Int,
  raster: Raster,
  file: [u8],
  area: Area,
  count: Int,
) -> Bool {
  every x: Int, y: Int {
    if 0 <= x < 8 * line_size {
      is_black_at(after, line_size, x, y)
        == (is_black_at(before, line_size, x, y)
          or (0 <= x - left < area.width
            and 0 <= y - top < count
            and raster.is_set(file, area.left + x - left, area.top + y - top)))
    }
  }
}

// Adds this part of a scan to `lines`, with its corner at their dot `left` of their line `top`.
fn copy_area(
  raster: Raster,
  area: Area,
  left: Size,
  top: Size,
  edit lines: [u8],
  line_size: Size,
  edit scratch: List<u8>,
) {
  proved require line_size > 0
  claim every file: List<u8> {
    if succeeds and raster.is_in(file) {
      has_area(lines, old lines, line_size, left, top, raster, file, area, area.height)
    }
  }

  skip = area.left % 8
  size = pbm.line_size(skip + area.width)

  // The scan's lines are this far apart in `scratch`, which has nothing to do with the roll's.
  stride = raster.stride(size)
  lines_at_once = scans.chunk_size.ceil_div(stride)
  var done: Size = 0
  while done < area.height {
    invariant done <= area.height
    invariant every file: List<u8> {
      if raster.is_in(file) {
        has_area(lines, old lines, line_size, left, top, raster, file, area, done)
      }
    }

    count = min(lines_at_once, area.height - done)
    scratch.grow_to(count * stride, 0)
    raster.read(
      Block { top: area.top + done, count, first_byte: area.left / 8, size },
      edit scratch,
    )
    for i in 0..count {
      invariant every file: List<u8> {
        if raster.is_in(file) {
          has_area(lines, old lines, line_size, left, top, raster, file, area, done + i)
        }
      }

      spec before = lines
      from = scratch.chunk(i, stride)
      prove every x in 0..8 * size { bits.is_black(from, x) == is_black_at(scratch, stride, x, i) }
      bits.overlay(edit lines.chunk(top + done + i, line_size), left, from, skip, area.width)
      proof bits.line_is_edited(before, lines, line_size, top + done + i)
    }

    done += count
  }
}
