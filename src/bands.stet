// Assembles one band of the output's lines.
import ./bits
import ./layout { Layout, Placement }
import ./marks
import ./pbm
import ./scans { Block, Drawing, Raster }
import ./tiles { Tile }

pub type BandHeight = Int where it >= 1, "has to be at least 1"

// The roll's lines from `top` up to `bottom`, and the turned tiles that reach into them.
pub data Band { top: Size, bottom: Size, tiles: List<Frozen<Tile>> }

// Replaces `lines` with the band's. A line doesn't depend on the band that it's in.
pub fn Band.paint(
  self,
  plan: Layout,
  drawings: [Drawing],
  edit lines: List<u8>,
  edit scratch: List<u8>,
) {
  line_size = pbm.line_size(plan.paper.width)
  lines.clear()
  lines.grow_to((@bottom - @top) * line_size, 0)
  for tile in @tiles { tile.paint(edit lines, @top, line_size) }

  for row in plan.rows[plan.rows.partition_point(row => row.end <= @top)..] {
    if row.start >= @bottom { break }
    for placement in row.placements {
      piece = placement.piece
      start = placement.top + piece.mark_margin()
      end = start + piece.drawing_length()
      if not piece.is_turned and start < @bottom and @top < end {
        (top, bottom) = (max(start, @top), min(end, @bottom))
        edit part = lines[(top - @top) * line_size..(bottom - @top) * line_size]
        drawings[piece.drawing].scan.with_raster(raster => {
          paint_upright(placement, top - start, raster, edit part, line_size, edit scratch)
        })
      }

      for (top, bottom) in [(placement.top, start), (end, placement.bottom())] {
        for y in max(top, @top)..min(bottom, @bottom) {
          marks.paint(placement, plan.paper, y, edit lines.chunk(y - @top, line_size))
        }
      }
    }
  }
}

// Adds a line of the drawing to each of `lines`, starting with its line `first`.
fn paint_upright(
  placement: Placement,
  first: Size,
  raster: Raster,
  edit lines: [u8],
  line_size: Size,
  edit scratch: List<u8>,
) {
  area = placement.piece.area
  skip = area.left % 8
  size = pbm.line_size(skip + area.width)
  stride = raster.stride(size)
  line_count = lines.size / line_size
  lines_at_once = scans.chunk_size.ceil_div(stride)
  for done in 0..line_count by lines_at_once {
    count = min(lines_at_once, line_count - done)
    scratch.grow_to(count * stride, 0)
    block = Block { top: area.top + first + done, count, first_byte: area.left / 8, size }
    raster.read(block, edit scratch)
    for i in 0..count {
      edit line = lines.chunk(done + i, line_size)
      bits.overlay(edit line, placement.left, scratch.chunk(i, stride), skip, area.width)
    }
  }
}
