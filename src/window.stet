// Holds a run of one piece's lines, packed and facing the way that they're printed. It reads the
// next run from the scan when that's needed, so no drawing has to fit in memory.
import ./bits { Stride, tile_height, tile_width }
import ./pbm
import ./pieces { Piece }
import ./scans { Drawing }

pub type Window {
  piece: Piece,
  lines: List<u8>,
  stride: Stride,
  // The dots at the start of each line that are left of the piece.
  skip: Size,
  // Which lines of the scan are held, or which columns if the piece is turned.
  first: Size = 0,
  end: Size = 0,
}

// Takes about `budget` bytes, but at least one line, or one tile's lines if the piece is turned.
pub fn Window.new(piece: Piece, budget: Size) -> Window {
  area = piece.area
  if piece.is_turned {
    stride = area.height.round_up(tile_height) / 8
    needed = (area.left % 8 + area.width).round_up(tile_width)
    count = (budget / stride / tile_width * tile_width).clamp(tile_width, needed)
    Window { piece, lines: List.filled(count * stride, u8(0)), stride, skip: 0 }
  } else {
    skip = area.left % 8
    stride = pbm.line_size(skip + area.width)
    count = (budget / stride).clamp(1, area.height)
    Window { piece, lines: List.filled(count * stride, u8(0)), stride, skip }
  }
}

// Adds the piece's line `y`, not counting its marks, to `line` from the dot `at` on.
pub fn Window.paint(edit self, drawing: Drawing, y: Size, edit line: [u8], at: Size) {
  require y < @piece.drawing_length()

  wanted = y + if @piece.is_turned { @piece.area.left } else { @piece.area.top }
  if not @first <= wanted < @end {
    if @piece.is_turned { @load_turned(drawing, wanted) } else { @load_upright(drawing, wanted) }
  }

  bits.overlay(edit line, at, @lines.chunk(wanted - @first, @stride), @skip, @piece.width())
}

fn Window.load_upright(edit self, drawing: Drawing, top: Size) {
  area = @piece.area
  count = min(@lines.size / @stride, area.bottom() - top)
  block = scans.Block { top, count, first_byte: area.left / 8, size: @stride }
  drawing.scan.with_raster(raster => raster.read(block, edit @lines, @stride))
  (@first, @end) = (top, top + count)
}

// Reads a slab of columns from the bottom up, a tile's height at a time, and turns each part while
// it's still in the cache. Where a tile reaches past the piece, its leftover dots are never
// painted.
fn Window.load_turned(edit self, drawing: Drawing, column: Size) {
  area = @piece.area
  first = column / 8 * 8
  columns = min(@lines.size / @stride, area.right() - first)
  tiles_stride = columns.round_up(tile_width) / 8
  var tiles = List.filled(tile_height * tiles_stride, u8(0))

  drawing.scan.with_raster(raster => {
    for x in 0..area.height by tile_height {
      count = min(tile_height, area.height - x)
      top = area.bottom() - x - count
      block = scans.Block { top, count, first_byte: first / 8, size: pbm.line_size(columns) }
      raster.read(block, edit tiles[(tile_height - count) * tiles_stride..], tiles_stride)
      for y in 0..columns by tile_width {
        // Each of a tile's lines is far from the last, so the processor can't guess the next ones.
        for next in y + tile_width..min(y + 2 * tile_width, columns) {
          @lines.prefetch(next * @stride + x / 8)
        }

        bits.turn_tile(tiles[y / 8..], tiles_stride, edit @lines[y * @stride + x / 8..], @stride)
      }
    }
  })

  (@first, @end) = (first, first + columns)
}
