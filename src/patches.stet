// Reads and turns the pieces that are printed sideways.
//
// Each line of such a piece has a dot from every line of its scan. So the piece is cut across the
// roll into slabs that fit in memory, and each slab into patches that are one tile wide. A patch is
// one core's job: it's read from the scan, and becomes a run of turned tiles.
import ./geometry { Area }
import ./layout { Layout, Placement }
import ./pbm
import ./pieces
import ./scans { Block, Raster }
import ./squares
import ./tiles { Tile }

const tile_size = tiles.side * tiles.line_size

// Keeps a job short, however narrow its piece is.
const max_patch_tiles = 64

// A part of a scan, and where its top left corner is on the roll once it's turned.
pub data Patch { drawing: Size, area: Area, left: Size, top: Size }
  where left % 8 + area.height <= tiles.side

// A core's buffers, which it keeps from job to job.
pub data Scratch { lines: List<u8> = [], tiles: tiles.Builder = tiles.Builder() }

// Returns the patches in the order that they're needed. The slabs that are side by side take about
// `budget` bytes together, or more if one tile's length of their row does.
pub fn cut(plan: Layout, budget: Size) -> List<Patch> {
  var patches = List<Patch>()
  for row in plan.rows {
    turned = row.placements.filter(placement => placement.piece.is_turned)
    across = turned.sum(it => (it.left % 8 + it.piece.width()).ceil_div(tiles.side))
    for placement in turned {
      cut_piece(placement, (budget / tile_size / across).clamp(1, max_patch_tiles), edit patches)
    }
  }

  patches.sort_by(patch => patch.top)
  patches
}

// Each slab costs a pass over the scan, so there are as few as will do, and they're equally long.
fn cut_piece(placement: Placement, max_tiles: Size, edit patches: List<Patch>) {
  piece = placement.piece
  first_column = piece.area.left / 8 * 8
  tile_count = (piece.area.right() - first_column).ceil_div(tiles.side)
  slab_length = tile_count.ceil_div(tile_count.ceil_div(max_tiles)) * tiles.side
  for column in first_column..piece.area.right() by slab_length {
    (start, end) = (max(column, piece.area.left), min(column + slab_length, piece.area.right()))
    top = placement.top + piece.mark_margin() + start - piece.area.left
    for x in placement.left / 8 * 8..placement.right() by tiles.side {
      (left, right) = (max(x, placement.left), min(x + tiles.side, placement.right()))
      lines = pieces.printed_columns(piece, left - placement.left, right - placement.left)
      area = Area { ..lines, left: start, width: end - start }
      patches.push(Patch { drawing: piece.drawing, area, left, top })
    }
  }
}

// The most bytes that its tiles take.
pub fn Patch.memory(self) -> Size { @area.width * tiles.line_size }

// Returns the patch's tiles, from the top down.
pub fn Patch.turn(self, raster: Raster, edit scratch: Scratch) -> List<Frozen<Tile>> {
  skip = @area.left % 8
  size = pbm.line_size(skip + @area.width)
  stride = raster.stride(size)
  scratch.lines.grow_to(squares.side * stride + squares.slice_line_size, 0)
  scratch.tiles.start(@left / 8, @top, skip, @area.width)

  // White lines below the patch move its dots right, to their place in the roll's bytes.
  indent = @left % 8
  for column in 0..(indent + @area.height).ceil_div(squares.side) {
    first = @area.bottom() + indent - (column + 1) * squares.side
    (top, bottom) = (max(first, @area.top), min(first + squares.side, @area.bottom()))
    (start, end) = ((top - first) * stride, (bottom - first) * stride)
    scratch.lines[..start].fill(0)
    scratch.lines[end..squares.side * stride].fill(0)
    block = Block { top, count: bottom - top, first_byte: @area.left / 8, size }
    raster.read(block, edit scratch.lines[start..end])
    scratch.tiles.add_column(scratch.lines, stride)
  }

  scratch.tiles.finish()
}
