// Reads and turns the pieces that are printed sideways.
//
// Each line of such a piece has a dot from every line of its scan. So the piece is cut across the
// roll into slabs that fit in memory, and each slab into patches that are one tile wide. A patch is
// one core's job: it's read from the scan, and becomes a run of turned tiles.
import ./geometry { Area }
import ./layout { Layout, Placement }
import ./pbm
import ./pieces
import ./scans { Block, Raster }
import ./tiles { slice_height, slice_size }

const tile_size = tiles.side * tiles.line_size

// Keeps a job short, however narrow its piece is.
const max_patch_tiles = 64

// A part of a scan, and where its top left corner is on the roll once it's turned.
pub data Patch { drawing: Size, area: Area, left: Size, top: Size }
  where left % 8 + area.height <= tiles.side

// Turned dots, shifted to line up with the roll's bytes. Only `size` bytes of each line are used.
pub type Tile { pub readonly top: Size, first_byte: Size, size: Size, lines: List<u8> }

// Returns the patches in the order that they're needed. The slabs that are side by side take about
// `budget` bytes together, or more if one tile's length of their row does.
pub fn cut(plan: Layout, budget: Size) -> List<Patch> {
  var patches = List<Patch>()
  for row in plan.rows {
    turned = row.placements.filter(placement => placement.piece.is_turned)
    across = turned.sum(it => (it.left % 8 + it.piece.width()).ceil_div(tiles.side))
    for placement in turned {
      cut_piece(placement, (budget / tile_size / across).clamp(1, max_patch_tiles), edit patches)
    }
  }

  patches.sort_by(patch => patch.top)
  patches
}

// Each slab costs a pass over the scan, so there are as few as will do, and they're equally long.
fn cut_piece(placement: Placement, max_tiles: Size, edit patches: List<Patch>) {
  piece = placement.piece
  first_column = piece.area.left / 8 * 8
  tile_count = (piece.area.right() - first_column).ceil_div(tiles.side)
  slab_length = tile_count.ceil_div(tile_count.ceil_div(max_tiles)) * tiles.side
  for column in first_column..piece.area.right() by slab_length {
    (start, end) = (max(column, piece.area.left), min(column + slab_length, piece.area.right()))
    top = placement.top + piece.mark_margin() + start - piece.area.left
    for x in placement.left / 8 * 8..placement.right() by tiles.side {
      (left, right) = (max(x, placement.left), min(x + tiles.side, placement.right()))
      lines = pieces.printed_columns(piece, left - placement.left, right - placement.left)
      area = Area { ..lines, left: start, width: end - start }
      patches.push(Patch { drawing: piece.drawing, area, left, top })
    }
  }
}

// The bytes that its tiles take.
pub fn Patch.memory(self) -> Size { @area.width * tiles.line_size }

// Returns the patch's tiles, from the top down.
pub fn Patch.turn(self, raster: Raster, edit scratch: List<u8>) -> List<Frozen<Tile>> {
  skip = @area.left % 8
  size = pbm.line_size(skip + @area.width)
  stride = raster.stride(size)
  var turned = List.filled_by(size.ceil_div(tiles.line_size), _ => List.filled(tile_size, u8(0)))
  scratch.grow_to(slice_height * stride + tiles.line_size, 0)

  // White lines below the patch move its dots right, to their place in the roll's bytes.
  indent = @left % 8
  for slice in 0..(indent + @area.height).ceil_div(slice_height) {
    slice_top = @area.bottom() + indent - (slice + 1) * slice_height
    (top, bottom) = (max(slice_top, @area.top), min(slice_top + slice_height, @area.bottom()))
    (start, end) = ((top - slice_top) * stride, (bottom - slice_top) * stride)
    scratch[..start].fill(0)
    scratch[end..slice_height * stride].fill(0)
    block = Block { top, count: bottom - top, first_byte: @area.left / 8, size }
    raster.read(block, edit scratch[start..end])
    for i, edit lines in turned {
      tiles.turn_slice(scratch[i * tiles.line_size..], stride, edit lines.chunk(slice, slice_size))
    }
  }

  var finished = List<Frozen<Tile>>()
  for i, lines in take turned {
    finished.push(Frozen.of(@finish_tile(i * tiles.side - skip, lines)))
  }

  finished
}

// `first` is the patch's line that the tile starts with. Lines that are outside the patch are cut.
fn Patch.finish_tile(self, first: Int, take lines: List<u8>) -> Tile {
  tiles.join_slices(edit lines)
  (start, end) = (max(-first, 0), min(@area.width - first, tiles.side))
  if end - start < tiles.side {
    lines = copy lines[start * tiles.line_size..end * tiles.line_size]
  }

  size = pbm.line_size(@left % 8 + @area.height)
  Tile { top: @top + first + start, first_byte: @left / 8, size, lines }
}

pub fn Tile.bottom(self) -> Size { @top + @lines.size / tiles.line_size }

pub fn Tile.memory(self) -> Size { @lines.size }

// Adds whatever part of the tile is in the band, which starts with the roll's line `band_top`.
pub simd fn Tile.paint(self, edit band: [u8], band_top: Size, stride: tiles.Stride) {
  for y in max(@top, band_top)..min(@bottom(), band_top + band.size / stride) {
    from = @lines.chunk(y - @top, tiles.line_size)
    edit to = band[(y - band_top) * stride + @first_byte..][..@size]
    if to.size == tiles.line_size {
      for i in 0..tiles.line_size { to[i] |= from[i] }
    } else {
      for i in 0..to.size { to[i] |= from[i] }
    }
  }
}
