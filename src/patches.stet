// Reads and turns the pieces that are printed sideways.
//
// Each line of such a piece has a dot from every line of its scan. So the piece is cut across the
// roll into slabs that fit in memory, and each slab into patches that are one tile wide. A patch is
// one core's job: it's read from the scan, and becomes a run of turned tiles.
import ./bits { is_black_at }
import ./geometry { Area }
import ./layout { Layout, Placement, Row }
import ./pbm
import ./pieces
import ./printed { Files }
import ./scans { Block, Drawing, Raster }
import ./squares { Stride }
import ./tiles { Tile }

const tile_size = tiles.side * tiles.line_size

// Keeps a job short, however narrow its piece is.
const max_patch_tiles = 64

// A part of a scan, and where its top left corner is on the roll once it's turned.
pub data Patch { drawing: Size, area: Area, left: Size, top: Size }
  where left % 8 + area.height <= tiles.side

pub spec fn Patch.has(self, x: Int, y: Int) -> Bool {
  @left <= x < @left + @area.height and @top <= y < @top + @area.width
}

// The dot of the scan that it puts at this dot of the paper.
pub spec fn Patch.source(self, x: Int, y: Int) -> (Int, Int) {
  (@area.left + y - @top, @area.bottom() - 1 - (x - @left))
}

// Whether it's inside this turned piece, and puts the scan's dots where the layout says. A corner
// settles that, since both are turned the same way.
pub spec fn Patch.is_part_of(self, placement: Placement) -> Bool {
  placement.piece.is_turned
    and @drawing == placement.piece.drawing
    and pieces.is_inside(@area, placement.piece.area)
    and @source(@left, @top) == placement.source(@left, @top)
}

// Whether each dot of the piece's drawing is in one of its patches.
pub spec fn cover(patches: [Patch], placement: Placement) -> Bool {
  every x: Int, y: Int {
    if placement.has_drawing(x, y) { is_covered(patches, placement, x, y) }
  }
}

spec fn is_covered(patches: [Patch], placement: Placement, x: Int, y: Int) -> Bool {
  any patch in patches { patch.has(x, y) and patch.is_part_of(placement) }
}

pub spec fn Patch.is_part_of_plan(self, plan: Layout) -> Bool {
  any row in plan.rows {
    any placement in row.placements { @is_part_of(placement) }
  }
}

// Whether they cover each turned piece, and nothing else.
pub spec fn are_cut_from(patches: [Patch], plan: Layout) -> Bool {
  (every patch in patches { patch.is_part_of_plan(plan) }) and every row in plan.rows {
    every it in row.placements {
      if it.piece.is_turned { cover(patches, it) }
    }
  }
}

spec fn are_apart(patches: [Patch]) -> Bool {
  every j in 0..patches.size, i in 0..j { is_beside(patches[i], patches[j]) }
}

spec fn is_beside(a: Patch, b: Patch) -> Bool {
  a.left + a.area.height <= b.left
    or b.left + b.area.height <= a.left
    or a.top + a.area.width <= b.top
    or b.top + b.area.width <= a.top
}

pub spec fn are_in_order(patches: [Patch]) -> Bool {
  every j in 0..patches.size, i in 0..j { patches[i].top <= patches[j].top }
}

// A core's buffers, which it keeps from job to job.
pub data Scratch { lines: List<u8> = [], tiles: tiles.Builder = tiles.Builder() }

// Returns the patches in the order that they're needed. The slabs that are side by side take about
// `budget` bytes together, or more if one tile's length of their row does.
pub fn cut(plan: Layout, budget: Size) -> List<Patch> {
  claim are_cut_from(result, plan) and are_apart(result) and are_in_order(result)

  var patches = List<Patch>()
  for index, row in plan.rows {
    invariant every i in 0..index {
      every it in plan.rows[i].placements {
        if it.piece.is_turned { cover(patches, it) }
      }
    }

    invariant every patch in patches { patch.is_part_of_plan(plan) }
    invariant are_apart(patches)
    invariant every patch in patches {
      index > 0 and patch.top + patch.area.width <= plan.rows[index - 1].end
    }

    patches.append(cut_row(row, budget))
  }

  patches.sort_by(patch => patch.top)
  patches
}

fn cut_row(row: Row, budget: Size) -> List<Patch> {
  claim every it in row.placements {
    if it.piece.is_turned { cover(result, it) }
  }

  claim every patch in result {
    any it in row.placements { patch.is_part_of(it) }
  }

  claim every patch in result {
    row.start <= patch.top and patch.top + patch.area.width <= row.end
  }

  claim are_apart(result)

  turned = row.placements.filter(placement => placement.piece.is_turned)
  across = turned.sum(it => (it.left % 8 + it.piece.drawing_width()).ceil_div(tiles.side))
  var patches = List<Patch>()
  for index, placement in row.placements {
    invariant every patch in patches {
      any i in 0..index { patch.is_part_of(row.placements[i]) }
    }

    if not placement.piece.is_turned { continue }
    patches.append(cut_piece(placement, (budget / tile_size / across).clamp(1, max_patch_tiles)))
  }

  patches
}

// Each slab costs a pass over the scan, so there are as few as will do, and they're equally long.
fn cut_piece(placement: Placement, max_tiles: Size) -> List<Patch> {
  proved require placement.piece.is_turned
  claim cover(result, placement) and are_apart(result)
  claim every patch in result { patch.is_part_of(placement) }

  area = placement.piece.area
  first_column = area.left / 8 * 8
  tile_count = (area.right() - first_column).ceil_div(tiles.side)
  slab_length = tile_count.ceil_div(tile_count.ceil_div(max_tiles)) * tiles.side
  var patches = List<Patch>(), start: Int = area.left
  while start < area.right() {
    invariant every patch in patches { patch.is_part_of(placement) and patch.area.right() <= start }
    invariant every x: Int, y: Int {
      if placement.has_drawing(x, y) and placement.source(x, y).0 < start {
        is_covered(patches, placement, x, y)
      }
    }

    end = min(start / 8 * 8 + slab_length, area.right())
    patches.append(cut_slab(placement, start, end))
    start = end
  }

  patches
}

// Cuts the part of the piece that has the scan's columns from `start` up to `end`.
fn cut_slab(placement: Placement, start: Int, end: Int) -> List<Patch> {
  require placement.piece.is_turned,
    placement.piece.area.left <= start < end <= placement.piece.area.right()
  claim are_apart(result)
  claim every patch in result {
    patch.is_part_of(placement) and patch.area.left == start and patch.area.right() == end
  }

  claim every x: Int, y: Int {
    if placement.has_drawing(x, y) and start <= placement.source(x, y).0 < end {
      is_covered(result, placement, x, y)
    }
  }

  piece = placement.piece
  top = placement.drawing_top() + start - piece.area.left
  var patches = List<Patch>(), left: Int = placement.left
  while left < placement.drawing_right() {
    invariant every patch in patches {
      patch.is_part_of(placement)
        and patch.area.left == start
        and patch.area.right() == end
        and patch.left + patch.area.height <= left
    }

    right = min(left / 8 * 8 + tiles.side, placement.drawing_right())
    lines = pieces.printed_columns(piece, left - placement.left, right - placement.left)
    area = Area { ..lines, left: start, width: end - start }
    patches.push(Patch { drawing: piece.drawing, area, left, top })
    left = right
  }

  patches
}

// The most bytes that its tiles take.
pub fn Patch.memory(self) -> Size { @area.width * tiles.line_size }

// Whether it puts one of its scan's black dots here on the roll.
pub spec fn Patch.is_ink(self, drawings: [Drawing], files: Files, x: Int, y: Int) -> Bool {
  (scan_x, scan_y) = @source(x, y)
  @drawing < drawings.size
    and @drawing < files.size
    and @has(x, y)
    and drawings[@drawing].scan.is_set(files[@drawing], scan_x, scan_y)
}

// Returns the patch's tiles, from the top down.
pub fn Patch.turn(self, drawings: [Drawing], edit scratch: Scratch) -> List<Frozen<Tile>> {
  claim never uses files except [files.read]

  // The tiles have the scan's black dots in their places on the roll, and no others.
  claim every files: Files {
    if succeeds and printed.were_read_from(drawings, files) {
      every x: Int, y: Int {
        tiles.have_dot(result, x, y) == @is_ink(drawings, files, x, y)
      }
    }
  }

  drawings[@drawing].scan.with_raster(raster => @turn_raster(raster, edit scratch))
}

fn Patch.turn_raster(self, raster: Raster, edit scratch: Scratch) -> List<Frozen<Tile>> {
  claim every file: List<u8> {
    if succeeds and raster.is_in(file) {
      every x: Int, y: Int {
        tiles.have_dot(result, x, y) == @is_black(raster, file, x, y)
      }
    }
  }

  skip = @area.left % 8
  stride = raster.stride(@line_size())
  scratch.lines.grow_to(squares.side * stride + squares.slice_line_size, 0)
  scratch.tiles.start(@left / 8, @top, skip, @area.width)

  // White lines below the patch move its dots right, to their place in the roll's bytes.
  indent = @left % 8
  for column in 0..(indent + @area.height).ceil_div(squares.side) {
    invariant scratch.tiles.column_count == column
    invariant every file: List<u8> {
      if raster.is_in(file) {
        every x in 0..64 * column, y in skip..skip + @area.width {
          scratch.tiles.is_black(x, y)
            == @is_black(raster, file, @left - indent + x, @top - skip + y)
        }
      }
    }

    first = @area.bottom() + indent - (column + 1) * squares.side
    @read_lines(raster, first, edit scratch.lines, stride)
    scratch.tiles.add_column(scratch.lines, stride)
  }

  scratch.tiles.finish()
}

// The same as `is_ink`, for a scan that's open.
spec fn Patch.is_black(self, raster: Raster, file: [u8], x: Int, y: Int) -> Bool {
  @has(x, y) and raster.is_set(file, @source(x, y).0, @source(x, y).1)
}

// The bytes that it has in each of the scan's lines.
fn Patch.line_size(self) -> Size { pbm.line_size(@area.left % 8 + @area.width) }

// Reads 64 of the scan's lines, from `first` on. Those above or below the patch are made white.
fn Patch.read_lines(self, raster: Raster, first: Int, edit lines: [u8], stride: Stride) {
  proved require stride == raster.stride(@line_size()),
    @area.top - squares.side < first < @area.bottom()
  claim every file: List<u8> {
    if succeeds and raster.is_in(file) {
      every x in 0..8 * @line_size(), y in 0..squares.side {
        is_black_at(lines, stride, x, y)
          == (@area.top <= first + y < @area.bottom()
            and raster.is_set(file, @area.left / 8 * 8 + x, first + y))
      }
    }
  }

  (top, bottom) = (max(first, @area.top), min(first + squares.side, @area.bottom()))
  (start, end) = ((top - first) * stride, (bottom - first) * stride)
  lines[..start].fill(0)
  lines[end..squares.side * stride].fill(0)
  block = Block { top, count: bottom - top, first_byte: @area.left / 8, size: @line_size() }
  raster.read(block, edit lines[start..end])
}

// Between them, the patches have just the black dots of the turned drawings.
pub proof fn have_the_turned_ink(
  patches: [Patch],
  plan: Layout,
  drawings: [Drawing],
  files: Files,
  x: Int,
  y: Int,
) {
  require are_cut_from(patches, plan)
  claim printed.is_turned_ink(plan, drawings, files, x, y)
    == any patch in patches { patch.is_ink(drawings, files, x, y) }
}
