// The joining marks of a strip: a cross above and below the drawing, in the middle of each overlap.
// When two neighboring strips are laid with their crosses on each other, the drawing lines up.
import ./bits { is_black }
import ./layout { Placement }
import ./pieces
import ./roll { Roll }

// Whether this dot of the paper is in one of the piece's marks.
pub spec fn is_mark(placement: Placement, paper: Roll, x: Int, y: Int) -> Bool {
  size = paper.mark_size()
  inset = (paper.overlap - size) / 2
  (from_left, from_right) = (x - placement.left, x - (placement.drawing_right() - paper.overlap))
  placement.piece.strip is some(strip)
    and (strip.number > 1 and is_in_pair(placement, size, from_left - inset, y)
      or strip.number < strip.count and is_in_pair(placement, size, from_right - inset, y))
}

// One cross is just below any label, and the other at the very bottom.
spec fn is_in_pair(placement: Placement, size: Int, x: Int, y: Int) -> Bool {
  is_in_cross(size, x, y - placement.label_bottom())
    or is_in_cross(size, x, y - (placement.bottom() - size))
}

spec fn is_in_cross(size: Int, x: Int, y: Int) -> Bool {
  arm = (size - max(size / 25, 1)) / 2
  0 <= x < size and 0 <= y < size and (arm <= x < size - arm or arm <= y < size - arm)
}

// Adds whatever part of the piece's marks is on the paper's line `y`.
pub fn paint(placement: Placement, paper: Roll, y: Size, edit line: [u8]) {
  claim every x: Int {
    is_black(line, x) == (is_black(old line, x) or is_mark(placement, paper, x, y))
  }

  strip = placement.piece.strip else return
  size = paper.mark_size()
  inset = (paper.overlap - size) / 2
  for top in [placement.label_bottom(), placement.bottom() - size] {
    if not top <= y < top + size { continue }
    if strip.number > 1 {
      paint_cross(size, y - top, edit line, placement.left + inset)
    }

    if strip.number < strip.count {
      paint_cross(size, y - top, edit line, placement.drawing_right() - paper.overlap + inset)
    }
  }
}

// The strokes are about a twenty-fifth of the cross's size, which is 0.2 mm in a cross of 5 mm.
fn paint_cross(size: Size, y: Size, edit line: [u8], left: Size) {
  require y < size
  claim every x: Int {
    is_black(line, x) == (is_black(old line, x) or is_in_cross(size, x - left, y))
  }

  arm = (size - max(size / 25, 1)) / 2
  margin = if arm <= y < size - arm { 0 } else { arm }
  bits.blacken_run(edit line, left + margin, left + size - margin)
}

// A mark is in its own strip's margins. So it's never on a drawing, and no cut goes through it.
pub proof fn marks_stay_in_margins(placement: Placement, paper: Roll, x: Int, y: Int) {
  require placement.piece.has_room_for_marks(paper), is_mark(placement, paper, x, y)

  spec margin = placement.piece.mark_margin()
  claim placement.has(x, y)
  claim placement.label_bottom() <= y < placement.drawing_top() or y >= placement.bottom() - margin
}

// If two neighboring strips are laid so that the drawing lines up, so do their marks. `x` counts
// from the start of their overlap, and `y` from the top of each strip.
pub proof fn marks_line_up(left: Placement, right: Placement, paper: Roll, x: Int, y: Int) {
  require pieces.are_neighbors(left.piece, right.piece, paper), 0 <= x < paper.overlap

  claim is_mark(left, paper, left.drawing_right() - paper.overlap + x, left.top + y)
    == is_mark(right, paper, right.left + x, right.top + y)

  // There is a mark to go by, in the middle of the overlap.
  spec size = paper.mark_size()
  claim is_mark(
    right,
    paper,
    right.left + (paper.overlap - size) / 2 + size / 2,
    right.label_bottom(),
  )
}
