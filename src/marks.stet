// The joining marks of a strip: a cross above and below the drawing, in the middle of each overlap.
// When two neighboring strips are laid with their crosses on each other, the drawing lines up.
import ./layout { Placement }
import ./roll { Roll }

// Adds whatever part of the piece's marks is on the paper's line `y`.
pub fn paint(placement: Placement, paper: Roll, y: Size, edit line: [u8]) {
  strip = placement.piece.strip else return
  size = paper.mark_size()
  inset = (paper.overlap - size) / 2
  for top in [placement.top, placement.bottom() - size] {
    if not top <= y < top + size { continue }
    if strip.number > 1 {
      paint_cross(size, y - top, edit line, placement.left + inset)
    }

    if strip.number < strip.count {
      paint_cross(size, y - top, edit line, placement.right() - paper.overlap + inset)
    }
  }
}

// The strokes are about a twenty-fifth of the cross's size, which is 0.2 mm in a cross of 5 mm.
fn paint_cross(size: Size, y: Size, edit line: [u8], left: Size) {
  arm = (size - max(size / 25, 1)) / 2
  margin = if arm <= y < size - arm { 0 } else { arm }
  for x in left + margin..left + size - margin { line[x / 8] |= u8(0x80) >> (x % 8) }
}
