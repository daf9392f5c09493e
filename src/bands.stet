// Assembles the output, a band of lines at a time.
import ./layout { Layout, Row }
import ./marks
import ./pbm
import ./roll { Roll }
import ./scans { Drawing }
import ./window { Window }

// The bytes that the windows of one row share. An upright piece is read in order, so a window that
// stays in the cache is best. A turned one needs a read from every line of its scan for each
// window, so its windows are large.
const upright_budget = 1 << 20
const turned_budget = 64 << 20

pub type BandHeight = Int where it >= 1, "has to be at least 1"

// Passes `add` a PBM header, and then each band.
pub fn write<E>(plan: Layout, drawings: [Drawing], band_height: BandHeight, add: fn([u8]) fails E) {
  add(pbm.header_text(plan.paper.width, plan.length()))

  line_size = pbm.line_size(plan.paper.width)
  var band = List.filled(min(band_height, plan.length()) * line_size, u8(0)), filled = 0
  for row in plan.rows {
    var windows = open_windows(row, plan)
    for y in row.start..row.end {
      edit line = band[filled..filled + line_size]
      line.fill(0)
      paint_line(row, plan.paper, edit windows, drawings, y, edit line)
      filled += line_size
      if filled == band.size {
        add(band)
        filled = 0
      }
    }
  }

  add(band[..filled])
}

fn open_windows(row: Row, plan: Layout) -> List<Window> {
  row.placements.map(placement => {
    piece = placement.piece
    budget = if piece.is_turned { turned_budget } else { upright_budget }
    Window(piece, budget * piece.width() / plan.paper.width)
  })
}

// A line depends only on `y`, and not on the band that it's in.
fn paint_line(
  row: Row,
  paper: Roll,
  edit windows: [Window],
  drawings: [Drawing],
  y: Size,
  edit line: [u8],
) {
  for i, placement in row.placements {
    piece = placement.piece
    drawing_y = y - placement.top - piece.mark_margin()
    if 0 <= drawing_y < piece.drawing_length() {
      windows[i].paint(drawings[piece.drawing], drawing_y, edit line, placement.left)
    } else {
      marks.paint(placement, paper, y, edit line)
    }
  }
}
