import ./geometry { Area }
import ./layout { Layout }
import ./pieces

const paper = Roll { width: 16, dpi: 26, gap: 0, overlap: 7 }

// Draws the marks of one of the three strips of a drawing.
fn drawn(index: Size) -> List<Text> {
  strips = pieces.from_drawing(0, Area { left: 0, top: 0, width: 32, height: 32 }, paper)
  placement = Layout([[strips[index]]], paper, names: []).rows[0].placements[0]
  List.filled_by(placement.piece.length(), y => {
    var line = [u8(0); 2]
    paint(placement, paper, y, edit line)
    line.load_be16(0).to_radix(2, 16).replace("0", ".").replace("1", "#")
  })
}

test "a middle strip has a cross in each overlap, above and below the drawing" {
  crosses: List<Text> = [
    "...#........#...",
    "...#........#...",
    ".#####....#####.",
    "...#........#...",
    "...#........#...",
  ]

  // The drawing has 32 lines, and there's a clear one on each side of it.
  expect drawn(1) == crosses + List<Text>.filled(34, "................") + crosses
}

test "the outer edges of the first and last strips have no marks" {
  expect drawn(0)[2] == "..........#####."
  expect drawn(2)[2] == ".#####.........."
}
