const paper = Roll { width: 100, dpi: 254, gap: 4, overlap: 10 }

fn pieces_of(width: Side, height: Side) -> List<Piece> {
  from_drawing(0, Area { left: 7, top: 3, width, height }, paper)
}

// How many pieces there are, and whether they're turned.
fn outcome(width: Side, height: Side) -> (Int, Bool) {
  pieces = pieces_of(width, height)
  (pieces.size, pieces[0].is_turned)
}

test outcome {
  100, 100 => (1, false)
  100, 999 => (1, false)
  999, 100 => (1, true)
  101, 101 => (2, false)
  190, 191 => (2, false)
  191, 190 => (2, true)
  280, 200 => (3, false)
  200, 280 => (3, true)
  101, 990 => (11, true)
}

// With their margins and gaps, both ways take 3 * (372 + 28) == 4 * (272 + 28) dots of paper.
test "of two splits that take the same paper, the one with fewer strips is chosen" {
  narrow = Roll { ..paper, width: 103 }
  for (width, height) in [(272, 372), (372, 272)] {
    strips = from_drawing(0, Area { left: 0, top: 0, width, height }, narrow)
    expect strips.size == 3 and strips[0].is_turned == (width > height)
  }
}

test "upright strips go from the left of the scan" {
  expect pieces_of(250, 200).map(piece => (piece.area.left, piece.area.width))
    == [(7, 100), (97, 100), (187, 70)]
}

test "turned strips go from the bottom of the scan" {
  expect pieces_of(200, 250).map(piece => (piece.area.top, piece.area.height))
    == [(153, 100), (63, 100), (3, 70)]
}

type Oversize = Int where 101 <= it <= 1000

test "every strip shows something new, and has room for its marks" (
  width: Oversize,
  height: Oversize,
) {
  strips = pieces_of(width, height)
  for i, piece in strips {
    expect piece.strip == Strip { number: i + 1, count: strips.size, mark_margin: 12 }
    expect piece.width() > paper.overlap and piece.length() == piece.drawing_length() + 24
  }

  expect strips.sum(piece => piece.width()) - (strips.size - 1) * paper.overlap
    == if strips[0].is_turned { height } else { width }
}

// A square is 2 dots, so a label is 18 dots long, and a key of n letters is 12n - 2 wide.
const labeled = Roll { ..paper, dpi: 102, has_labels: true }

fn labeled_pieces(drawing: Size, width: Side, height: Side) -> List<(Text, Int, Int)> {
  from_drawing(drawing, Area { left: 7, top: 3, width, height }, labeled)
    .map(piece => (piece.key(), Int(piece.width()), Int(piece.length())))
}

test "a label lengthens its piece, widens it to its key, and never causes a split" {
  expect labeled_pieces(0, 100, 999) == [("1", 100, 1017)]
  expect labeled_pieces(0, 999, 100) == [("1", 100, 1017)]
  expect labeled_pieces(8, 3, 5) == [("9", 10, 23)]
  expect labeled_pieces(9, 3, 5) == [("10", 22, 23)]
  expect labeled_pieces(6, 101, 101) == [("7:1/2", 100, 143), ("7:2/2", 58, 143)]
}

// Without labels, 4 * (260 + 28) dots is less than 3 * (360 + 28). With them, it's more.
test "each strip's label counts in the direction of a split" {
  area = Area { left: 0, top: 0, width: 360, height: 260 }
  expect from_drawing(0, area, Roll { ..labeled, has_labels: false }).size == 4
  expect from_drawing(0, area, labeled).size == 3
}
