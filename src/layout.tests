import ./geometry { Area, Side }

const paper = Roll { width: 100, dpi: 254, gap: 5, overlap: 10 }

fn piece(width: Side, height: Side) -> Piece {
  Piece { drawing: 0, area: Area { left: 0, top: 0, width, height }, is_turned: false }
}

fn places(row: Row) -> List<(Int, Int, Int, Int)> {
  row.placements.map(it => (it.left, it.top, it.side_cut, it.end_cut))
}

test "cuts run down the middle of the gaps" {
  layout = Layout([[piece(30, 20), piece(64, 50)], [piece(10, 10)]], paper, names: [])
  expect places(layout.rows[0]) == [(0, 2, 33, 25), (35, 2, 100, 55)]
  expect places(layout.rows[1]) == [(0, 57, 13, 70)]
  expect layout.rows[0].end == 55 and layout.length() == 70
}

test "a row is long enough for a strip's marks" {
  strip = Piece { ..piece(100, 200), strip: pieces.Strip { number: 1, count: 2, mark_margin: 12 } }
  expect Layout([[strip]], paper, names: []).length() == 229
}

test "no pieces take no paper" { expect Layout([], paper, names: []).length() == 0 }
