// Prints each cut of the report as a dashed line, along just what's cut.
import ./bits { is_black }
import ./layout { Layout, Row }
import ./roll { Roll }

// Whether this dot of the paper is in the line of one of the row's cuts.
pub spec fn is_cut_line(row: Row, paper: Roll, x: Int, y: Int) -> Bool {
  paper.has_cut_lines
    and x < paper.width
    and (is_in_line(paper, row.end, y, 0, paper.width, x)
      or any index in 0..row.placements.size { is_around_piece(row, index, paper, x, y) })
}

// The same, for the cut on a piece's right and the cut below it.
spec fn is_around_piece(row: Row, index: Int, paper: Roll, x: Int, y: Int) -> Bool {
  it = row.placements.get(index) else return false
  left = row.placements.get(index - 1)?.side_cut else 0
  (it.side_cut < paper.width and is_in_line(paper, it.side_cut, x, row.start, row.end, y))
    or (it.end_cut < row.end and is_in_line(paper, it.end_cut, y, left, it.side_cut, x))
}

// The line is centered on `cut`, with any odd dot before it, and runs from `start` up to `end`.
spec fn is_in_line(paper: Roll, cut: Int, across: Int, start: Int, end: Int, along: Int) -> Bool {
  -paper.line_thickness() <= 2 * (across - cut) + 1 < paper.line_thickness()
    and start <= along < end
    and (along - start) / paper.dash_length() % 2 == 0
}

// Adds whatever part of the row's lines is on the paper's line `y`, which may be in the next row.
pub fn paint(row: Row, paper: Roll, y: Size, edit line: [u8]) {
  proved require paper.has_cut_lines, every it in row.placements { it.side_cut <= paper.width }
  claim every x: Int {
    is_black(line, x) == (is_black(old line, x) or is_cut_line(row, paper, x, y))
  }

  dash = paper.dash_length()
  (before, after) = (paper.line_thickness().ceil_div(2), paper.line_thickness() / 2)
  if row.end - before <= y < row.end + after { paint_dashes(edit line, 0, paper.width, dash) }

  is_level_with_dash = row.start <= y < row.end and (y - row.start) / dash % 2 == 0
  var left: Size = 0
  for index, it in row.placements {
    invariant left == (row.placements.get(index - 1)?.side_cut else 0)
    invariant every x: Int {
      is_black(line, x)
        == (is_black(old line, x)
          or is_in_line(paper, row.end, y, 0, paper.width, x)
          or (x < paper.width and any i in 0..index { is_around_piece(row, i, paper, x, y) }))
    }

    if it.side_cut < paper.width and is_level_with_dash {
      bits.blacken_run(edit line, it.side_cut - before, min(it.side_cut + after, paper.width))
    }

    if it.end_cut < row.end and it.end_cut - before <= y < it.end_cut + after {
      paint_dashes(edit line, left, it.side_cut, dash)
    }

    left = it.side_cut
  }
}

fn paint_dashes(edit line: [u8], start: Size, end: Size, dash: Size) {
  require dash > 0
  claim every x: Int {
    is_black(line, x)
      == (is_black(old line, x) or (start <= x < end and (x - start) / dash % 2 == 0))
  }

  for index in 0..(end - start).ceil_div(2 * dash) {
    invariant every x: Int {
      is_black(line, x)
        == (is_black(old line, x)
          or (start <= x < min(start + 2 * index * dash, end) and (x - start) / dash % 2 == 0))
    }

    left = start + 2 * index * dash
    bits.blacken_run(edit line, left, min(left + dash, end))
  }
}

// Takes any row, and a piece by its row and its position in that row. No line of the one puts a dot
// on the other, so none is on a drawing, a joining mark or a label.
pub proof fn lines_miss_pieces(plan: Layout, row_index: Size, at: (Size, Size), x: Int, y: Int) {
  require row_index < plan.rows.size
  require at.0 < plan.rows.size and at.1 < plan.rows[at.0].placements.size

  claim not (plan.rows[at.0].placements[at.1].has(x, y)
    and is_cut_line(plan.rows[row_index], plan.paper, x, y))
}
