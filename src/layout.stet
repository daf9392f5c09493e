// Gives each piece its place on the roll, and works out the cuts. Places are in dots from the
// roll's left edge and from the start of the paper, and a cut at n runs between the dots n - 1 and
// n.
import ./labels
import ./pieces { Piece }
import ./roll { Roll }

pub data Placement {
  piece: Piece,
  left: Size,
  top: Size,
  // The cut on the piece's right, which runs the length of its row. It may be the roll's edge.
  side_cut: Size,
  // The cut below the piece, once it's apart from its neighbors. It may be the end of the row.
  end_cut: Size,
  // The text that's printed above it. It's empty if the paper has no labels.
  label: Text,
}

// Whether it has a label just if the paper does, and that's its own and fits the room for it.
pub spec fn Placement.is_labeled_for(self, paper: Roll) -> Bool {
  @piece.has_room_for_label(paper)
    and if paper.has_labels {
      labels.is_label_for(@label, @piece, paper)
    } else {
      @label.is_empty()
    }
}

pub fn Placement.right(self) -> Int { @left + @piece.width() }
pub fn Placement.bottom(self) -> Int { @top + @piece.length() }

// The label comes first, then any margin for joining marks, and then the drawing.
pub fn Placement.label_bottom(self) -> Int { @top + @piece.label_length }
pub fn Placement.drawing_top(self) -> Int { @label_bottom() + @piece.mark_margin() }
pub fn Placement.drawing_right(self) -> Int { @left + @piece.drawing_width() }

// The paper between two cuts across the whole roll. Its pieces stand side by side.
pub type Row {
  pub readonly start: Size,
  pub readonly end: Size,
  pub readonly placements: List<Placement>,
}
  claim @start <= @end
  claim every it in @placements {
    @start <= it.top and it.bottom() <= it.end_cut <= @end and it.right() <= it.side_cut
  }
  claim every j in 0..@placements.size, i in 0..j { @placements[i].side_cut <= @placements[j].left }

pub type Layout { pub readonly paper: Roll, pub readonly rows: List<Row> }
  claim every j in 0..@rows.size, i in 0..j { @rows[i].end <= @rows[j].start }
  // Nothing runs off the roll, and a strip has room for the marks that this paper gets.
  claim every row in @rows {
    every it in row.placements {
      it.right() <= it.side_cut <= @paper.width and it.piece.has_room_for_marks(@paper)
    }
  }
  claim every row in @rows {
    every it in row.placements { it.is_labeled_for(@paper) }
  }
  claim every row in @rows { row.keeps_gap(@paper) }

// Whether there's half a gap between each piece and the cuts around it, with any odd dot after it.
pub spec fn Row.keeps_gap(self, paper: Roll) -> Bool {
  (before, after) = (paper.gap / 2, paper.gap - paper.gap / 2)
  (every it in @placements {
    it.top == @start + before
      and it.end_cut == it.bottom() + after
      and it.side_cut == min(it.right() + after, paper.width)
  })
    and every j in 0..@placements.size, i in 0..j {
      @placements[i].side_cut + before <= @placements[j].left
    }
}

// Each list of pieces becomes a row, and has to fit the roll with a gap between neighbors. If the
// paper has labels, `names` needs one for each drawing. Otherwise it isn't read.
pub fn Layout.new(groups: [List<Piece>], paper: Roll, names: [Text]) -> Layout {
  proved require every group in groups {
    every piece in group {
      piece.has_room_for_marks(paper) and piece.has_room_for_label(paper)
    }
  }

  claim result.paper == paper and result.rows.size == groups.size
  claim every i in 0..groups.size { holds(result.rows[i], groups[i]) }

  var rows = List<Row>(), start: Size = 0
  for group in groups {
    row = Row(group, start, paper, names)
    start = row.end
    rows.push(row)
  }

  Layout { paper, rows }
}

// How much paper is used.
pub fn Layout.length(self) -> Size {
  claim every row in @rows { row.end <= result }
  claim result == 0 or any row in @rows { row.end == result }

  @rows.last()?.end else 0
}

// Half of the gap is kept on each side of a cut, including the two ends of the paper.
fn Row.new(group: [Piece], start: Size, paper: Roll, names: [Text]) -> Row {
  proved require every piece in group { piece.has_room_for_label(paper) }
  claim result.start == start and holds(result, group) and result.keeps_gap(paper)
  claim every it in result.placements { it.side_cut <= paper.width and it.is_labeled_for(paper) }

  (before, after) = (paper.gap / 2, paper.gap - paper.gap / 2)
  top = start + before
  var placements = List<Placement>(), left: Size = 0, end = start
  for piece in group {
    right = left + piece.width()
    if right > paper.width {
      panic("the pieces that were chosen for a row don't fit the roll")
    }

    end_cut = top + piece.length() + after
    side_cut = min(right + after, paper.width)
    label = if paper.has_labels { labels.text(piece, names[piece.drawing], paper) } else { "" }
    placements.push(Placement { piece, left, top, side_cut, end_cut, label })
    end = max(end, end_cut)
    left = right + paper.gap
  }

  Row { start, end, placements }
}

spec fn holds(row: Row, group: [Piece]) -> Bool {
  row.placements.size == group.size
    and every i in 0..group.size { row.placements[i].piece == group[i] }
}

// Whether the dot is part of the piece, with the room for its label and its joining marks.
pub spec fn Placement.has(self, x: Int, y: Int) -> Bool {
  @left <= x < @left + @piece.width() and @top <= y < @top + @piece.length()
}

// The same, without that room.
pub spec fn Placement.has_drawing(self, x: Int, y: Int) -> Bool {
  @left <= x < @drawing_right() and @drawing_top() <= y < @bottom() - @piece.mark_margin()
}

// The dot of the scan that belongs at this dot of the paper.
pub spec fn Placement.source(self, x: Int, y: Int) -> (Int, Int) {
  (across, along) = (x - @left, y - @drawing_top())
  area = @piece.area
  if @piece.is_turned {
    (area.left + along, area.bottom() - 1 - across)
  } else {
    (area.left + across, area.top + along)
  }
}

// Where this dot of the scan belongs on the paper.
pub spec fn Placement.destination(self, x: Int, y: Int) -> (Int, Int) {
  (area, top) = (@piece.area, @drawing_top())
  if @piece.is_turned {
    (@left + area.bottom() - 1 - y, top + x - area.left)
  } else {
    (@left + x - area.left, top + y - area.top)
  }
}

// Takes two pieces, each by its row and its position in that row, and any dot of the paper.
pub proof fn pieces_are_safe(layout: Layout, a: (Size, Size), b: (Size, Size), x: Int, y: Int) {
  require a.0 < layout.rows.size and a.1 < layout.rows[a.0].placements.size
  require b.0 < layout.rows.size and b.1 < layout.rows[b.0].placements.size

  spec first = layout.rows[a.0].placements[a.1]
  spec second = layout.rows[b.0].placements[b.1]

  // No dot of the paper belongs to two pieces.
  claim if first.has(x, y) and second.has(x, y) { a == b }

  // No cut has dots of one piece on both sides. A row's cut crosses the whole roll, a side cut runs
  // the length of its own row, and an end cut crosses only its own piece's paper.
  claim not (first.has(x, layout.rows[b.0].end - 1) and first.has(x, layout.rows[b.0].end))
  claim if a.0 == b.0 {
    not (first.has(second.side_cut - 1, y) and first.has(second.side_cut, y))
  }

  claim not (first.has(x, first.end_cut - 1) and first.has(x, first.end_cut))
}

// Every cut is on the paper, and so is every dot of a piece and its margins.
pub proof fn all_is_on_the_paper(layout: Layout, row_index: Size, index: Size, x: Int, y: Int) {
  require row_index < layout.rows.size and index < layout.rows[row_index].placements.size

  spec row = layout.rows[row_index]
  spec it = row.placements[index]
  claim 0 < it.side_cut <= layout.paper.width
  claim row.start < it.end_cut <= row.end <= layout.length()
  claim if it.has(x, y) { 0 <= x < layout.paper.width and 0 <= y < layout.length() }
}

// A piece is never scaled or mirrored, and leaves out no dot of its area.
pub proof fn pieces_are_true_copies(placement: Placement, x: Int, y: Int) {
  claim placement.has_drawing(x, y)
    == placement.piece.area.has(placement.source(x, y).0, placement.source(x, y).1)

  // A step right on the paper is a step of one dot in the scan, and a step down is a quarter turn
  // clockwise from that, as it is on the paper.
  spec here = placement.source(x, y)
  spec right = (placement.source(x + 1, y).0 - here.0, placement.source(x + 1, y).1 - here.1)
  claim right.0.abs() + right.1.abs() == 1
  claim placement.source(x, y + 1) == (here.0 - right.1, here.1 + right.0)
}
