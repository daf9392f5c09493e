// Makes each drawing into pieces that fit the roll: the whole drawing, or else overlapping strips.
import ./geometry { Area, Dots, Side }
import ./roll { Roll }

// Strips are numbered from 1, from left to right as they come off the roll.
pub data Strip { number: Side, count: Side, mark_margin: Dots }

pub data Piece {
  // The drawing's position in the batch, and the part of its scan that this piece shows.
  drawing: Size,
  area: Area,
  // Whether it's printed a quarter turn clockwise.
  is_turned: Bool,
  strip: Strip? = none,
}

// The piece's size across the roll.
pub fn Piece.width(self) -> Side {
  if @is_turned { @area.height } else { @area.width }
}

// The size along the roll of the drawing alone.
pub fn Piece.drawing_length(self) -> Side {
  if @is_turned { @area.width } else { @area.height }
}

pub fn Piece.mark_margin(self) -> Dots { @strip?.mark_margin else 0 }

// The piece's size along the roll, with its joining marks.
pub fn Piece.length(self) -> Size { @drawing_length() + 2 * @mark_margin() }

pub fn from_drawing(drawing: Size, area: Area, paper: Roll) -> List<Piece> {
  // A drawing is split only when neither orientation fits the roll.
  claim if area.width <= paper.width or area.height <= paper.width {
    result.size == 1 and result[0].area == area and result[0].strip is none
  }

  // No dot is lost, and every piece is a part of the drawing that fits the roll.
  claim covers(result, area)
  claim every piece in result {
    piece.drawing == drawing and is_inside(piece.area, area) and piece.width() <= paper.width
  }

  upright = Piece { drawing, area, is_turned: false }
  turned = Piece { drawing, area, is_turned: true }
  if upright.width() <= paper.width { return [upright] }
  if turned.width() <= paper.width { return [turned] }

  split(
    if split_cost(turned, paper) < split_cost(upright, paper) { turned } else { upright },
    paper,
  )
}

spec fn covers(pieces: [Piece], area: Area) -> Bool {
  every x: Int, y: Int {
    if area.has(x, y) {
      any piece in pieces { piece.area.has(x, y) }
    }
  }
}

spec fn is_inside(part: Area, whole: Area) -> Bool {
  whole.has(part.left, part.top) and whole.has(part.right() - 1, part.bottom() - 1)
}

// The paper that the strips take if each has a row to itself. Of two ways that take the same, the
// one with fewer joins is better.
fn split_cost(whole: Piece, paper: Roll) -> (i128, Int) {
  require whole.width() > paper.width

  count = strip_count(whole.width(), paper)
  (i128(count) * (whole.drawing_length() + 2 * paper.mark_margin() + paper.gap), count)
}

fn strip_count(width: Side, paper: Roll) -> Side {
  require width > paper.width
  claim (result - 1) * (paper.width - paper.overlap) + paper.overlap < width
  claim result * (paper.width - paper.overlap) + paper.overlap >= width

  (width - paper.overlap).ceil_div(paper.width - paper.overlap)
}

// Every strip but the last is as wide as the roll, which leaves the most room beside the last.
fn split(whole: Piece, paper: Roll) -> List<Piece> {
  require whole.width() > paper.width
  claim covers(result, whole.area)
  claim every piece in result {
    piece.drawing == whole.drawing
      and is_inside(piece.area, whole.area)
      and piece.width() <= paper.width
  }

  count = strip_count(whole.width(), paper)
  var strips = List<Piece>()
  for index in 0..count {
    invariant every x: Int, y: Int {
      column = if whole.is_turned { whole.area.bottom() - 1 - y } else { x - whole.area.left }
      if index > 0
          and whole.area.has(x, y)
          and column < index * (paper.width - paper.overlap) + paper.overlap {
        any piece in strips { piece.area.has(x, y) }
      }
    }

    start = index * (paper.width - paper.overlap)
    area = printed_columns(whole, start, min(start + paper.width, whole.width()))
    strip = Strip { number: index + 1, count, mark_margin: paper.mark_margin() }
    strips.push(Piece { ..whole, area, strip })
  }

  strips
}

// Returns the part of the scan that's printed in a piece's columns from `start` up to `end`. A
// clockwise turn puts the bottom of the scan on the left.
pub fn printed_columns(piece: Piece, start: Int, end: Int) -> Area {
  require 0 <= start < end <= piece.width()

  if piece.is_turned {
    Area { ..piece.area, top: piece.area.bottom() - end, height: end - start }
  } else {
    Area { ..piece.area, left: piece.area.left + start, width: end - start }
  }
}
