// Makes each drawing into pieces that fit the roll: the whole drawing, or else overlapping strips.
import ./geometry { Area, Dots, Side }
import ./roll { Roll }

// Strips are numbered from 1, from left to right as they come off the roll.
pub data Strip { number: Side, count: Side, mark_margin: Dots }

pub type Copies = Int where 1 <= it <= 99, "has to be from 1 to 99"

// Which of its drawing's copies a piece is part of.
pub data NthCopy { number: Copies = 1, count: Copies = 1 }

// Which part of which drawing a piece shows, which is the same for all of its copies. The parts are
// numbered as strips are, and a drawing that isn't split has just one.
pub data DrawingPart { drawing: Size, number: Side }

pub DrawingPart is Ordered

pub data Piece {
  // The drawing's position in the batch, and the part of its scan that this piece shows.
  drawing: Size,
  area: Area,
  // Whether it's printed a quarter turn clockwise.
  is_turned: Bool,
  strip: Strip? = none,
  nth_copy: NthCopy = NthCopy {},
  // The room for its label, which is the same however it's turned.
  label_length: Dots = 0,
  key_width: Size = 0,
}

// The size across the roll of the drawing alone.
pub fn Piece.drawing_width(self) -> Side {
  if @is_turned { @area.height } else { @area.width }
}

// The piece's size across the roll, with any blank paper that its key needs on the right.
pub fn Piece.width(self) -> Size { max(@drawing_width(), @key_width) }

// The size along the roll of the drawing alone.
pub fn Piece.drawing_length(self) -> Side {
  if @is_turned { @area.width } else { @area.height }
}

pub fn Piece.mark_margin(self) -> Dots { @strip?.mark_margin else 0 }

// The piece's size along the roll, with its label and its joining marks.
pub fn Piece.length(self) -> Size { @label_length + @drawing_length() + 2 * @mark_margin() }

pub fn Piece.drawing_part(self) -> DrawingPart {
  DrawingPart { drawing: @drawing, number: @strip?.number else 1 }
}

// The start of its label, which tells it from every other piece, such as "7" or "7:2/3". For the
// first of several copies, those are "7-1" and "7-1:2/3".
pub fn Piece.key(self) -> Text {
  whole = "{@drawing + 1}{@nth_copy.suffix()}"
  strip = @strip else return whole
  "{whole}:{strip.number}/{strip.count}"
}

// It's equally long for every copy, since they trade numbers after they've been given their room.
fn NthCopy.suffix(self) -> Text {
  if @count == 1 { return "" }
  if @number < 10 <= @count { "-0{@number}" } else { "-{@number}" }
}

// The same piece of another copy, with the room for that copy's key.
pub fn Piece.as_copy(self, nth_copy: NthCopy, paper: Roll) -> Piece {
  Piece { ..self, nth_copy }.with_label_room(paper)
}

fn Piece.with_label_room(self, paper: Roll) -> Piece {
  claim result.has_room_for_label(paper)
  claim result == Piece { ..self, label_length: result.label_length, key_width: result.key_width }

  key_width = if paper.has_labels { paper.text_width(@key().size) } else { 0 }
  Piece { ..self, label_length: paper.label_length(), key_width }
}

// Whether it has just the room that this paper's labels take, which is none if there are none.
pub spec fn Piece.has_room_for_label(self, paper: Roll) -> Bool {
  @label_length == paper.label_length()
    and @key_width == if paper.has_labels { paper.text_width(@key().size) } else { 0 }
}

// Whether its margins are longer than a cross, and it's wide enough for the overlap that holds one.
pub spec fn Piece.has_room_for_marks(self, paper: Roll) -> Bool {
  @strip is none or (@mark_margin() > paper.mark_size() and @drawing_width() > paper.overlap)
}

// Whether this is `piece` as packing may leave it, which turns a whole drawing but never a strip.
pub spec fn Piece.stands_for(self, piece: Piece) -> Bool {
  @drawing == piece.drawing
    and @area == piece.area
    and @strip == piece.strip
    and @nth_copy == piece.nth_copy
    and @label_length == piece.label_length
    and @key_width == piece.key_width
    and (@strip is none or @is_turned == piece.is_turned)
}

// Returns the pieces of one copy. A piece is wider than the roll only if its key is.
pub fn from_drawing(
  drawing: Size,
  area: Area,
  paper: Roll,
  nth_copy: NthCopy = NthCopy {},
) -> List<Piece> {
  // A drawing is split only when neither orientation fits the roll.
  claim if area.width <= paper.width or area.height <= paper.width {
    result.size == 1 and result[0].area == area and result[0].strip is none
  }

  // Otherwise it becomes strips, and each shares exactly the overlap with the one before.
  claim if area.width > paper.width and area.height > paper.width { are_strips(result, paper) }
  claim every piece in result {
    piece.has_room_for_marks(paper) and piece.has_room_for_label(paper)
  }

  // No dot is lost, and every piece is a part of the drawing that fits the roll.
  claim covers(result, area)
  claim every piece in result {
    piece.drawing == drawing
      and piece.nth_copy == nth_copy
      and is_inside(piece.area, area)
      and piece.drawing_width() <= paper.width
  }

  upright = Piece { drawing, area, is_turned: false, nth_copy }.with_label_room(paper)
  turned = Piece { ..upright, is_turned: true }
  if upright.drawing_width() <= paper.width { return [upright] }
  if turned.drawing_width() <= paper.width { return [turned] }

  split(
    if split_cost(turned, paper) < split_cost(upright, paper) { turned } else { upright },
    paper,
  )
}

spec fn covers(pieces: [Piece], area: Area) -> Bool {
  every x: Int, y: Int {
    if area.has(x, y) {
      any piece in pieces { piece.area.has(x, y) }
    }
  }
}

// They're numbered in order, and each goes on from the one before.
spec fn are_strips(strips: [Piece], paper: Roll) -> Bool {
  strips.size >= 2
    and (every i, piece in strips {
      piece.strip is some(strip) and strip.number == i + 1 and strip.count == strips.size
    })
    and every i in 1..strips.size { are_neighbors(strips[i - 1], strips[i], paper) }
}

// As they're printed, the two are level, and the last columns of `left` are the first of `right`.
// Only the last strip is narrower than the roll.
pub spec fn are_neighbors(left: Piece, right: Piece, paper: Roll) -> Bool {
  (a, b) = (left.area, right.area)
  left.strip is some(first)
    and right.strip is some(second)
    and second.number == first.number + 1
    and second.number <= second.count == first.count
    and left.drawing_width() == paper.width
    and (right.drawing_width() == paper.width or second.number == second.count)
    and left.is_turned == right.is_turned
    and left.mark_margin() == right.mark_margin()
    and left.label_length == right.label_length
    and if left.is_turned {
      a.left == b.left and a.width == b.width and b.bottom() - a.top == paper.overlap
    } else {
      a.top == b.top and a.height == b.height and a.right() - b.left == paper.overlap
    }
}

pub spec fn is_inside(part: Area, whole: Area) -> Bool {
  whole.has(part.left, part.top) and whole.has(part.right() - 1, part.bottom() - 1)
}

// The paper that the strips take if each has a row to itself. Of two ways that take the same, the
// one with fewer joins is better.
fn split_cost(whole: Piece, paper: Roll) -> (i128, Int) {
  require whole.drawing_width() > paper.width

  count = strip_count(whole.drawing_width(), paper)
  (i128(count) * (whole.length() + 2 * paper.mark_margin() + paper.gap), count)
}

fn strip_count(width: Side, paper: Roll) -> Side {
  require width > paper.width
  claim (result - 1) * (paper.width - paper.overlap) + paper.overlap < width
  claim result * (paper.width - paper.overlap) + paper.overlap >= width

  (width - paper.overlap).ceil_div(paper.width - paper.overlap)
}

// Every strip but the last is as wide as the roll, which leaves the most room beside the last.
fn split(whole: Piece, paper: Roll) -> List<Piece> {
  require whole.drawing_width() > paper.width
  claim covers(result, whole.area) and are_strips(result, paper)
  claim every piece in result {
    piece.has_room_for_marks(paper) and piece.has_room_for_label(paper)
  }

  claim every piece in result {
    piece.drawing == whole.drawing
      and piece.nth_copy == whole.nth_copy
      and is_inside(piece.area, whole.area)
      and piece.drawing_width() <= paper.width
  }

  count = strip_count(whole.drawing_width(), paper)
  var strips = List<Piece>()
  for index in 0..count {
    // The strips are numbered in order, and all are turned and labeled alike.
    invariant every i, piece in strips {
      piece.strip == Strip { number: i + 1, count, mark_margin: paper.mark_margin() }
        and piece.is_turned == whole.is_turned
        and piece.has_room_for_label(paper)
    }

    invariant if 0 < index < count {
      start = (index - 1) * (paper.width - paper.overlap)
      strips[index - 1].area == printed_columns(whole, start, start + paper.width)
    }

    invariant every x: Int, y: Int {
      column = if whole.is_turned { whole.area.bottom() - 1 - y } else { x - whole.area.left }
      if index > 0
          and whole.area.has(x, y)
          and column < index * (paper.width - paper.overlap) + paper.overlap {
        any piece in strips { piece.area.has(x, y) }
      }
    }

    start = index * (paper.width - paper.overlap)
    area = printed_columns(whole, start, min(start + paper.width, whole.drawing_width()))
    strip = Strip { number: index + 1, count, mark_margin: paper.mark_margin() }

    // Only the last strip is cut short.
    prove index + 1 == count or start + paper.width < whole.drawing_width()
    strips.push(Piece { ..whole, area, strip }.with_label_room(paper))
  }

  strips
}

// Returns the part of the scan that's printed in a piece's columns from `start` up to `end`. A
// clockwise turn puts the bottom of the scan on the left.
pub fn printed_columns(piece: Piece, start: Int, end: Int) -> Area {
  require 0 <= start < end <= piece.drawing_width()

  if piece.is_turned {
    Area { ..piece.area, top: piece.area.bottom() - end, height: end - start }
  } else {
    Area { ..piece.area, left: piece.area.left + start, width: end - start }
  }
}
