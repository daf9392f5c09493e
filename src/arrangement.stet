// Takes the trimmed drawings to their layout: makes each copy's pieces, has them packed into rows,
// and has those placed on the roll.
import ./geometry { Area }
import ./layout { Layout }
import ./packing
import ./pieces { Copies, NthCopy, Piece }
import ./report
import ./roll { Roll }
import ./scans { Drawing }

// A label's key that's wider than the roll.
pub data WideKey { key: Text }

pub fn arrange(drawings: [Drawing], paper: Roll, count: Copies) -> Layout {
  claim if succeeds { result.paper == paper }

  // It's refused just when a key is wider than the roll.
  claim fails == any index, drawing in drawings {
    drawing.inked_area is some(area) and any number in 1..=count {
      any piece in pieces.from_drawing(index, area, paper, NthCopy { number, count }) {
        piece.key_width > paper.width
      }
    }
  }

  // No piece is handed to packing twice.
  claim before packing.pack(batch, _) { are_distinct(batch) }

  // Every dot that's left after trimming is in some piece of each copy of its drawing on the roll.
  claim every index, drawing in drawings {
    every number in 1..=count, x: Int, y: Int {
      if succeeds and drawing.inked_area is some(area) and area.has(x, y) {
        any row in result.rows {
          any it in row.placements {
            it.piece.drawing == index
              and it.piece.nth_copy.number == number
              and it.piece.area.has(x, y)
          }
        }
      }
    }
  }

  // The pieces are the ones that were made for this paper, so strips keep their overlaps.
  claim every index, drawing in drawings {
    if succeeds and drawing.inked_area is some(area) {
      every number in 1..=count {
        every piece in pieces.from_drawing(index, area, paper, NthCopy { number, count }) {
          is_placed(piece, result)
        }
      }
    }
  }

  // Each piece on the roll is a part of its drawing, and is all of it if that fits either way.
  claim if succeeds {
    every row in result.rows {
      every it in row.placements { is_fair_part(it.piece, drawings, paper) }
    }
  }

  // There's no copy beyond those that were asked for, and each knows how many those are.
  claim if succeeds {
    every row in result.rows {
      every it in row.placements { it.piece.nth_copy.number <= it.piece.nth_copy.count == count }
    }
  }

  batch = make_pieces(drawings, paper, count)
  if batch.first_where(piece => piece.key_width > paper.width) is some(piece) {
    fail WideKey { key: piece.key() }
  }

  names = drawings.map(drawing => report.safe_name(drawing))
  plan = Layout(packing.pack(batch, paper), paper, names)

  // Packing and placing lose none of them.
  prove every piece in batch { is_placed(piece, plan) }
  plan
}

fn make_pieces(drawings: [Drawing], paper: Roll, count: Copies) -> List<Piece> {
  claim are_distinct(result)
  claim every piece in result {
    is_fair_part(piece, drawings, paper)
      and piece.has_room_for_marks(paper)
      and piece.has_room_for_label(paper)
  }

  claim every index, drawing in drawings {
    if drawing.inked_area is some(area) {
      every number in 1..=count {
        every piece in pieces.from_drawing(index, area, paper, NthCopy { number, count }) {
          result.has(piece)
        }
      }
    }
  }

  claim every piece in result {
    drawings.get(piece.drawing)?.inked_area is some(area)
      and piece.nth_copy.number <= piece.nth_copy.count == count
      and pieces.from_drawing(piece.drawing, area, paper, piece.nth_copy).has(piece)
  }

  claim every index, drawing in drawings {
    every number in 1..=count, x: Int, y: Int {
      if drawing.inked_area is some(area) and area.has(x, y) {
        any piece in result {
          piece.drawing == index and piece.nth_copy.number == number and piece.area.has(x, y)
        }
      }
    }
  }

  var batch = List<Piece>()
  for index, drawing in drawings {
    if drawing.inked_area is some(area) { batch.append(make_copies(index, area, paper, count)) }
  }

  batch
}

// Each copy's strips come together and in order, which packing keeps to where it can.
fn make_copies(drawing: Size, area: Area, paper: Roll, count: Copies) -> List<Piece> {
  claim are_distinct(result)
  claim every piece in result {
    piece.drawing == drawing
      and piece.nth_copy.number <= piece.nth_copy.count == count
      and pieces.from_drawing(drawing, area, paper, piece.nth_copy).has(piece)
  }

  claim every number in 1..=count {
    every piece in pieces.from_drawing(drawing, area, paper, NthCopy { number, count }) {
      result.has(piece)
    }
  }

  var batch = List<Piece>()
  for made in 0..count {
    invariant are_distinct(batch) and every piece in batch { piece.nth_copy.number <= made }

    batch.append(pieces.from_drawing(drawing, area, paper, NthCopy { number: made + 1, count }))
  }

  batch
}

// Each is of another drawing or another copy, or is another strip of it.
spec fn are_distinct(batch: [Piece]) -> Bool {
  every j in 0..batch.size, i in 0..j {
    batch[i].drawing != batch[j].drawing
      or batch[i].nth_copy.number != batch[j].nth_copy.number
      or (batch[i].strip is some(a) and batch[j].strip is some(b) and a.number != b.number)
  }
}

spec fn is_placed(piece: Piece, plan: Layout) -> Bool {
  any row in plan.rows {
    any it in row.placements { it.piece.stands_for(piece) }
  }
}

spec fn is_fair_part(piece: Piece, drawings: [Drawing], paper: Roll) -> Bool {
  drawings.get(piece.drawing) is some(drawing)
    and drawing.inked_area is some(area)
    and pieces.is_inside(piece.area, area)
    and (min(area.width, area.height) > paper.width or (piece.area == area and piece.strip is none))
}
