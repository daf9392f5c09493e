// Says what each dot of the roll should be. Only claims use this, and it knows nothing of bands,
// tiles or cores, so a band that matches it is the same however the work was divided.
import ./cut_lines
import ./font
import ./layout { Layout, Placement }
import ./marks
import ./roll { Roll }
import ./scans { Drawing }

// The bytes of each drawing's file.
pub type Files = List<List<u8>>

// Whether all that has been read of the drawings agrees with these files.
pub spec fn were_read_from(drawings: [Drawing], files: Files) -> Bool {
  files.size == drawings.size and every i, drawing in drawings { drawing.scan.is_in(files[i]) }
}

pub spec fn is_black(plan: Layout, drawings: [Drawing], files: Files, x: Int, y: Int) -> Bool {
  is_from_piece(plan, drawings, files, x, y) or is_cut_line(plan, x, y)
}

pub spec fn is_cut_line(plan: Layout, x: Int, y: Int) -> Bool {
  any row in plan.rows { cut_lines.is_cut_line(row, plan.paper, x, y) }
}

pub spec fn is_from_piece(plan: Layout, drawings: [Drawing], files: Files, x: Int, y: Int) -> Bool {
  any row in plan.rows {
    any it in row.placements {
      is_ink(it, drawings, files, x, y)
        or marks.is_mark(it, plan.paper, x, y)
        or is_label(it, plan.paper, x, y)
    }
  }
}

// Whether the piece's label has a black dot there.
pub spec fn is_label(placement: Placement, paper: Roll, x: Int, y: Int) -> Bool {
  font.is_in_text(placement.label, paper.square_size(), x - placement.left, y - placement.top)
}

// Whether the piece has one of its scan's black dots there.
pub spec fn is_ink(
  placement: Placement,
  drawings: [Drawing],
  files: Files,
  x: Int,
  y: Int,
) -> Bool {
  index = placement.piece.drawing
  (scan_x, scan_y) = placement.source(x, y)
  index < drawings.size
    and index < files.size
    and placement.has_drawing(x, y)
    and drawings[index].scan.is_set(files[index], scan_x, scan_y)
}

// The part of `is_black` that comes from turned drawings.
pub spec fn is_turned_ink(plan: Layout, drawings: [Drawing], files: Files, x: Int, y: Int) -> Bool {
  any row in plan.rows {
    any it in row.placements { it.piece.is_turned and is_ink(it, drawings, files, x, y) }
  }
}

// Takes a piece by its row and its position in that row, and any dot of the paper. Within the
// piece, the roll has just what the scan has: no other drawing, mark, label or line gets onto it.
pub proof fn only_its_own_ink(
  plan: Layout,
  drawings: [Drawing],
  files: Files,
  at: (Size, Size),
  x: Int,
  y: Int,
) {
  require at.0 < plan.rows.size and at.1 < plan.rows[at.0].placements.size

  spec placement = plan.rows[at.0].placements[at.1]
  claim if placement.has_drawing(x, y) {
    is_black(plan, drawings, files, x, y) == is_ink(placement, drawings, files, x, y)
  }

  // In the same way, the room for its label has just that, and its margins have just its marks.
  claim if placement.has(x, y) and not placement.has_drawing(x, y) {
    is_black(plan, drawings, files, x, y)
      == if y < placement.label_bottom() {
        is_label(placement, plan.paper, x, y)
      } else {
        marks.is_mark(placement, plan.paper, x, y)
      }
  }

  // A mark is in its own piece's margins, and no other piece has this dot.
  prove every i, row in plan.rows {
    every j, it in row.placements {
      (not marks.is_mark(it, plan.paper, x, y)
          or (it.has(x, y) and not it.has_drawing(x, y) and y >= it.label_bottom()))
        and (not (it.has(x, y) and placement.has(x, y)) or (i, j) == at)
    }
  }

  prove every row in plan.rows {
    every it in row.placements {
      if is_label(it, plan.paper, x, y) { it.has(x, y) and y < it.label_bottom() }
    }
  } by {
    // A label is no wider than its piece.
    label_stays_in_its_room(it, plan.paper, x, y)
  }

  prove every i in 0..plan.rows.size {
    not (placement.has(x, y) and cut_lines.is_cut_line(plan.rows[i], plan.paper, x, y))
  } by {
    // A line stays in the gap.
    cut_lines.lines_miss_pieces(plan, i, at, x, y)
  }
}

// All of a label is on its own piece, which no cut goes through, and above any marks.
pub proof fn label_stays_in_its_room(placement: Placement, paper: Roll, x: Int, y: Int) {
  require placement.is_labeled_for(paper)
  claim if is_label(placement, paper, x, y) { placement.has(x, y) and y < placement.label_bottom() }
}

// Each black dot in a piece's part of its scan has a dot of the paper, and is black there.
pub proof fn no_dot_is_lost(
  plan: Layout,
  drawings: [Drawing],
  files: Files,
  at: (Size, Size),
  scan_x: Int,
  scan_y: Int,
) {
  require at.0 < plan.rows.size and at.1 < plan.rows[at.0].placements.size

  spec placement = plan.rows[at.0].placements[at.1]
  spec index = placement.piece.drawing
  spec place = placement.destination(scan_x, scan_y)
  claim if index < drawings.size == files.size
      and placement.piece.area.has(scan_x, scan_y)
      and drawings[index].scan.is_black(files[index], scan_x, scan_y) {
    0 <= place.0 < plan.paper.width
      and 0 <= place.1 < plan.length()
      and placement.source(place.0, place.1) == (scan_x, scan_y)
      and is_black(plan, drawings, files, place.0, place.1)
  }
}
