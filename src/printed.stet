// Says what each dot of the roll should be. Only claims use this, and it knows nothing of bands,
// tiles or cores, so a band that matches it is the same however the work was divided.
import ./layout { Layout, Placement }
import ./marks
import ./scans { Drawing }

// The bytes of each drawing's file.
pub type Files = List<List<u8>>

// Whether all that has been read of the drawings agrees with these files.
pub spec fn were_read_from(drawings: [Drawing], files: Files) -> Bool {
  files.size == drawings.size and every i, drawing in drawings { drawing.scan.is_in(files[i]) }
}

pub spec fn is_black(plan: Layout, drawings: [Drawing], files: Files, x: Int, y: Int) -> Bool {
  any row in plan.rows {
    any it in row.placements {
      is_ink(it, drawings, files, x, y) or marks.is_mark(it, plan.paper, x, y)
    }
  }
}

// Whether the piece has one of its scan's black dots there.
pub spec fn is_ink(
  placement: Placement,
  drawings: [Drawing],
  files: Files,
  x: Int,
  y: Int,
) -> Bool {
  index = placement.piece.drawing
  (scan_x, scan_y) = placement.source(x, y)
  index < drawings.size
    and index < files.size
    and placement.has_drawing(x, y)
    and drawings[index].scan.is_set(files[index], scan_x, scan_y)
}

// The part of `is_black` that comes from turned drawings.
pub spec fn is_turned_ink(plan: Layout, drawings: [Drawing], files: Files, x: Int, y: Int) -> Bool {
  any row in plan.rows {
    any it in row.placements { it.piece.is_turned and is_ink(it, drawings, files, x, y) }
  }
}
