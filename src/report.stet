// The report for whoever cuts the paper: its length, where each drawing is, and where to cut.
import printf
import ./layout { Layout, Placement, Row }
import ./roll { Roll }
import ./scans { Drawing }
import ./units { describe }

pub fn text(plan: Layout, drawings: [Drawing]) -> Text {
  dpi = plan.paper.dpi
  var report = "Roll width: {describe(plan.paper.width, dpi)} at {dpi} dpi\n"
  report.add("Paper length: {describe(plan.length(), dpi)}\n")
  for drawing in drawings {
    if drawing.inked_area is none { report.add("Blank, and left out: {safe_name(drawing)}\n") }
  }

  for index, row in plan.rows {
    report.add("\nRow {index + 1}: cut across the roll at {describe(row.end, dpi)}\n")
    for placement in row.placements {
      report.add(place_text(placement, drawings[placement.piece.drawing]))
      if plan.paper.has_labels { report.add("    label: {placement.label}\n") }
      report.add(cuts_text(placement, row, plan.paper))
    }
  }

  report
}

// A file's name could have a line break in it, and pass for a cut.
pub fn safe_name(drawing: Drawing) -> Text { printf.replace_control_chars(drawing.scan.name) }

fn place_text(placement: Placement, drawing: Drawing) -> Text {
  piece = placement.piece
  area = piece.area
  nth = piece.nth_copy
  which = if nth.count > 1 { ", copy {nth.number} of {nth.count}" } else { "" }
  part = if piece.strip is some(strip) { ", strip {strip.number} of {strip.count}" } else { "" }
  turn = if piece.is_turned { "turned clockwise" } else { "upright" }
  "  {safe_name(drawing)}{which}{part}, {turn}\n"
    + "    {area.width} x {area.height} dots from {area.left}, {area.top} in the scan"
    + " to {placement.left}, {placement.drawing_top()} on the roll\n"
}

// Leaves out a cut that would be at the paper's edge.
fn cuts_text(placement: Placement, row: Row, paper: Roll) -> Text {
  var cuts = ""
  if placement.side_cut < paper.width {
    cuts.add("    cut along the row at {describe(placement.side_cut, paper.dpi)} from the left\n")
  }

  if placement.end_cut < row.end {
    distance = describe(placement.end_cut - row.start, paper.dpi)
    cuts.add("    cut off its end at {distance} from the start of the row\n")
  }

  cuts
}
