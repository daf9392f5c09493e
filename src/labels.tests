import ./geometry { Area, Side }
import ./pieces

// A square is 2 dots, so n letters are 12n - 2 dots wide.
const paper = Roll { width: 400, dpi: 102, gap: 4, overlap: 10, has_labels: true }

fn label(width: Side, name: Str) -> Text {
  text(pieces.from_drawing(6, Area { left: 0, top: 0, width, height: 9 }, paper)[0], name, paper)
}

test label {
  118, "plan.pbm"  => "7 plan.pbm"
  117, "plan.pbm"  => "7 ....pbm"
  70, "plan.pbm"   => "7 ...m"
  69, "plan.pbm"   => "7"
  1, "plan.pbm"    => "7"
  // A name that's shorter than the dots is whole if it fits.
  46, "ab"         => "7 ab"
  45, "ab"         => "7"
  // A character takes one letter, however many bytes it has.
  58, "été"        => "7 ?t?"
  82, "ground/été" => "7 ...t?"
}

test "a strip's key has its place" {
  strips = pieces.from_drawing(6, Area { left: 0, top: 0, width: 800, height: 800 }, paper)
  expect strips.map(strip => text(strip, "site.pbm", paper))
    == ["7:1/3 site.pbm", "7:2/3 site.pbm", "7:3/3"]
}

fn copy_label(side: Side, number: pieces.Copies, count: pieces.Copies) -> Text {
  area = Area { left: 0, top: 0, width: side, height: side }
  text(pieces.from_drawing(6, area, paper, pieces.NthCopy { number, count })[0], "a.pbm", paper)
}

test copy_label {
  400, 1, 1   => "7 a.pbm"
  400, 1, 2   => "7-1 a.pbm"
  400, 9, 9   => "7-9 a.pbm"
  400, 9, 10  => "7-09 a.pbm"
  400, 10, 10 => "7-10 a.pbm"
  800, 2, 3   => "7-2:1/3 a.pbm"
  // The copy is part of the key, so it's never dropped.
  1, 99, 99   => "7-99"
}
