import io
import system { FakeDisk }
import ./geometry { Area }
import ./pictures { Picture }

with Fs, Disk, FileInfo, FileControl = FakeDisk.new()

fn saved(scan: Picture) -> Drawing {
  io.save("a.pbm", scan.file(padding: true))
  scans.trim_all(scans.find("a.pbm", "a.pbm"))[0]
}

fn check_piece(scan: Picture, area: Area, is_turned: Bool, budget: Size) {
  drawing = saved(scan)
  piece = Piece { drawing: 0, area, is_turned }
  var window = Window(piece, budget)
  size = pbm.line_size(piece.width())
  var lines = List.filled(piece.length() * size, u8(0))
  for y in 0..piece.length() { window.paint(drawing, y, edit lines.chunk(y, size), 0) }

  part = scan.crop(area)
  expect lines == (if is_turned { part.turned_clockwise() } else { part }).packed()
}

type Margin = Int where 0 <= it <= 17
type Extent = Int where 1 <= it <= 140

test "a window shows its piece dot for dot, whatever its size" (
  left: Margin,
  top: Margin,
  spare: Margin,
  width: Extent,
  height: Extent,
  is_turned: Bool,
  budget: u16,
) {
  scan = Picture.noise(left + width + spare, top + height + spare, 1)
  check_piece(scan, Area { left, top, width, height }, is_turned, budget)
}

test "pieces that end at the edges of tiles" {
  (width, height) = each((61, 255), (64, 256), (62, 257), (131, 513))
  area = Area { left: 3, top: 1, width, height }
  check_piece(Picture.noise(width + 3, height + 1, 2), area, true, each(0, 1 << 20))
}

test "a narrow piece of a scan that's so wide that each line is read by itself" {
  area = Area { left: 20_003, top: 1, width: 70, height: 3 }
  check_piece(Picture.noise(40_000, 5, 3), area, each(false, true), 1000)
}

test "a piece of a scan that takes several reads" {
  // Each line has one dot, and lines of 1,000 bytes fill a read after 263 of them.
  var file = concat(["P4 8000 600 "])
  for y in 0..600 {
    file.append(List.filled_by(1000, i => if i == y { u8(0x80) } else { 0 }))
  }

  io.save("a.pbm", file)
  drawing = scans.trim_all(scans.find("a.pbm", "a.pbm"))[0]
  area = Area { left: 0, top: 0, width: 599 * 8 + 1, height: 600 }
  expect drawing.inked_area == area

  var window = Window(Piece { drawing: 0, area, is_turned: false }, 1 << 20)
  for y in 0..600 {
    var line = List.filled(600, u8(0))
    window.paint(drawing, y, edit line, 0)
    expect line == file[12 + y * 1000..][..600]
  }
}

test "a scan that has changed since it was trimmed is refused" {
  drawing = saved(Picture.noise(8, 8, 4))
  io.save("a.pbm", Picture.noise(8, 8, 5).file())
  area = Area { left: 0, top: 0, width: 8, height: 8 }
  var window = Window(Piece { drawing: 0, area, is_turned: each(false, true) }, 0), line = [u8(0)]
  expect window.paint(drawing, 0, edit line, 0) fails io.Error { reason: :changed, .. }
}
