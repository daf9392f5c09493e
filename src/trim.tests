import ./pictures { Picture }

type Width = Int where 1 <= it <= 600
type Height = Int where 1 <= it <= 12

test "trimming takes all of the white margins, and nothing else" (
  width: Width,
  height: Height,
  dots: List<(u16, u8)>,
  lines_at_once: Height,
  padding: Bool,
) {
  var picture = Picture.blank(width, height)
  for (x, y) in dots { picture.blacken(Int(x) % width, Int(y) % height) }

  var trimmer = Trimmer(width)
  for lines in picture.packed(padding).chunks(lines_at_once * pbm.line_size(width)) {
    trimmer.add(lines)
  }

  expect trimmer.inked_area() == picture.inked_area()
}

test "one speck is kept, wherever it is" {
  for x in 0..70 {
    var picture = Picture.blank(70, 3), trimmer = Trimmer(70)
    picture.blacken(x, x % 3)
    trimmer.add(picture.packed(padding: true))
    expect trimmer.inked_area() == Area { left: x, top: x % 3, width: 1, height: 1 }
  }
}

test "padding bits aren't ink" {
  var trimmer = Trimmer(9)
  trimmer.add([0, 0x7f, 0, 0x7f])
  expect trimmer.inked_area() is none
}
