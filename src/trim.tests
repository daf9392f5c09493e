import ./pictures { Picture }

type Width = Int where 1 <= it <= 600
type Height = Int where 1 <= it <= 12

fn trimmed(picture: Picture, lines_at_once: Height, padding: Bool) -> Area? {
  line_size = pbm.line_size(picture.width)
  var lines = picture.packed(padding), area: Area? = none
  for top in 0..picture.height by lines_at_once {
    edit part = lines[top * line_size..min(top + lines_at_once, picture.height) * line_size]
    area = geometry.enclosing(area, inked_area(edit part, picture.width, top))
  }

  area
}

test "trimming takes all of the white margins, and nothing else" (
  width: Width,
  height: Height,
  dots: List<(u16, u8)>,
  lines_at_once: Height,
  padding: Bool,
) {
  var picture = Picture.blank(width, height)
  for (x, y) in dots { picture.blacken(Int(x) % width, Int(y) % height) }

  expect trimmed(picture, lines_at_once, padding) == picture.inked_area()
}

test "one speck is kept, wherever it is" {
  width = each(70, 256, 523)
  for x in 0..width {
    var picture = Picture.blank(width, 3)
    picture.blacken(x, x % 3)
    expect trimmed(picture, 3, true) == Area { left: x, top: x % 3, width: 1, height: 1 }
  }
}

test "padding bits aren't ink" {
  var lines: List<u8> = [0, 0x7f, 0, 0x7f]
  expect inked_area(edit lines, 9, 0) is none
}
