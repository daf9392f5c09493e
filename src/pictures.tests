// Plain pictures for the tests, with a Bool for each dot. They share no code with the program.
import random
import ./geometry { Area }

pub data Picture { width: Size, height: Size, dots: List<Bool> }

pub fn Picture.blank(width: Size, height: Size) -> Picture {
  Picture { width, height, dots: List.filled(width * height, false) }
}

// About half of the dots are black.
pub fn Picture.noise(width: Size, height: Size, seed: u8) -> Picture {
  var rng = random.new(seed)
  Picture { width, height, dots: List.filled_by(width * height, _ => rng.below(2) == 1) }
}

// Only a few dots are black, or fewer if some fall on each other.
pub fn Picture.specks(width: Size, height: Size, count: Size, seed: u8) -> Picture {
  var picture = Picture.blank(width, height), rng = random.new(seed)
  for _ in 0..count { picture.blacken(rng.below(width), rng.below(height)) }
  picture
}

pub fn Picture.is_black(self, x: Int, y: Int) -> Bool {
  require 0 <= x < @width

  @dots[y * @width + x]
}

pub fn Picture.blacken(edit self, x: Int, y: Int) {
  require 0 <= x < @width

  @dots[y * @width + x] = true
}

pub fn Picture.inked_area(self) -> Area? {
  columns = List.filled_by(@width, x => x).filter(x => any y in 0..@height { @is_black(x, y) })
  lines = List.filled_by(@height, y => y).filter(y => any x in 0..@width { @is_black(x, y) })
  (left, top) = (try columns.first(), try lines.first())
  Area { left, top, width: (try columns.last()) + 1 - left, height: (try lines.last()) + 1 - top }
}

// Packs the lines as PBM does. `padding` is what goes in the spare bits.
pub fn Picture.packed(self, padding: Bool = false) -> List<u8> {
  var bytes = List<u8>()
  for y in 0..@height {
    for first in 0..@width by 8 {
      var byte = u8(0)
      for x in first..first + 8 {
        byte = byte * 2 + u8(Int(if x < @width { @is_black(x, y) } else { padding }))
      }

      bytes.push(byte)
    }
  }

  bytes
}

pub fn Picture.file(self, padding: Bool = false) -> List<u8> {
  concat(["P4\n{@width} {@height}\n", @packed(padding)])
}

pub fn Picture.crop(self, area: Area) -> Picture {
  var part = Picture.blank(area.width, area.height)
  for y in 0..area.height {
    for x in 0..area.width {
      if @is_black(area.left + x, area.top + y) { part.blacken(x, y) }
    }
  }

  part
}

// The top edge becomes the right edge.
pub fn Picture.turned_clockwise(self) -> Picture {
  var turned = Picture.blank(@height, @width)
  for y in 0..@height {
    for x in 0..@width {
      if @is_black(x, y) { turned.blacken(@height - 1 - y, x) }
    }
  }

  turned
}

// Draws each line, with # for a black dot.
pub fn Picture.drawn(self) -> Text {
  @dots.chunks(@width).map(line => line.map(dot => if dot { "#" } else { "." }).join("")).join("\n")
}

pub fn Picture.trimmed(self) -> Picture { @crop(@inked_area() else panic("it's blank")) }

pub fn Picture.black_count(self) -> Int { @dots.count(is_black => is_black) }
