// Sizes and places, counted in dots from the top left.

// The largest width or height of a picture, as in the Netpbm tools.
pub const max_side = 2_147_483_647

pub type Side = Int where 1 <= it <= max_side

// A distance that's within one picture, or across the roll.
pub type Dots = Int where 0 <= it <= max_side

// A rectangle of a scan. Its right and bottom edges are just past its last dots.
pub data Area { left: Dots, top: Dots, width: Side, height: Side }
  where left + width <= max_side, top + height <= max_side

pub fn Area.right(self) -> Int { @left + @width }
pub fn Area.bottom(self) -> Int { @top + @height }

pub spec fn Area.has(self, x: Int, y: Int) -> Bool {
  @left <= x < @left + @width and @top <= y < @top + @height
}

// None is an empty rectangle.
pub spec fn encloses(whole: Area?, part: Area?) -> Bool {
  b = part else return true
  whole is some(a)
    and a.left <= b.left
    and a.top <= b.top
    and b.right() <= a.right()
    and b.bottom() <= a.bottom()
}

// Returns the smallest rectangle that holds both, where none is an empty one.
pub fn enclosing(first: Area?, second: Area?) -> Area? {
  a = first else return second
  b = second else return first
  (left, top) = (min(a.left, b.left), min(a.top, b.top))
  (right, bottom) = (max(a.right(), b.right()), max(a.bottom(), b.bottom()))
  Area { left, top, width: right - left, height: bottom - top }
}
