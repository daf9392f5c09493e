// The vector loops that turn a square tile of dots a quarter turn clockwise.
//
// A clockwise turn is a transpose of the lines taken from the bottom up. A tile's line is one
// vector of eight 64-bit words, so the tile is 8 by 8 squares of 64 dots. `turn_slice` turns eight
// squares at once, one in each lane, and `join_slices` then moves each square to its place.

// A tile's width and height in dots, and the bytes in one of its lines.
pub const side = 512
pub const line_size = side / 8

// How many of a scan's lines are turned at once, and the bytes that they take in a tile.
pub const slice_height = 64
pub const slice_size = slice_height * line_size

// The bytes from the start of one line to the start of the next.
pub type Stride = Int where 1 <= it <= 1 << 29

// Eight lines, which is few enough to stay in registers.
type Lines = [[u64; 8]; 8]

// Turns the 64 lines at the start of `from`. A tile's first slice is the one from its bottom.
//
// Loading little-endian words saves swapping their bytes, but puts dot n in bit n ^ 7. Numbering
// the lines by n ^ 7 as well, both in and out, makes up for that.
pub simd fn turn_slice(from: [u8], stride: Stride, edit slice: [u8]) {
  require (slice_height - 1) * stride + line_size <= from.size, slice.size == slice_size

  for group in 0..8 {
    var lines = [[u64(0); 8]; 8]
    for i in 0..8 { lines[i] = load_line(from, (56 - 8 * group + i) * stride) }
    swap_bits(edit lines, 4, 4, 0x0f0f_0f0f_0f0f_0f0f)
    swap_bits(edit lines, 2, 2, 0x3333_3333_3333_3333)
    swap_bits(edit lines, 1, 1, 0x5555_5555_5555_5555)
    for i in 0..8 { store_line(edit slice, 8 * group + 7 - i, lines[i]) }
  }

  for first in 0..8 {
    var lines = [[u64(0); 8]; 8]
    for i in 0..8 { lines[i] = load_line(slice, (first + 8 * i) * line_size) }
    swap_bits(edit lines, 4, 32, 0x0000_0000_ffff_ffff)
    swap_bits(edit lines, 2, 16, 0x0000_ffff_0000_ffff)
    swap_bits(edit lines, 1, 8, 0x00ff_00ff_00ff_00ff)
    for i in 0..8 { store_line(edit slice, first + 8 * i, lines[i]) }
  }
}

// Makes eight turned slices into the turned tile's lines.
pub simd fn join_slices(edit tile: [u8]) {
  require tile.size == side * line_size

  for first in 0..slice_height {
    var lines = [[u64(0); 8]; 8]
    for i in 0..8 {
      lines[i] = load_line(tile, (first + slice_height * i) * line_size)
    }

    swap_words(edit lines, 4)
    swap_words(edit lines, 2)
    swap_words(edit lines, 1)
    for i in 0..8 { store_line(edit tile, first + slice_height * i, lines[i]) }
  }
}

inline fn load_line(from: [u8], at: Size) -> [u64; 8] {
  require at + line_size <= from.size

  var line = [u64(0); 8]
  for lane in 0..8 { line[lane] = from.load_le64(at + 8 * lane) }
  line
}

inline fn store_line(edit to: [u8], number: Size, line: [u64; 8]) {
  require (number + 1) * line_size <= to.size

  for lane in 0..8 { to.store_le64(number * line_size + 8 * lane, line[lane]) }
}

// One step of a transpose. Of two lines that are `step` apart, the first gives its high runs of
// `size` bits for the second's low ones, which are those in `low_runs`.
inline fn swap_bits(edit lines: Lines, step: Int, size: Int, low_runs: u64) {
  for pair in 0..4 {
    i = pair + (pair & ~(step - 1))
    for lane in 0..8 {
      (first, second) = (lines[i][lane], lines[i + step][lane])
      lines[i][lane] = (first & low_runs) | ((second <<% size) & ~low_runs)
      lines[i + step][lane] = ((first >> size) & low_runs) | (second & ~low_runs)
    }
  }
}

// The same, with runs of `step` words.
inline fn swap_words(edit lines: Lines, step: Int) {
  for pair in 0..4 {
    i = pair + (pair & ~(step - 1))
    (first, second) = (copy lines[i], copy lines[i + step])
    for lane in 0..8 {
      lines[i][lane] = if lane & step == 0 { first[lane] } else { second[lane ^ step] }
    }

    for lane in 0..8 {
      lines[i + step][lane] = if lane & step == 0 { first[lane ^ step] } else { second[lane] }
    }
  }
}
