// The vector loop that turns squares of 64 by 64 dots a quarter turn clockwise.
//
// A clockwise turn is a transpose of the lines taken from the bottom up. A square's line is one
// 64-bit word, and eight squares that are side by side are turned at once, one in each lane.

// A square's width and height in dots, and the bytes that it takes.
pub const side = 64
pub const square_size = side * side / 8

// A slice is eight squares side by side. These are the bytes in one of its lines, and in all.
pub const slice_line_size = 64
pub const slice_size = 8 * square_size

// The bytes from the start of one line to the start of the next.
pub type Stride = Int where 1 <= it <= 1 << 29

// Eight of a slice's lines, which is few enough to stay in registers.
type Lines = [[u64; 8]; 8]

// Turns each square of the slice at the start of `from`, and puts them in `to` one after another.
// Returns a bit for each square that has ink, with the lowest for the first. If none has, `to`
// holds nothing of use.
//
// Loading little-endian words saves swapping their bytes, but puts dot n in bit n ^ 7. Numbering
// the lines by n ^ 7 as well, both in and out, makes up for that.
pub simd fn turn_slice(from: [u8], stride: Stride, edit to: [u8]) -> u8 {
  require (side - 1) * stride + slice_line_size <= from.size, to.size == slice_size

  // Lines that are 8 apart trade bytes, and each is put where the second half will work on it.
  var ink = [u64(0); 8]
  for first in 0..8 {
    var lines = [[u64(0); 8]; 8]
    for i in 0..8 {
      lines[i] = load_words(from, (56 - 8 * i + first) * stride)
      for lane in 0..8 { ink[lane] |= lines[i][lane] }
    }

    swap_bits(edit lines, 4, 32, 0x0000_0000_ffff_ffff)
    swap_bits(edit lines, 2, 16, 0x0000_ffff_0000_ffff)
    swap_bits(edit lines, 1, 8, 0x00ff_00ff_00ff_00ff)
    for i in 0..8 { store_words(edit to, first * square_size + 64 * i, lines[i]) }
  }

  var inked = u8(0)
  for lane in 0..8 {
    inked |= if ink[lane] != 0 { u8(1) << lane } else { 0 }
  }

  if inked == 0 { return 0 }

  // Neighboring lines trade bits, and then words, which leaves eight of one square's in a vector.
  for group in 0..8 {
    var lines = [[u64(0); 8]; 8], turned = [[u64(0); 8]; 8]
    for i in 0..8 { lines[i] = load_words(to, i * square_size + 64 * group) }
    swap_bits(edit lines, 4, 4, 0x0f0f_0f0f_0f0f_0f0f)
    swap_bits(edit lines, 2, 2, 0x3333_3333_3333_3333)
    swap_bits(edit lines, 1, 1, 0x5555_5555_5555_5555)
    for i in 0..8 { turned[i] = lines[7 - i] }
    swap_words(edit turned, 4)
    swap_words(edit turned, 2)
    swap_words(edit turned, 1)
    for i in 0..8 {
      store_words(edit to, i * square_size + 64 * group, turned[i])
    }
  }

  inked
}

inline fn load_words(from: [u8], at: Size) -> [u64; 8] {
  require at + 64 <= from.size

  var words = [u64(0); 8]
  for lane in 0..8 { words[lane] = from.load_le64(at + 8 * lane) }
  words
}

inline fn store_words(edit to: [u8], at: Size, words: [u64; 8]) {
  require at + 64 <= to.size

  for lane in 0..8 { to.store_le64(at + 8 * lane, words[lane]) }
}

// One step of a transpose. Of two lines that are `step` apart, the first gives its high runs of
// `size` bits for the second's low ones, which are those in `low_runs`.
inline fn swap_bits(edit lines: Lines, step: Int, size: Int, low_runs: u64) {
  for pair in 0..4 {
    i = pair + (pair & ~(step - 1))
    for lane in 0..8 {
      (first, second) = (lines[i][lane], lines[i + step][lane])
      lines[i][lane] = (first & low_runs) | ((second <<% size) & ~low_runs)
      lines[i + step][lane] = ((first >> size) & low_runs) | (second & ~low_runs)
    }
  }
}

// The same, with runs of `step` words.
inline fn swap_words(edit lines: Lines, step: Int) {
  for pair in 0..4 {
    i = pair + (pair & ~(step - 1))
    (first, second) = (copy lines[i], copy lines[i + step])
    for lane in 0..8 {
      lines[i][lane] = if lane & step == 0 { first[lane] } else { second[lane ^ step] }
    }

    for lane in 0..8 {
      lines[i + step][lane] = if lane & step == 0 { first[lane ^ step] } else { second[lane] }
    }
  }
}
