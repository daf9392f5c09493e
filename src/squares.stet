// The vector loop that turns squares of 64 by 64 dots a quarter turn clockwise.
//
// A clockwise turn is a transpose of the lines taken from the bottom up. A square's line is one
// 64-bit word, and eight squares that are side by side are turned at once, one in each lane.
part proofs/squares

import ./bits { has_dot, is_black_at }

// A square's width and height in dots, and the bytes that it takes.
pub const side = 64
pub const square_size = side * side / 8

// A slice is eight squares side by side. These are the bytes in one of its lines, and in all.
pub const slice_line_size = 64
pub const slice_size = 8 * square_size

// The bytes from the start of one line to the start of the next.
pub type Stride = Int where 1 <= it <= 1 << 29

// Eight of a slice's lines, which is few enough to stay in registers.
type Lines = [[u64; 8]; 8]

// Whether the dot at `x` and `y` is black in one of some squares that are stored one after another.
pub spec fn is_black_in(squares: [u8], square: Int, x: Int, y: Int) -> Bool {
  is_black_at(squares, side / 8, x, square * side + y)
}

// Turns each square of the slice at the start of `from`, and puts them in `to` one after another.
// Returns a bit for each square that has ink, with the lowest for the first. If none has, `to`
// holds nothing of use.
//
// Loading little-endian words saves swapping their bytes, but puts dot n in bit n ^ 7. Numbering
// the lines by n ^ 7 as well, both in and out, makes up for that.
pub simd fn turn_slice(from: [u8], stride: Stride, edit to: [u8]) -> u8 {
  require (side - 1) * stride + slice_line_size <= from.size, to.size == slice_size

  // A square's left column, from the bottom up, becomes its top line.
  claim if result != 0 {
    every square in 0..8, x in 0..side, y in 0..side {
      is_black_in(to, square, x, y) == is_black_at(from, stride, square * side + y, side - 1 - x)
    }
  }

  // A square is only called blank if it is.
  claim every square in 0..8, x in 0..side, y in 0..side {
    if is_black_at(from, stride, square * side + x, y) { has_bit(result, square) }
  }

  var ink = [u64(0); 8]
  for first in 0..8 {
    invariant every f in 0..first {
      has_traded_bytes(to, from, stride, f) and has_ink_of(ink, from, stride, f)
    }

    trade_bytes(from, stride, first, edit to, edit ink)
  }

  var inked = u8(0)
  for lane in 0..8 {
    invariant every i in 0..lane { ink[i] == 0 or has_bit(inked, i) }

    inked |= if ink[lane] != 0 { u8(1) << lane } else { 0 }
  }

  prove every square in 0..8, x in 0..side, y in 0..side {
    if is_black_at(from, stride, square * side + x, y) { has_bit(inked, square) }
  } by {
    if ink[square] == 0 { no_ink_is_blank(ink, from, stride, square, x, y) }
  }

  if inked == 0 { return 0 }

  spec halfway = to
  for group in 0..8 {
    invariant every g in 0..group { has_traded_bits(to, halfway, g) }
    invariant every i in 0..slice_size { i / 64 % 8 < group or to[i] == halfway[i] }

    trade_bits(edit to, group)
  }

  prove every square in 0..8, x in 0..side, y in 0..side {
    is_black_in(to, square, x, y) == is_black_at(from, stride, square * side + y, side - 1 - x)
  } by {
    both_trades_turn(from, stride, halfway, to, square, x, y)
  }

  inked
}

// Lines that are 8 apart trade bytes, and each is put where `trade_bits` will work on it.
inline fn trade_bytes(from: [u8], stride: Stride, first: Int, edit to: [u8], edit ink: [u64; 8]) {
  require 0 <= first < 8, (side - 1) * stride + slice_line_size <= from.size, to.size == slice_size
  claim has_traded_bytes(to, from, stride, first) and has_ink_of(ink, from, stride, first)
  claim every i in 0..slice_size { i / square_size == first or to[i] == (old to)[i] }
  claim every lane in 0..8 { ink[lane] != 0 or (old ink)[lane] == 0 }

  var lines = [[u64(0); 8]; 8]
  for i in 0..8 {
    invariant every k in 0..i, lane in 0..8, g in 0..8 {
      byte_of(lines[k][lane], g) == source_byte(from, stride, first, k, lane, g)
    }

    invariant every lane in 0..8 {
      ink[lane] != 0 or ((old ink)[lane] == 0 and every k in 0..i { lines[k][lane] == 0 })
    }

    lines[i] = load_words(from, (56 - 8 * i + first) * stride)
    for lane in 0..8 { ink[lane] |= lines[i][lane] }
  }

  transpose_bytes(edit lines)
  for i in 0..8 { store_words(edit to, first * square_size + 64 * i, lines[i]) }
}

// Neighboring lines trade bits, and then words, which leaves eight of one square's in a vector.
inline fn trade_bits(edit to: [u8], group: Int) {
  require 0 <= group < 8, to.size == slice_size
  claim has_traded_bits(to, old to, group)
  claim every i in 0..slice_size { i / 64 % 8 == group or to[i] == (old to)[i] }

  var lines = [[u64(0); 8]; 8], turned = [[u64(0); 8]; 8]
  for i in 0..8 { lines[i] = load_words(to, i * square_size + 64 * group) }
  prove every i in 0..8, lane in 0..8, k in 0..8 {
    byte_of(lines[i][lane], k) == slice_byte(to, i, group, lane, k)
  }

  transpose_bits(edit lines)
  for i in 0..8 { turned[i] = lines[7 - i] }
  transpose_words(edit turned)
  prove every i in 0..8, lane in 0..8 { turned[i][lane] == lines[7 - lane][i] }
  for i in 0..8 {
    store_words(edit to, i * square_size + 64 * group, turned[i])
  }

  prove every i in 0..8, lane in 0..8, k in 0..8 {
    slice_byte(to, i, group, lane, k) == byte_of(turned[i][lane], k)
  }
}

inline fn load_words(from: [u8], at: Size) -> [u64; 8] {
  require at + 64 <= from.size
  claim every lane in 0..8, k in 0..8 { byte_of(result[lane], k) == from[at + 8 * lane + k] }

  var words = [u64(0); 8]
  for lane in 0..8 { words[lane] = from.load_le64(at + 8 * lane) }
  words
}

inline fn store_words(edit to: [u8], at: Size, words: [u64; 8]) {
  require at + 64 <= to.size
  claim every lane in 0..8, k in 0..8 { to[at + 8 * lane + k] == byte_of(words[lane], k) }
  claim every i in 0..to.size { at <= i < at + 64 or to[i] == (old to)[i] }

  for lane in 0..8 { to.store_le64(at + 8 * lane, words[lane]) }
}

inline fn transpose_bytes(edit lines: Lines) {
  claim every i in 0..8, lane in 0..8, k in 0..8 {
    byte_of(lines[i][lane], k) == byte_of((old lines)[k][lane], i)
  }

  swap_bits(edit lines, 4, 32, 0x0000_0000_ffff_ffff)
  swap_bits(edit lines, 2, 16, 0x0000_ffff_0000_ffff)
  swap_bits(edit lines, 1, 8, 0x00ff_00ff_00ff_00ff)
}

inline fn transpose_bits(edit lines: Lines) {
  claim every i in 0..8, lane in 0..8, k in 0..8, x in 0..8 {
    has_dot(byte_of(lines[i][lane], k), x) == has_dot(byte_of((old lines)[7 - x][lane], k), 7 - i)
  }

  swap_bits(edit lines, 4, 4, 0x0f0f_0f0f_0f0f_0f0f)
  swap_bits(edit lines, 2, 2, 0x3333_3333_3333_3333)
  swap_bits(edit lines, 1, 1, 0x5555_5555_5555_5555)
}

inline fn transpose_words(edit lines: Lines) {
  claim every i in 0..8, lane in 0..8 { lines[i][lane] == (old lines)[lane][i] }

  swap_words(edit lines, 4)
  swap_words(edit lines, 2)
  swap_words(edit lines, 1)
}

// One step of a transpose. Of two lines that are `step` apart, the first gives its high runs of
// `size` bits for the second's low ones, which are those in `low_runs`.
inline fn swap_bits(edit lines: Lines, step: Int, size: Int, low_runs: u64) {
  for pair in 0..4 {
    i = pair + (pair & ~(step - 1))
    for lane in 0..8 {
      (first, second) = (lines[i][lane], lines[i + step][lane])
      lines[i][lane] = (first & low_runs) | ((second <<% size) & ~low_runs)
      lines[i + step][lane] = ((first >> size) & low_runs) | (second & ~low_runs)
    }
  }
}

// The same, with runs of `step` words.
inline fn swap_words(edit lines: Lines, step: Int) {
  for pair in 0..4 {
    i = pair + (pair & ~(step - 1))
    (first, second) = (copy lines[i], copy lines[i + step])
    for lane in 0..8 {
      lines[i][lane] = if lane & step == 0 { first[lane] } else { second[lane ^ step] }
    }

    for lane in 0..8 {
      lines[i + step][lane] = if lane & step == 0 { first[lane ^ step] } else { second[lane] }
    }
  }
}
