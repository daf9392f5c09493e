// The vector loops that move packed dots. A line has its leftmost dot in its first byte's top bit.

// Adds `count` dots of `from`, starting with its dot `skip`, to `to` from its dot `at` on. Nothing
// outside those dots is changed or carried over, so neighbors can share a byte.
pub simd fn overlay(edit to: [u8], at: Size, from: [u8], skip: Size, count: Size) {
  require at + count <= to.size * 8, skip + count <= from.size * 8

  head = min((8 - at % 8) % 8, count)
  if head > 0 { to[at / 8] |= few_dots(from, skip, head) >> (at % 8) }

  (first, size) = ((at + head) / 8, (count - head) / 8)
  if size > 0 {
    add_shifted(edit to[first..first + size], from[(skip + head) / 8..], (skip + head) % 8)
  }

  tail = (count - head) % 8
  if tail > 0 {
    to[first + size] |= few_dots(from, skip + count - tail, tail)
  }
}

// Returns a byte that starts with these dots, and is white after them.
inline fn few_dots(from: [u8], skip: Size, count: Int) -> u8 {
  require 0 < count < 8, skip + count <= from.size * 8

  shift = skip % 8
  var byte = from[skip / 8] <<% shift
  if shift + count > 8 { byte |= from[skip / 8 + 1] >> (8 - shift) }
  byte & (u8(0xff) <<% (8 - count))
}

// Shifting bytes is three times as fast as joining each two into a u16 and shifting that.
inline fn add_shifted(edit to: [u8], from: [u8], shift: Int) {
  require 0 <= shift < 8, to.size + Int(shift > 0) <= from.size

  if shift == 0 {
    for i in 0..to.size { to[i] |= from[i] }
  } else {
    for i in 0..to.size { to[i] |= (from[i] <<% shift) | (from[i + 1] >> (8 - shift)) }
  }
}

// A tile is the part of a scan that's turned in one step.
pub const tile_width = 64
pub const tile_height = 256

// The bytes from the start of one line to the start of the next.
pub type Stride = Int where 1 <= it <= 1 << 29

// Turns the tile at the start of `from` a quarter turn clockwise, into the start of `to`.
//
// A clockwise turn is a transpose of the lines taken from the bottom up. The tile is four squares
// of 64 dots, which are transposed side by side, one in each lane of a vector.
//
// Loading little-endian words saves swapping their bytes, but puts dot n in bit n ^ 7. Numbering
// the lines by n ^ 7 as well, both in and out, makes up for that.
pub simd fn turn_tile(from: [u8], from_stride: Stride, edit to: [u8], to_stride: Stride) {
  require (tile_height - 1) * from_stride + tile_width / 8 <= from.size
  require (tile_width - 1) * to_stride + tile_height / 8 <= to.size

  var words = [[u64(0); 4]; 64]
  for i in 0..64 {
    for lane in 0..4 {
      words[i][lane] = from.load_le64((255 - 64 * lane - (i ^ 7)) * from_stride)
    }
  }

  swap_corners(edit words, 32, 0x0000_0000_ffff_ffff)
  swap_corners(edit words, 16, 0x0000_ffff_0000_ffff)
  swap_corners(edit words, 8, 0x00ff_00ff_00ff_00ff)
  swap_corners(edit words, 4, 0x0f0f_0f0f_0f0f_0f0f)
  swap_corners(edit words, 2, 0x3333_3333_3333_3333)
  swap_corners(edit words, 1, 0x5555_5555_5555_5555)

  for i in 0..64 {
    for lane in 0..4 {
      to.store_le64((i ^ 7) * to_stride + 8 * lane, words[i][lane])
    }
  }
}

// In each block of 2 * size by 2 * size bits, swaps the two quarters that are off the diagonal.
// `low_halves` has the low half of each block's bits.
inline fn swap_corners(edit words: [[u64; 4]; 64], size: Int, low_halves: u64) {
  for pair in 0..32 {
    i = pair + (pair & ~(size - 1))
    for lane in 0..4 {
      difference = ((words[i][lane] >> size) ^ words[i + size][lane]) & low_halves
      words[i][lane] ^= difference <<% size
      words[i + size][lane] ^= difference
    }
  }
}
