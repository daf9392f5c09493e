// The vector loop that shifts packed dots. A line has its leftmost dot in its first byte's top bit.

// Whether the line's dot `x` is black. There are none outside the line.
pub spec fn is_black(line: [u8], x: Int) -> Bool {
  0 <= x < 8 * line.size and has_dot(line[x / 8], x % 8)
}

// The same, for the dot `x` of line `y`, where each line starts `stride` bytes after the last.
pub spec fn is_black_at(lines: [u8], stride: Int, x: Int, y: Int) -> Bool {
  x >= 0 and has_dot(byte_at(lines, stride, x / 8, y), x % 8)
}

pub spec fn byte_at(lines: [u8], stride: Int, k: Int, y: Int) -> u8 {
  lines.get(y * stride + k) else 0
}

pub spec fn has_dot(byte: u8, x: Int) -> Bool { 0 <= x < 8 and (byte >> (7 - x)) & 1 == 1 }

inline fn blacken(edit line: [u8], x: Size) {
  claim every i: Int { is_black(line, i) == (is_black(old line, i) or i == x) }

  line[x / 8] |= u8(0x80) >> (x % 8)
}

// Blackens the dots from `start` up to `end`.
pub fn blacken_run(edit line: [u8], start: Size, end: Size) {
  claim every x: Int {
    is_black(line, x) == (is_black(old line, x) or start <= x < end)
  }

  for x in start..end { blacken(edit line, x) }
}

// Adds `count` dots of `from`, starting with its dot `skip`, to `to` from its dot `at` on. Nothing
// outside those dots is changed or carried over, so neighbors can share a byte.
pub simd fn overlay(edit to: [u8], at: Size, from: [u8], skip: Size, count: Size) {
  require at + count <= to.size * 8, skip + count <= from.size * 8
  claim is_overlaid(to, old to, at, from, skip, count)

  head = min((8 - at % 8) % 8, count)
  if head > 0 { to[at / 8] |= few_dots(from, skip, head) >> (at % 8) }

  (first, size) = ((at + head) / 8, (count - head) / 8)
  if size > 0 {
    add_shifted(edit to[first..first + size], from[(skip + head) / 8..], (skip + head) % 8)
  }

  prove is_overlaid(to, old to, at, from, skip, head + 8 * size)

  tail = (count - head) % 8
  if tail > 0 {
    to[first + size] |= few_dots(from, skip + count - tail, tail)
  }
}

pub spec fn is_overlaid(
  after: [u8],
  before: [u8],
  at: Int,
  from: [u8],
  skip: Int,
  count: Int,
) -> Bool {
  every x: Int {
    is_black(after, x)
      == (is_black(before, x) or (at <= x < at + count and is_black(from, skip + x - at)))
  }
}

// Returns a byte that starts with these dots, and is white after them.
inline fn few_dots(from: [u8], skip: Size, count: Int) -> u8 {
  require 0 < count < 8, skip + count <= from.size * 8
  claim every x in 0..8 {
    has_dot(result, x) == (x < count and is_black(from, skip + x))
  }

  shift = skip % 8
  var byte = from[skip / 8] <<% shift
  if shift + count > 8 { byte |= from[skip / 8 + 1] >> (8 - shift) }
  byte & (u8(0xff) <<% (8 - count))
}

// Shifting bytes is three times as fast as joining each two into a u16 and shifting that.
inline fn add_shifted(edit to: [u8], from: [u8], shift: Int) {
  require 0 <= shift < 8, to.size + Int(shift > 0) <= from.size
  claim every x in 0..8 * to.size {
    is_black(to, x) == (is_black(old to, x) or is_black(from, x + shift))
  }

  if shift == 0 {
    for i in 0..to.size { to[i] |= from[i] }
  } else {
    for i in 0..to.size { to[i] |= (from[i] <<% shift) | (from[i + 1] >> (8 - shift)) }
  }
}

// What a change to the lines from `from` up to `to`, as a slice, does to all of the lines.
pub proof fn lines_are_edited(before: [u8], after: [u8], stride: Int, from: Int, to: Int) {
  require stride > 0,
    0 <= from <= to,
    0 <= from * stride <= to * stride <= before.size,
    after.size == before.size
  require every i in 0..after.size { from * stride <= i < to * stride or after[i] == before[i] }

  spec (start, end) = (from * stride, to * stride)
  claim every x in 0..8 * stride, y in from..to {
    is_black_at(before, stride, x, y) == is_black_at(before[start..end], stride, x, y - from)
      and is_black_at(after, stride, x, y) == is_black_at(after[start..end], stride, x, y - from)
  }

  claim every x: Int, y: Int {
    if 0 <= x < 8 * stride and not from <= y < to {
      is_black_at(after, stride, x, y) == is_black_at(before, stride, x, y)
    }
  }
}

// The same, for a change to one line.
pub proof fn line_is_edited(before: [u8], after: [u8], stride: Int, line: Int) {
  require stride > 0,
    0 <= line,
    0 <= line * stride,
    line * stride + stride <= before.size,
    after.size == before.size
  require every i in 0..after.size {
    line * stride <= i < line * stride + stride or after[i] == before[i]
  }

  spec (start, end) = (line * stride, line * stride + stride)
  claim every x in 0..8 * stride {
    is_black_at(before, stride, x, line) == is_black(before[start..end], x)
      and is_black_at(after, stride, x, line) == is_black(after[start..end], x)
  }

  claim every x: Int, y: Int {
    if 0 <= x < 8 * stride and y != line {
      is_black_at(after, stride, x, y) == is_black_at(before, stride, x, y)
    }
  }
}
