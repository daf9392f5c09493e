import random

fn noise(size: Size, seed: Int) -> List<u8> {
  var rng = random.new(seed)
  List.filled_by(size, _ => u8(rng.below(256)))
}

fn is_black(line: [u8], x: Int) -> Bool { (line[x / 8] >> (7 - x % 8)) & 1 == 1 }

fn blacken(edit line: [u8], x: Int) { line[x / 8] |= u8(0x80) >> (x % 8) }

// The lines are no longer than they have to be, so that reading or writing past them would panic.
fn check_overlay(at: Size, skip: Size, count: Size, seed: Int) {
  from = noise((skip + count).ceil_div(8), seed)
  var fast = noise((at + count).ceil_div(8), seed + 1)
  var plain = copy fast
  for i in 0..count {
    if is_black(from, skip + i) { blacken(edit plain, at + i) }
  }

  overlay(edit fast, at, from, skip, count)
  expect fast == plain
}

test "overlay matches a plain version, for every alignment of a short run" {
  for at in 0..9 {
    for skip in 0..9 {
      for count in 0..26 {
        check_overlay(at, skip, count, at * 1000 + skip * 100 + count)
      }
    }
  }
}

type RunLength = Int where 0 <= it <= 3000

test "overlay matches a plain version on long runs" (
  at: u8,
  skip: u8,
  count: RunLength,
  seed: u32,
) {
  check_overlay(at, skip, count, seed)
}

test "turn_tile matches a plain version, and leaves the bytes between its lines alone" (
  from_spare: u8,
  to_spare: u8,
  seed: u32,
) {
  (from_stride, to_stride) = (8 + Int(from_spare), 32 + Int(to_spare))
  from = noise(255 * from_stride + 8, seed)
  var fast = noise(63 * to_stride + 32, Int(seed) + 1)
  var plain = copy fast
  for y in 0..64 {
    edit line = plain[y * to_stride..y * to_stride + 32]
    line.fill(0)
    for x in 0..256 {
      if is_black(from[(255 - x) * from_stride..], y) { blacken(edit line, x) }
    }
  }

  turn_tile(from, from_stride, edit fast, to_stride)
  expect fast == plain
}

test "a clockwise turn takes the top left corner to the top right" {
  var from = List.filled(256 * 8, u8(0)), to = List.filled(64 * 32, u8(0))
  from[0] = 0x80
  turn_tile(from, 8, edit to, 32)
  expect to[31] == 1 and to.count(byte => byte != 0) == 1
}
