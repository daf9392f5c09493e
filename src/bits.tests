import random

fn noise(size: Size, seed: Int) -> List<u8> {
  var rng = random.new(seed)
  List.filled_by(size, _ => u8(rng.below(256)))
}

fn has_ink(line: [u8], x: Int) -> Bool { (line[x / 8] >> (7 - x % 8)) & 1 == 1 }

fn add_ink(edit line: [u8], x: Int) { line[x / 8] |= u8(0x80) >> (x % 8) }

// The lines are no longer than they have to be, so that reading or writing past them would panic.
fn check_overlay(at: Size, skip: Size, count: Size, seed: Int) {
  from = noise((skip + count).ceil_div(8), seed)
  var fast = noise((at + count).ceil_div(8), seed + 1)
  var plain = copy fast
  for i in 0..count {
    if has_ink(from, skip + i) { add_ink(edit plain, at + i) }
  }

  overlay(edit fast, at, from, skip, count)
  expect fast == plain
}

test "overlay matches a plain version, for every alignment of a short run" {
  for at in 0..9 {
    for skip in 0..9 {
      for count in 0..26 {
        check_overlay(at, skip, count, at * 1000 + skip * 100 + count)
      }
    }
  }
}

type RunLength = Int where 0 <= it <= 3000

test "overlay matches a plain version on long runs" (
  at: u8,
  skip: u8,
  count: RunLength,
  seed: u32,
) {
  check_overlay(at, skip, count, seed)
}
