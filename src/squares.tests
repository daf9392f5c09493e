import random

fn plain_turned(from: [u8], stride: Stride, square: Int) -> List<u8> {
  var turned = List.filled(square_size, u8(0))
  for y in 0..side {
    for x in 0..side {
      dot = (from[(side - 1 - x) * stride + 8 * square + y / 8] >> (7 - y % 8)) & 1
      turned[8 * y + x / 8] |= dot << (7 - x % 8)
    }
  }

  turned
}

fn check_slice(from: [u8], stride: Stride) {
  var to = List.filled(slice_size, u8(0xa5))
  inked = turn_slice(from, stride, edit to)
  for square in 0..8 {
    plain = plain_turned(from, stride, square)
    expect ((inked >> square) & 1 == 1) == plain.any(byte => byte != 0)
    if inked != 0 { expect to.chunk(square, square_size) == plain }
  }
}

// The input is no longer than it has to be, so that reading past it would panic.
test "turning a slice matches a plain version, even if its lines overlap" (spare: u8, seed: u32) {
  stride = 1 + Int(spare)
  var rng = random.new(seed)
  check_slice(
    List.filled_by((side - 1) * stride + slice_line_size, _ => u8(rng.below(256))),
    stride,
  )
}

test "a square has ink if it has even one dot" (dots: List<u16>) {
  var from = List.filled(slice_size, u8(0))
  for dot in dots.first_items(6) { from[Int(dot) / 8 % slice_size] |= u8(1) << (dot % 8) }
  check_slice(from, slice_line_size)
}

test "a clockwise turn takes the top left corner to the top right" {
  var from = List.filled(slice_size, u8(0)), to = List.filled(slice_size, u8(0))
  from[0] = 0x80
  expect turn_slice(from, slice_line_size, edit to) == 1
  expect to[7] == 1 and to.count(byte => byte != 0) == 1
}
