import random

fn turned(from: [u8], stride: Stride) -> List<u8> {
  var tile = List.filled(side * line_size, u8(0xa5))
  for slice in 0..8 {
    turn_slice(
      from[(7 - slice) * slice_height * stride..],
      stride,
      edit tile.chunk(slice, slice_size),
    )
  }

  join_slices(edit tile)
  tile
}

fn plain_turned(from: [u8], stride: Stride) -> List<u8> {
  var tile = List.filled(side * line_size, u8(0))
  for y in 0..side {
    for x in 0..side {
      dot = (from[(side - 1 - x) * stride + y / 8] >> (7 - y % 8)) & 1
      tile[y * line_size + x / 8] |= dot << (7 - x % 8)
    }
  }

  tile
}

// The input is no longer than it has to be, so that reading past it would panic.
test "turning a tile matches a plain version, even if its lines overlap" (spare: u8, seed: u32) {
  stride = 1 + Int(spare)
  var rng = random.new(seed)
  from = List.filled_by((side - 1) * stride + line_size, _ => u8(rng.below(256)))
  expect turned(from, stride) == plain_turned(from, stride)
}

test "a clockwise turn takes the top left corner to the top right" {
  var from = List.filled(side * line_size, u8(0))
  from[0] = 0x80
  tile = turned(from, line_size)
  expect tile[line_size - 1] == 1 and tile.count(byte => byte != 0) == 1
}
