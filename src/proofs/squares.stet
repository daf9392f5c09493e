// Where each half of `turn_slice` leaves the dots, and why the two make a turn.
part of squares

// A byte of one of the lines that are 8 apart, with `k` counting them from the bottom.
spec fn source_byte(from: [u8], stride: Int, first: Int, k: Int, lane: Int, group: Int) -> u8 {
  from.get((56 - 8 * k + first) * stride + 8 * lane + group) else 0
}

spec fn slice_byte(slice: [u8], square: Int, group: Int, lane: Int, k: Int) -> u8 {
  slice.get(square * square_size + 64 * group + 8 * lane + k) else 0
}

spec fn has_traded_bytes(to: [u8], from: [u8], stride: Int, first: Int) -> Bool {
  every group in 0..8, lane in 0..8, k in 0..8 {
    slice_byte(to, first, group, lane, k) == source_byte(from, stride, first, k, lane, group)
  }
}

// A lane of `ink` is only 0 if its square is blank in every eighth line from `first` on.
spec fn has_ink_of(ink: [u64; 8], from: [u8], stride: Int, first: Int) -> Bool {
  every group in 0..8, lane in 0..8, k in 0..8 {
    ink[lane] != 0 or source_byte(from, stride, first, k, lane, group) == 0
  }
}

spec fn has_traded_bits(after: [u8], before: [u8], group: Int) -> Bool {
  every square in 0..8, lane in 0..8, k in 0..8, x in 0..8 {
    has_dot(slice_byte(after, square, group, lane, k), x)
      == has_dot(slice_byte(before, 7 - x, group, square, k), lane)
  }
}

proof fn both_trades_turn(
  from: [u8],
  stride: Int,
  halfway: [u8],
  to: [u8],
  square: Int,
  x: Int,
  y: Int,
) {
  require 0 <= square < 8, 0 <= x < side, 0 <= y < side
  require has_traded_bytes(halfway, from, stride, 7 - x % 8), has_traded_bits(to, halfway, y / 8)
  claim is_black_in(to, square, x, y) == is_black_at(from, stride, square * side + y, side - 1 - x)

  prove is_black_in(to, square, x, y) == has_dot(slice_byte(to, square, y / 8, y % 8, x / 8), x % 8)
}

proof fn no_ink_is_blank(ink: [u64; 8], from: [u8], stride: Int, square: Int, x: Int, y: Int) {
  require 0 <= square < 8, 0 <= x < side, 0 <= y < side
  require has_ink_of(ink, from, stride, y % 8), ink[square] == 0
  claim not is_black_at(from, stride, square * side + x, y)

  k = 7 - y / 8
  prove source_byte(from, stride, y % 8, k, square, x / 8) == 0
}
