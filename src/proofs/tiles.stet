// How a tile's squares are found from its mask, and how their words reach a band's lines.
part of tiles

proof fn no_bits_between(mask: u64, from: Int, to: Int) {
  require 0 <= from <= to, every k in from..to { not has_bit(mask, k) }
  decreases to - from
  claim bits_below(mask, to) == bits_below(mask, from)

  if from < to { no_bits_between(mask, from, to - 1) }
}

proof fn ones_are_counted(mask: u64, count: Int) {
  require 0 <= count < 64
  claim (mask & ((u64(1) << count) - 1)).count_ones() == bits_below(mask, count)

  if count > 0 {
    ones_are_counted(mask, count - 1)
    prove (mask & ((u64(1) << count) - 1)).count_ones()
        == (mask & ((u64(1) << (count - 1)) - 1)).count_ones() + Int(has_bit(mask, count - 1)) by {
      cases count
    }
  }
}

// Whether `size` bytes of `words` have been added at `to`, and nothing else has changed.
spec fn is_added(after: [u8], before: [u8], to: Int, words: [u8], from: Int, size: Int) -> Bool {
  after.size == before.size
    and (size <= 0 or (0 <= to and to + size <= after.size))
    and every i in 0..after.size {
      after[i]
        == if to <= i < to + size {
          before[i] | (words.get(from + i - to) else 0)
        } else {
          before[i]
        }
    }
}

// Whether each of the first `count` lines has had its word added, and nothing else has changed.
spec fn has_words(
  after: [u8],
  before: [u8],
  stride: Int,
  at: Int,
  words: [u8],
  count: Int,
) -> Bool {
  every k: Int, y: Int {
    if 0 <= k < stride and 0 <= y {
      byte_at(after, stride, k, y)
        == if y < count and at <= k < at + 8 {
          byte_at(before, stride, k, y) | byte_at(words, 8, k - at, y)
        } else {
          byte_at(before, stride, k, y)
        }
    }
  }
}

// Where one of its squares is among the kept ones, and the byte after its last.
spec fn Slice.position(self, row: Int) -> Int { @first_square + bits_below(@inked, row) }
spec fn Slice.end(self) -> Int { @position(8) * square_size }

spec fn Slice.is_black(self, kept: [u8], x: Int, y: Int) -> Bool {
  has_bit(@inked, y / 64) and squares.is_black_in(kept, @position(y / 64), x, y % 64)
}

// Whether it's this tile's part of some lines of `length` dots, turned clockwise.
spec fn Slice.shows(self, kept: [u8], lines: [u8], stride: Int, tile: Int, length: Int) -> Bool {
  every x in 0..64, y in 0..min(side, length - tile * side) {
    @is_black(kept, x, y) == is_black_at(lines, stride, tile * side + y, 63 - x)
  }
}

spec fn is_copy(to: [u8], square: Int, from: [u8], original: Int) -> Bool {
  0 <= square
    and (square + 1) * square_size <= to.size
    and 0 <= original
    and (original + 1) * square_size <= from.size
    and to[square * square_size..(square + 1) * square_size]
      == from[original * square_size..(original + 1) * square_size]
}

proof fn copy_has_same_dots(to: [u8], square: Int, from: [u8], original: Int, x: Int, y: Int) {
  require is_copy(to, square, from, original), 0 <= x < 64, 0 <= y < 64
  claim squares.is_black_in(to, square, x, y) == squares.is_black_in(from, original, x, y)
}

proof fn slice_is_kept(slice: Slice, before: [u8], after: [u8]) {
  require slice.end() <= before.size, before.is_prefix_of(after)
  claim every x in 0..64, y in 0..side {
    slice.is_black(after, x, y) == slice.is_black(before, x, y)
  }
}
