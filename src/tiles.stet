// Holds turned dots until their bands are painted. A tile is 8 by 8 squares, and keeps only those
// that have ink, since most of a line drawing is blank.
part proofs/tiles

import ./bits { byte_at, is_black_at }
import ./squares { Stride, slice_line_size, slice_size, square_size }

// A tile's width and height in dots, and the bytes in one of its lines.
pub const side = 8 * squares.side
pub const line_size = side / 8

// Only the roll's lines from `top` up to `bottom` are painted from it.
pub type Tile {
  pub readonly top: Size,
  pub readonly bottom: Size,
  // Where its first square is on the roll. That may be above `top`, and even above the roll.
  first_line: Int,
  first_byte: Size,
  // A bit for each square that's kept, row by row from the lowest bit, and those squares in order.
  inked: u64,
  squares: List<u8>,
}
  claim @first_line <= @top and @bottom <= @first_line + side

// Whether the tile has a black dot at this dot of the roll.
pub spec fn Tile.is_black(self, x: Int, y: Int) -> Bool {
  (across, down) = (x - 8 * @first_byte, y - @first_line)
  @top <= y < @bottom
    and 0 <= across < side
    and is_kept_black(@inked, @squares, 8 * (down / 64) + across / 64, across % 64, down % 64)
}

spec fn is_kept_black(inked: u64, kept: [u8], square: Int, x: Int, y: Int) -> Bool {
  has_bit(inked, square) and squares.is_black_in(kept, bits_below(inked, square), x, y)
}

// How many of the mask's lowest `count` bits are set.
spec fn bits_below(mask: u64, count: Int) -> Int {
  claim 0 <= result <= max(count, 0)

  if count <= 0 { 0 } else { bits_below(mask, count - 1) + Int(has_bit(mask, count - 1)) }
}

// The most bytes that a tile of its length takes, which is what it counts as.
pub fn Tile.memory(self) -> Size { (@bottom - @top) * line_size }

// Adds whatever part of the tile is in the band, which starts with the roll's line `band_top`.
pub fn Tile.paint(self, edit band: [u8], band_top: Size, stride: Stride) {
  spec count = (old band).size / stride
  claim every x in 0..8 * stride, y in 0..count {
    is_black_at(band, stride, x, y)
      == (is_black_at(old band, stride, x, y) or @is_black(x, band_top + y))
  }

  end = min(@bottom, band_top + band.size / stride)
  var top: Int = max(@top, band_top)
  while top < end {
    invariant top >= max(@top, band_top)
    invariant every x in 0..8 * stride, y in 0..count {
      is_black_at(band, stride, x, y)
        == (is_black_at(old band, stride, x, y)
          or (band_top + y < top and @is_black(x, band_top + y)))
    }

    row = (top - @first_line) / squares.side
    bottom = min(@first_line + (row + 1) * squares.side, end)
    spec before = band
    (from, to) = (top - band_top, bottom - band_top)
    @paint_row(row, top, bottom - top, edit band[from * stride..to * stride], stride)
    proof bits.lines_are_edited(before, band, stride, from, to)
    top = bottom
  }
}

// Adds `count` lines from one row of squares, starting with the roll's line `top`.
inline fn Tile.paint_row(self, row: Int, top: Int, count: Int, edit lines: [u8], stride: Stride) {
  proved require 0 <= row < 8,
    @top <= top,
    0 < count,
    top + count <= @bottom,
    lines.size == count * stride
  proved require 64 * row <= top - @first_line, top + count - @first_line <= 64 * (row + 1)
  claim every x in 0..8 * stride, y in 0..count {
    is_black_at(lines, stride, x, y)
      == (is_black_at(old lines, stride, x, y) or @is_black(x, top + y))
  }

  skip = top - @first_line - row * squares.side
  var index = count_bits_below(@inked, 8 * row)
  var columns = u8.wrap(@inked >> (8 * row))
  spec var done = 0
  while columns != 0 {
    invariant 0 <= done <= 8 and index == bits_below(@inked, 8 * row + done)
    invariant every k in 0..8 {
      has_bit(columns, k) == (k >= done and has_bit(@inked, 8 * row + k))
    }

    invariant every x in 0..8 * stride, y in 0..count {
      is_black_at(lines, stride, x, y)
        == (is_black_at(old lines, stride, x, y)
          or (x < 8 * @first_byte + 64 * done and @is_black(x, top + y)))
    }

    column = columns.trailing_zeros()
    prove done <= column < 8 and has_bit(@inked, 8 * row + column)
    proof no_bits_between(@inked, 8 * row + done, 8 * row + column)
    words = @squares.chunk(index, square_size)[8 * skip..8 * (skip + count)]

    // The squares that were passed over are the blank ones.
    prove every x in 8 * @first_byte + 64 * done..8 * @first_byte + 64 * column, y in 0..count {
      not @is_black(x, top + y)
    }

    paint_words(edit lines, stride, @first_byte + 8 * column, words)
    index += 1
    columns &= columns - 1
    spec done = column + 1
  }
}

inline fn count_bits_below(mask: u64, count: Int) -> Int {
  require 0 <= count < 64
  claim result == bits_below(mask, count)

  proof ones_are_counted(mask, count)
  (mask & ((u64(1) << count) - 1)).count_ones()
}

// Adds one word to each line, starting at its byte `at`. Any of it that's past the line is white.
inline fn paint_words(edit lines: [u8], stride: Stride, at: Size, words: [u8]) {
  spec count = words.size / 8
  claim every x in 0..8 * stride, y in 0..count {
    is_black_at(lines, stride, x, y)
      == (is_black_at(old lines, stride, x, y)
        or (0 <= x - 8 * at < 64 and is_black_at(words, 8, x - 8 * at, y)))
  }

  if at + 8 <= stride {
    var to = at
    for i in 0..words.size / 8 {
      // The lines above this one have their words, and nothing else has changed.
      invariant has_words(lines, old lines, stride, at, words, i)
      invariant to == i * stride + at

      add_word(edit lines, to, words, 8 * i)
      to += stride
    }
  } else {
    for i in 0..words.size / 8 {
      invariant has_words(lines, old lines, stride, at, words, i)

      for k in 0..stride - at { lines[i * stride + at + k] |= words[8 * i + k] }
    }
  }

  prove has_words(lines, old lines, stride, at, words, count)
}

inline fn add_word(edit lines: [u8], to: Size, words: [u8], from: Size) {
  claim is_added(lines, old lines, to, words, from, 8)

  (had, added) = (lines.load_le64(to), words.load_le64(from))
  proof loaded_word_has_bytes(lines, to)
  proof loaded_word_has_bytes(words, from)
  prove every k in 0..8 {
    byte_of(had | added, k) == byte_of(had, k) | byte_of(added, k)
  }

  lines.store_le64(to, had | added)
  prove every k in 0..8 { lines[to + k] == byte_of(had | added, k) }
  prove every i in to..to + 8 { lines[i] == (old lines)[i] | words[from + i - to] } by {
    cases i - to
  }
}

// Makes a run of tiles down the roll, a column of squares at a time.
pub type Builder {
  pub readonly first_byte: Size = 0,
  pub readonly top: Size = 0,
  pub readonly skip: Size = 0,
  pub readonly length: Size = 0,
  pub readonly column_count: Size = 0,
  // The inked squares so far, and for each column and then each tile, which are that tile's.
  squares: List<u8> = [],
  slices: List<Slice> = [],
}
  claim @slices.size == @column_count * (@skip + @length).ceil_div(side)
  claim @squares.size % square_size == 0
  claim every slice in @slices { slice.end() <= @squares.size }

data Slice { first_square: Size, inked: u8 }

// Whether it has a black dot `x` dots from its first byte, and `y` lines from the top of its first
// tile, which is `skip` lines above `top`.
pub spec fn Builder.is_black(self, x: Int, y: Int) -> Bool {
  0 <= x < 64 * @column_count
    and 0 <= y < @skip + @length
    and @slices.get(x / 64 * (@skip + @length).ceil_div(side) + y / side) is some(slice)
    and slice.is_black(@squares, x % 64, y % side)
}

pub fn Builder.new() -> Builder { Builder {} }

// Begins `length` of the roll's lines, which are a scan's columns after the first `skip`.
pub fn Builder.start(edit self, first_byte: Size, top: Size, skip: Size, length: Size) {
  (@first_byte, @top, @skip, @length, @column_count) = (first_byte, top, skip, length, 0)
  @squares.clear()
  @slices.clear()
}

fn Builder.tile_count(self) -> Size { (@skip + @length).ceil_div(side) }

// Turns 64 of the scan's lines into the next column. Each has to be padded to whole slices, with
// any bytes, which may be the next line's.
pub fn Builder.add_column(edit self, lines: [u8], stride: Stride) {
  spec left = 64 * old @column_count
  claim (@first_byte, @top, @skip, @length) == old (@first_byte, @top, @skip, @length)
  claim @column_count == old @column_count + 1

  // The new column is those lines turned clockwise, with no dot dropped, and the others are kept.
  claim every x in 0..64, y in 0..@skip + @length {
    @is_black(left + x, y) == is_black_at(lines, stride, y, 63 - x)
  }

  claim every x in 0..left, y in 0..@skip + @length { @is_black(x, y) == (old self).is_black(x, y) }

  (length, tile_count) = (@skip + @length, @tile_count())
  var turned = [u8(0); slice_size]
  for tile in 0..tile_count {
    invariant @slices.size == old @slices.size + tile and (old @slices).is_prefix_of(@slices)

    spec before = @squares
    slice = turn_and_keep(lines, stride, tile, length, edit turned, edit @squares)
    prove every t in 0..tile {
      @slices[old @slices.size + t].shows(@squares, lines, stride, t, length)
    } by {
      slice_is_kept(@slices[old @slices.size + t], before, @squares)
    }

    @slices.push(slice)
  }

  @column_count += 1
  prove every x in 0..64, y in 0..length {
    @is_black(left + x, y) == is_black_at(lines, stride, y, 63 - x)
  } by {
    prove @slices[old @slices.size + y / side].shows(@squares, lines, stride, y / side, length)
  }

  prove every x in 0..left, y in 0..length { @is_black(x, y) == (old self).is_black(x, y) } by {
    slice_is_kept(@slices[x / 64 * tile_count + y / side], old @squares, @squares)
  }
}

// Turns one tile's slice of lines that have `length` dots, and adds its inked squares to `kept`.
inline fn turn_and_keep(
  lines: [u8],
  stride: Stride,
  tile: Size,
  length: Size,
  edit turned: [u8; slice_size],
  edit kept: List<u8>,
) -> Slice {
  proved require kept.size % square_size == 0, tile * side < length
  claim (old kept).is_prefix_of(kept) and kept.size == result.end()
  claim result.shows(kept, lines, stride, tile, length)

  wanted = u8(0xff) >> max(8 * (tile + 1) - length.ceil_div(squares.side), 0)
  from = lines[tile * slice_line_size..]
  has_ink = squares.turn_slice(from, stride, edit turned)
  slice = Slice { first_square: kept.size / square_size, inked: has_ink & wanted }
  var rows = slice.inked
  spec var done = 0
  while rows != 0 {
    invariant kept.size == (slice.first_square + bits_below(slice.inked, done)) * square_size
    invariant every k in 0..8 { has_bit(rows, k) == (k >= done and has_bit(slice.inked, k)) }
    invariant every k in 0..done {
      if has_bit(slice.inked, k) {
        is_copy(kept, slice.first_square + bits_below(slice.inked, k), turned, k)
      }
    }

    row = rows.trailing_zeros()
    proof no_bits_between(slice.inked, done, row)
    kept.extend(turned.chunk(row, square_size))
    rows &= rows - 1
    spec done = row + 1
  }

  proof no_bits_between(slice.inked, done, 8)
  prove every x in 0..64, y in 0..min(side, length - tile * side) {
    slice.is_black(kept, x, y) == is_black_at(lines, stride, tile * side + y, 63 - x)
  } by {
    prove is_black_at(lines, stride, tile * side + y, 63 - x)
      == is_black_at(from, stride, y / 64 * 64 + y % 64, 63 - x)
    prove has_bit(slice.inked, y / 64) == has_bit(has_ink, y / 64)
    if has_bit(slice.inked, y / 64) {
      copy_has_same_dots(
        kept,
        slice.first_square + bits_below(slice.inked, y / 64),
        turned,
        y / 64,
        x,
        y % 64,
      )
    }
  }

  slice
}

// Returns the tiles from the top down.
pub fn Builder.finish(self) -> List<Frozen<Tile>> {
  require @column_count <= 8
  claim every tile in result { @top <= tile.top and tile.bottom <= @top + @length }

  // They have exactly its dots, apart from the lines that are skipped.
  claim every x: Int, y: Int {
    have_dot(result, x, y) == (y >= @top and @is_black(x - 8 * @first_byte, y - @top + @skip))
  }

  var tiles = List<Frozen<Tile>>()
  for number in 0..@tile_count() {
    invariant every x: Int, y: Int {
      have_dot(tiles, x, y)
        == (@top <= y < @top - @skip + number * side
          and @is_black(x - 8 * @first_byte, y - @top + @skip))
    }

    tiles.push(Frozen.of(@tile(number)))
  }

  tiles
}

pub spec fn have_dot(tiles: [Frozen<Tile>], x: Int, y: Int) -> Bool {
  any tile in tiles { tile.is_black(x, y) }
}

fn Builder.tile(self, number: Size) -> Tile {
  require @column_count <= 8, number < @tile_count()
  claim @top <= result.top and result.bottom <= @top + @length
  claim every x: Int, y: Int {
    down = y - @top + @skip
    result.is_black(x, y)
      == (y >= @top
        and number * side <= down < (number + 1) * side
        and @is_black(x - 8 * @first_byte, down))
  }

  var slices = [Slice { first_square: 0, inked: 0 }; 8]
  for column in 0..@column_count { slices[column] = @slices[column * @tile_count() + number] }

  inked = join_masks(slices)
  kept = gather_squares(slices, inked, @squares)
  first_line = @top - @skip + number * side
  (top, bottom) = (max(first_line, @top), min(first_line + side, @top + @length))
  Tile { top, bottom, first_line, first_byte: @first_byte, inked, squares: kept }
}

// Takes a slice for each of a tile's columns.
fn join_masks(slices: [Slice; 8]) -> u64 {
  claim every square in 0..64 {
    has_bit(result, square) == has_bit(slices[square % 8].inked, square / 8)
  }

  var inked = u64(0)
  for square in 0..64 {
    inked |= u64((slices[square % 8].inked >> (square / 8)) & 1) << square
  }

  inked
}

// Copies the slices' squares, in the order of their bits in `inked`.
fn gather_squares(slices: [Slice; 8], inked: u64, from: [u8]) -> List<u8> {
  proved require every square in 0..64 {
    has_bit(inked, square) == has_bit(slices[square % 8].inked, square / 8)
  }

  claim every x in 0..side, y in 0..side {
    is_kept_black(inked, result, 8 * (y / 64) + x / 64, x % 64, y % 64)
      == slices[x / 64].is_black(from, x % 64, y)
  }

  var kept = List<u8>(), left = inked
  kept.reserve(inked.count_ones() * square_size)
  spec var done = 0
  while left != 0 {
    invariant 0 <= done <= 64 and kept.size == bits_below(inked, done) * square_size
    invariant every k in 0..64 { has_bit(left, k) == (k >= done and has_bit(inked, k)) }
    invariant every k in 0..done {
      if has_bit(inked, k) {
        is_copy(kept, bits_below(inked, k), from, slices[k % 8].position(k / 8))
      }
    }

    square = left.trailing_zeros()
    prove done <= square < 64 and has_bit(inked, square)
    proof no_bits_between(inked, done, square)
    slice = slices[square % 8]
    kept.extend(
      from.chunk(slice.first_square + count_bits_below(slice.inked, square / 8), square_size)
    )
    left &= left - 1
    spec done = square + 1
  }

  kept
}
