// Holds turned dots until their bands are painted. A tile is 8 by 8 squares, and keeps only those
// that have ink, since most of a line drawing is blank.
import ./squares { Stride, slice_line_size, slice_size, square_size }

// A tile's width and height in dots, and the bytes in one of its lines.
pub const side = 8 * squares.side
pub const line_size = side / 8

// Only the roll's lines from `top` up to `bottom` are painted from it.
pub type Tile {
  pub readonly top: Size,
  pub readonly bottom: Size,
  // Where its first square is on the roll. That may be above `top`, and even above the roll.
  first_line: Int,
  first_byte: Size,
  // A bit for each square that's kept, row by row from the lowest bit, and those squares in order.
  inked: u64,
  squares: List<u8>,
}

// The most bytes that a tile of its length takes, which is what it counts as.
pub fn Tile.memory(self) -> Size { (@bottom - @top) * line_size }

// Adds whatever part of the tile is in the band, which starts with the roll's line `band_top`.
pub fn Tile.paint(self, edit band: [u8], band_top: Size, stride: Stride) {
  (start, end) = (max(@top, band_top), min(@bottom, band_top + band.size / stride))
  for row in (start - @first_line) / squares.side..(end - @first_line).ceil_div(squares.side) {
    first = @first_line + row * squares.side
    (top, bottom) = (max(first, start), min(first + squares.side, end))
    edit lines = band[(top - band_top) * stride..(bottom - band_top) * stride]
    var index = (@inked & ((u64(1) << (8 * row)) - 1)).count_ones()
    var columns = u8.wrap(@inked >> (8 * row))
    while columns != 0 {
      words = @squares.chunk(index, square_size)[8 * (top - first)..8 * (bottom - first)]
      paint_words(edit lines, stride, @first_byte + 8 * columns.trailing_zeros(), words)
      index += 1
      columns &= columns - 1
    }
  }
}

// Adds one word to each line, starting at its byte `at`. Any of it that's past the line is white.
inline fn paint_words(edit lines: [u8], stride: Stride, at: Size, words: [u8]) {
  if at + 8 <= stride {
    var to = at
    for i in 0..words.size / 8 {
      lines.store_le64(to, lines.load_le64(to) | words.load_le64(8 * i))
      to += stride
    }
  } else {
    for i in 0..words.size / 8 {
      for k in 0..stride - at { lines[i * stride + at + k] |= words[8 * i + k] }
    }
  }
}

// Makes a run of tiles down the roll, a column of squares at a time.
pub type Builder {
  first_byte: Size = 0,
  top: Size = 0,
  skip: Size = 0,
  length: Size = 0,
  // The inked squares so far, and for each column and then each tile, which are that tile's.
  squares: List<u8> = [],
  slices: List<Slice> = [],
}

data Slice { first_square: Size, inked: u8 }

pub fn Builder.new() -> Builder { Builder {} }

// Begins `length` of the roll's lines, which are a scan's columns after the first `skip`.
pub fn Builder.start(edit self, first_byte: Size, top: Size, skip: Size, length: Size) {
  (@first_byte, @top, @skip, @length) = (first_byte, top, skip, length)
  @squares.clear()
  @slices.clear()
}

fn Builder.tile_count(self) -> Size { (@skip + @length).ceil_div(side) }

// Turns 64 of the scan's lines into the next column. Each has to be padded to whole slices, with
// any bytes, which may be the next line's.
pub fn Builder.add_column(edit self, lines: [u8], stride: Stride) {
  square_count = (@skip + @length).ceil_div(squares.side)
  var turned = [u8(0); slice_size]
  for tile in 0..@tile_count() {
    wanted = u8(0xff) >> max(8 * (tile + 1) - square_count, 0)
    inked = squares.turn_slice(lines[tile * slice_line_size..], stride, edit turned) & wanted
    @slices.push(Slice { first_square: @squares.size / square_size, inked })
    var rows = inked
    while rows != 0 {
      @squares.extend(turned.chunk(rows.trailing_zeros(), square_size))
      rows &= rows - 1
    }
  }
}

// Returns the tiles from the top down.
pub fn Builder.finish(self) -> List<Frozen<Tile>> {
  List.filled_by(@tile_count(), tile => Frozen.of(@tile(tile)))
}

fn Builder.tile(self, number: Size) -> Tile {
  var inked = u64(0), next_squares = [0; 8]
  tile_count = @tile_count()
  for column in 0..@slices.size / tile_count {
    slice = @slices[column * tile_count + number]
    next_squares[column] = slice.first_square
    for row in 0..8 { inked |= u64((slice.inked >> row) & 1) << (8 * row + column) }
  }

  var kept = List<u8>(), left = inked
  kept.reserve(inked.count_ones() * square_size)
  while left != 0 {
    edit next = next_squares[left.trailing_zeros() % 8]
    kept.extend(@squares.chunk(next, square_size))
    next += 1
    left &= left - 1
  }

  first_line = @top - @skip + number * side
  (top, bottom) = (max(first_line, @top), min(first_line + side, @top + @length))
  Tile { top, bottom, first_line, first_byte: @first_byte, inked, squares: kept }
}
