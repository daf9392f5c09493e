// Finds the smallest rectangle that holds all of the black dots in some lines of a scan. It works
// inward from each edge and stops at the first ink, so it hardly looks at the drawing itself.
part proofs/trim

import ./bits { byte_at, has_dot, is_black_at }
import ./geometry { Area, Dots, Side }
import ./pbm

// How many bytes are tested at once.
const block_size = 32

// Takes any number of whole lines, the first of which is the scan's line `top`. Returns none if
// they're blank. It clears the spare bits at the end of each line.
pub fn inked_area(edit lines: [u8], width: Side, top: Dots) -> Area? {
  require lines.size % pbm.line_size(width) == 0

  spec stride = pbm.line_size(width)
  spec count = (old lines).size / stride

  // Trimming takes only white.
  claim every x in 0..width, y in 0..count {
    if is_black_at(old lines, stride, x, y) { result is some(area) and area.has(x, top + y) }
  }

  // It takes all of the white that it can, since each edge that it leaves has a black dot.
  claim if result is some(area) {
    area.right() <= width
      and top <= area.top
      and area.bottom() <= top + count
      and has_ink_in_column(old lines, stride, count, area.left)
      and has_ink_in_column(old lines, stride, count, area.right() - 1)
      and has_ink_in_line(old lines, stride, width, area.top - top)
      and has_ink_in_line(old lines, stride, width, area.bottom() - 1 - top)
  }

  line_size = pbm.line_size(width)
  clear_spare_bits(edit lines, width)
  (first, last) = (try first_ink(lines), try last_ink(lines))
  proof inked_byte_inks_its_line(lines, line_size, first)
  proof inked_byte_inks_its_line(lines, line_size, last)
  (first_line, end_line) = (first / line_size, last / line_size + 1)
  prove has_ink_in_line(old lines, stride, width, first_line)
  prove has_ink_in_line(old lines, stride, width, end_line - 1)
  inked = lines[first_line * line_size..end_line * line_size]
  (left, right) = (left_edge(inked, line_size), right_edge(inked, line_size))
  Area { left, top: top + first_line, width: right - left, height: end_line - first_line }
}

pub spec fn has_ink_in_column(lines: [u8], stride: Int, count: Int, x: Int) -> Bool {
  any y in 0..count { is_black_at(lines, stride, x, y) }
}

pub spec fn has_ink_in_line(lines: [u8], stride: Int, width: Int, y: Int) -> Bool {
  any x in 0..width { is_black_at(lines, stride, x, y) }
}

fn clear_spare_bits(edit lines: [u8], width: Side) {
  spec stride = pbm.line_size(width)
  proved require lines.size % stride == 0
  claim every x in 0..8 * stride, y in 0..lines.size / stride {
    is_black_at(lines, stride, x, y) == (x < width and is_black_at(old lines, stride, x, y))
  }

  if width % 8 == 0 { return }
  line_size = pbm.line_size(width)
  dots_mask = u8(0xff) <<% (8 - width % 8)
  for y in 0..lines.size / line_size {
    invariant every k in 0..line_size, i in 0..lines.size / line_size {
      byte_at(lines, line_size, k, i)
        == (byte_at(old lines, line_size, k, i)
          & if i < y and k == line_size - 1 { dots_mask } else { 0xff })
    }

    lines[y * line_size + line_size - 1] &= dots_mask
  }
}

simd fn first_ink(bytes: [u8]) -> Size? {
  claim if result is some(at) { at < bytes.size and bytes[at] != 0 }
  claim every i in 0..(result else bytes.size) { bytes[i] == 0 }

  var start: Size = 0
  while start + block_size <= bytes.size and is_blank_block(bytes, start) { start += block_size }
  start + try bytes[start..].find_where(byte => byte != 0)
}

simd fn last_ink(bytes: [u8]) -> Size? {
  claim if result is some(at) { at < bytes.size and bytes[at] != 0 }
  claim every i in 0..bytes.size { bytes[i] == 0 or (result is some(at) and i <= at) }

  var end = bytes.size
  while end >= block_size and is_blank_block(bytes, end - block_size) { end -= block_size }
  bytes[..end].find_last_where(byte => byte != 0)
}

inline fn is_blank_block(bytes: [u8], at: Size) -> Bool {
  require at + block_size <= bytes.size
  claim if result {
    every i in at..at + block_size { bytes[i] == 0 }
  }

  var ink = u64(0)
  for k in 0..block_size / 8 { ink |= bytes.load_le64(at + 8 * k) }
  ink == 0
}

fn left_edge(lines: [u8], line_size: Size) -> Int {
  proved require line_size > 0 and lines.size % line_size == 0
  spec count = lines.size / line_size
  claim 0 <= result < 8 * line_size and has_ink_in_column(lines, line_size, count, result)
  claim every x in 0..result { not has_ink_in_column(lines, line_size, count, x) }

  for start in 0..line_size by block_size {
    invariant every x in 0..8 * min(start, line_size) {
      not has_ink_in_column(lines, line_size, count, x)
    }

    columns = merge_columns(lines, line_size, start)
    if columns.find_where(byte => byte != 0) is some(i) {
      return (start + i) * 8 + columns[i].leading_zeros()
    }
  }

  panic("an inked line inks a column")
}

fn right_edge(lines: [u8], line_size: Size) -> Int {
  proved require line_size > 0 and lines.size % line_size == 0
  spec count = lines.size / line_size
  claim 0 < result <= 8 * line_size and has_ink_in_column(lines, line_size, count, result - 1)
  claim every x in result..8 * line_size { not has_ink_in_column(lines, line_size, count, x) }

  for block in reverse 0..line_size.ceil_div(block_size) {
    invariant every x in 8 * block * block_size..8 * line_size {
      not has_ink_in_column(lines, line_size, count, x)
    }

    start = block * block_size
    columns = merge_columns(lines, line_size, start)
    if columns.find_last_where(byte => byte != 0) is some(i) {
      return (start + i + 1) * 8 - columns[i].trailing_zeros()
    }
  }

  panic("an inked line inks a column")
}

// Prints one block of each line over the others. Whatever is past the end of the lines is white.
simd fn merge_columns(lines: [u8], line_size: Size, start: Size) -> [u8; block_size] {
  require start < line_size
  proved require lines.size % line_size == 0
  spec count = lines.size / line_size
  claim every x in 0..8 * block_size {
    bits.is_black(result, x)
      == (8 * start + x < 8 * line_size
        and has_ink_in_column(lines, line_size, count, 8 * start + x))
  }

  var columns = [u8(0); block_size], at = start
  spec var y = 0
  while at + block_size <= lines.size {
    invariant 0 <= y <= count and at == y * line_size + start
    invariant every k in 0..block_size { columns[k] == merged_byte(lines, line_size, start + k, y) }

    for k in 0..block_size { columns[k] |= lines[at + k] }
    at += line_size
    spec y += 1
  }

  // A short block has run on into the next line, which the last lines can't do.
  var merged = [u8(0); block_size]
  for k in 0..min(block_size, line_size - start) {
    invariant every j in 0..block_size {
      merged[j] == if j < k { merged_byte(lines, line_size, start + j, count) } else { 0 }
    }

    var byte = columns[k], i = at + k
    spec var line = y
    while i < lines.size {
      invariant 0 <= line <= count and i == line * line_size + start + k
      invariant byte == merged_byte(lines, line_size, start + k, line)

      byte |= lines[i]
      i += line_size
      spec line += 1
    }

    merged[k] = byte
  }

  prove every x in 0..8 * min(block_size, line_size - start) {
    bits.is_black(merged, x) == has_ink_in_column(lines, line_size, count, 8 * start + x)
  } by {
    merged_byte_has_the_ink(lines, line_size, 8 * start + x, count)
  }

  merged
}
