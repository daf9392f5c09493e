// Finds the smallest rectangle that holds all of the black dots in some lines of a scan. It works
// inward from each edge and stops at the first ink, so it hardly looks at the drawing itself.
import ./geometry { Area, Dots, Side }
import ./pbm

// How many bytes are tested at once.
const block_size = 32

// Takes any number of whole lines, the first of which is the scan's line `top`. Returns none if
// they're blank. It clears the spare bits at the end of each line.
pub fn inked_area(edit lines: [u8], width: Side, top: Dots) -> Area? {
  require lines.size % pbm.line_size(width) == 0

  line_size = pbm.line_size(width)
  if width % 8 != 0 {
    dots_mask = u8(0xff) <<% (8 - width % 8)
    for last in line_size - 1..lines.size by line_size { lines[last] &= dots_mask }
  }

  first_line = (try first_ink(lines)) / line_size
  end_line = (try last_ink(lines)) / line_size + 1
  inked = lines[first_line * line_size..end_line * line_size]
  (left, right) = (left_edge(inked, line_size), right_edge(inked, line_size))
  Area { left, top: top + first_line, width: right - left, height: end_line - first_line }
}

simd fn first_ink(bytes: [u8]) -> Size? {
  var start: Size = 0
  while start + block_size <= bytes.size and is_blank_block(bytes, start) { start += block_size }
  start + try bytes[start..].find_where(byte => byte != 0)
}

simd fn last_ink(bytes: [u8]) -> Size? {
  var end = bytes.size
  while end >= block_size and is_blank_block(bytes, end - block_size) { end -= block_size }
  bytes[..end].find_last_where(byte => byte != 0)
}

inline fn is_blank_block(bytes: [u8], at: Size) -> Bool {
  require at + block_size <= bytes.size

  var ink = u64(0)
  for k in 0..block_size / 8 { ink |= bytes.load_le64(at + 8 * k) }
  ink == 0
}

fn left_edge(lines: [u8], line_size: Size) -> Int {
  for start in 0..line_size by block_size {
    columns = merge_columns(lines, line_size, start)
    if columns.find_where(byte => byte != 0) is some(i) {
      return (start + i) * 8 + columns[i].leading_zeros()
    }
  }

  panic("an inked line inks a column")
}

fn right_edge(lines: [u8], line_size: Size) -> Int {
  for block in reverse 0..line_size.ceil_div(block_size) {
    start = block * block_size
    columns = merge_columns(lines, line_size, start)
    if columns.find_last_where(byte => byte != 0) is some(i) {
      return (start + i + 1) * 8 - columns[i].trailing_zeros()
    }
  }

  panic("an inked line inks a column")
}

// Prints one block of each line over the others. Whatever is past the end of the lines is white.
simd fn merge_columns(lines: [u8], line_size: Size, start: Size) -> [u8; block_size] {
  require start < line_size

  var columns = [u8(0); block_size], at = start
  while at + block_size <= lines.size {
    for k in 0..block_size { columns[k] |= lines[at + k] }
    at += line_size
  }

  // A short block has run on into the next line, which the last lines can't do.
  var merged = [u8(0); block_size]
  for k in 0..min(block_size, line_size - start) {
    merged[k] = columns[k]
    for i in at + k..lines.size by line_size { merged[k] |= lines[i] }
  }

  merged
}
