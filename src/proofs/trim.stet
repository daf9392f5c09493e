// What the bytes that trimming tests say about the dots.
part of trim

// Byte `k` of each of the first `count` lines, printed over one another.
spec fn merged_byte(lines: [u8], stride: Int, k: Int, count: Int) -> u8 {
  if count <= 0 {
    0
  } else {
    merged_byte(lines, stride, k, count - 1) | byte_at(lines, stride, k, count - 1)
  }
}

proof fn merged_byte_has_the_ink(lines: [u8], stride: Int, x: Int, count: Int) {
  require x >= 0, count >= 0
  claim has_dot(merged_byte(lines, stride, x / 8, count), x % 8)
    == has_ink_in_column(lines, stride, count, x)

  if count > 0 { merged_byte_has_the_ink(lines, stride, x, count - 1) }
}

proof fn inked_byte_inks_its_line(lines: [u8], stride: Int, at: Int) {
  require stride > 0, 0 <= at < lines.size, lines[at] != 0
  claim has_ink_in_line(lines, stride, 8 * stride, at / stride)

  prove is_black_at(lines, stride, 8 * (at % stride) + lines[at].leading_zeros(), at / stride)
}
