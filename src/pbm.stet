// Raw PBM, the format of the scans and of the output. A header such as "P4\n640 480\n" is followed
// by the lines from top to bottom. Each has eight dots in a byte, with the leftmost in the highest
// bit and 1 for black. The spare bits of a line's last byte can hold anything.
import ./geometry { Side }

pub data Header { width: Side, height: Side }

pub table Problem | message: Str {
  not_pbm         | "isn't a raw PBM (P4) picture"
  bad_size        | "needs a width and a height from 1 to 2147483647"
  not_a_file      | "has to be an ordinary file, since a scan is read more than once"
  cut_short       | "is cut short"
}

// Returns how many bytes hold a line of this many dots.
pub fn line_size(dots: Size) -> Size {
  // The claims about dots all count on this, as the code does.
  claim dots <= 8 * result < dots + 8

  (dots + 7) / 8
}

pub fn Header.raster_size(self) -> Int { line_size(@width) * @height }

pub fn header_text(width: Side, height: Size) -> Text { "P4\n{width} {height}\n" }

// Reads up to the first byte of a picture's dots. A file can hold several pictures, one after
// another, so this returns none if there's only white space left.
pub fn read_header<E>(next_byte: fn() -> u8? fails E) -> Header? {
  var first = try next_byte()
  while is_space(first) { first = try next_byte() }
  if first != 'P' or next_byte() != '4' { fail Problem.not_pbm }

  width = read_side(next_byte)
  height = read_side(next_byte)
  Header { width, height }
}

// Reads a number, the white space before it, and just one byte of white space after it.
fn read_side<E>(next_byte: fn() -> u8? fails E) -> Side {
  var byte = read_past_comment(next_byte)
  while is_space(byte) { byte = read_past_comment(next_byte) }

  var number = 0
  while not is_space(byte) {
    digit = byte.to_digit(10) else fail Problem.bad_size
    number = number * 10 + digit
    if number > geometry.max_side { fail Problem.bad_size }
    byte = read_past_comment(next_byte)
  }

  Side.of(number) else fail Problem.bad_size
}

// Reads one byte. A comment reads as the line break that ends it.
fn read_past_comment<E>(next_byte: fn() -> u8? fails E) -> u8 {
  var byte = next_byte() else fail Problem.cut_short
  if byte == '#' {
    while byte != '\n' and byte != '\r' { byte = next_byte() else fail Problem.cut_short }
  }

  byte
}

fn is_space(byte: u8) -> Bool { byte is ' ' | 9..=13 }
