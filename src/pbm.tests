// Returns the header, and what comes after it.
fn parse(bytes: [u8]) -> (Header?, List<u8>) {
  var at = 0
  header = read_header(() => {
    byte = try bytes.get(at)
    at += 1
    byte
  })

  (header, copy bytes[at..])
}

test "a header ends after one byte of white space, since dots can look like more" {
  (header, rest) = parse("P4\n9 2\n\n #x")
  expect header == Header { width: 9, height: 2 } and rest == "\n #x".bytes
}

test "comments and white space are skipped" {
  (header, rest) = parse("\nP4 # scanner 7\r\n\t12# wide\n 034# high\nx")
  expect header == Header { width: 12, height: 34 } and rest == "x".bytes
}

test "white space alone is the end of the file" { expect parse(each("", " \n")).0 is none }

test "other formats are refused" {
  expect parse(each("P1\n1 1\n1", "P5\n1 1\n", "II*", "P")) fails :not_pbm
}

test "impossible sizes are refused" {
  size = each("0 1", "1 0", "-1 1", "1x 1", "2147483648 1", "1 99999999999999999999")
  expect parse("P4\n{size}\n") fails :bad_size
}

test "a header that's cut short is refused" {
  expect parse(each("P4", "P4 1", "P4 1 1", "P4 # a")) fails :cut_short
}

test "the largest picture's size doesn't overflow" {
  header = parse("P4 2147483647 2147483647 ").0 else panic("it has a header")
  expect header.raster_size() == 268_435_456 * 2_147_483_647
}
