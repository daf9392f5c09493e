fn drawn(letter: u8) -> List<Text> {
  List.filled_by(height, y => {
    List.filled_by(width, x => if is_black(letter, x, y) { "#" } else { "." }).join("")
  })
}

test "a letter is upright, and isn't mirrored" {
  expect drawn('F') == ["#####", "#....", "#....", "####.", "#....", "#....", "#...."]
}

test "the sheet has every printable character in order, each with all of its squares" {
  names = sheet.utf8_lossy().split_text("\n\n").flat_map(block => block.lines()[0].words().list())
  expect names.join("") == "space" + List.filled_by(94, i => "{Char(u8(33 + i))}").join("")
  expect letters.size == 95 and letters.all(squares => squares.size == width * height)
}

test "any two letters differ in several squares, and only the space is blank" {
  for j, letter in letters {
    expect letter.has(true) == (j > 0)
    for other in letters[..j] {
      expect List.filled_by(letter.size, i => letter[i] != other[i]).count(differs => differs) >= 2
    }
  }
}

test printable {
  " plan~.pbm#2"        => " plan~.pbm#2"
  "été"                 => "?t?"
  "a\tb\u{7f}"          => "a?b?"
  "図\u{1f4d0}\u{fffd}" => "???"
}

test "a text is painted in squares, with one between letters" {
  lines = List.filled_by(16, y => {
    var line = [u8(0); 4]
    paint("L1", 2, y, edit line, 3)
    line.load_be32(0).to_radix(2, 32).replace("0", ".").replace("1", "#")
  })

  rows: List<Text> = [
    "...##..............##...........",
    "...##............####...........",
    "...##..............##...........",
    "...##..............##...........",
    "...##..............##...........",
    "...##..............##...........",
    "...##########....######.........",
    "................................",
  ]

  expect lines == rows.flat_map(row => List.filled(2, row))
}
