// The letters of a label, which are made of squares. There's one for each printable ASCII
// character.
import ./bits
import ./geometry { Side }

pub const width = 5
pub const height = 7

// From the start of one letter to the start of the next.
pub const pitch = width + 1

// Each paragraph has a line that names its letters, and then their rows, with # for a black square.
const sheet: [u8] = embed "font.txt"

// Each letter's squares, row by row, in the order of their codes.
const letters: List<List<Bool>> = read_sheet()

fn read_sheet() -> List<List<Bool>> {
  sheet.utf8_lossy().split_text("\n\n").flat_map(paragraph => {
    rows = paragraph.lines()[1..].map(line => line.words().list())
    List.filled_by(rows[0].size, index => {
      rows.flat_map(row => row[index].bytes.map(square => square == '#'))
    })
  })
}

// Whether the letter has a black square there, counting from its top left. None is outside it.
pub fn is_black(letter: u8, x: Int, y: Int) -> Bool {
  claim if result { 0 <= x < width and 0 <= y < height }

  0 <= x < width and 0 <= y < height and letters.get(Int(letter) - ' ')?.get(y * width + x) == true
}

// Puts a ? in place of each character that has no letter.
pub fn printable(text: Str) -> Text {
  var printed = ""
  for c in text.chars {
    printed.push_char(if c is ' '..='~' { c } else { '?' })
  }

  printed
}

// Whether the text has a black dot there, counting from its top left, in squares of this size.
pub spec fn is_in_text(text: [u8], square: Side, x: Int, y: Int) -> Bool {
  x >= 0 and y >= 0 and has_square(text, x / square, y / square)
}

spec fn has_square(text: [u8], column: Int, row: Int) -> Bool {
  text.get(column / pitch) is some(letter) and is_black(letter, column % pitch, row)
}

// Adds the text's line of dots `y`, starting at the dot `left`.
pub fn paint(text: [u8], square: Side, y: Size, edit line: [u8], left: Size) {
  claim every x: Int {
    bits.is_black(line, x) == (bits.is_black(old line, x) or is_in_text(text, square, x - left, y))
  }

  row = y / square
  for column in 0..text.size * pitch {
    invariant every x: Int {
      bits.is_black(line, x)
        == (bits.is_black(old line, x)
          or (x - left < column * square and is_in_text(text, square, x - left, y)))
    }

    if is_black(text[column / pitch], column % pitch, row) {
      bits.blacken_run(edit line, left + column * square, left + (column + 1) * square)
    }
  }
}
