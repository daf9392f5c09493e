// The letters of a label, which are made of squares. There's one for each printable ASCII
// character.

pub const width = 5
pub const height = 7

// From the start of one letter to the start of the next.
pub const pitch = width + 1

// Each paragraph has a line that names its letters, and then their rows, with # for a black square.
const sheet: [u8] = embed "font.txt"

// Each letter's squares, row by row, in the order of their codes.
const letters: List<List<Bool>> = read_sheet()

fn read_sheet() -> List<List<Bool>> {
  sheet.utf8_lossy().split_text("\n\n").flat_map(paragraph => {
    rows = paragraph.lines()[1..].map(line => line.words().list())
    List.filled_by(rows[0].size, index => {
      rows.flat_map(row => row[index].bytes.map(square => square == '#'))
    })
  })
}

// Whether the letter has a black square there, counting from its top left. None is outside it.
pub fn is_black(letter: u8, x: Int, y: Int) -> Bool {
  claim if result { 0 <= x < width and 0 <= y < height }

  0 <= x < width and 0 <= y < height and letters.get(Int(letter) - ' ')?.get(y * width + x) == true
}

// Puts a ? in place of each character that has no letter.
pub fn printable(text: Str) -> Text {
  var printed = ""
  for c in text.chars {
    printed.push_char(if c is ' '..='~' { c } else { '?' })
  }

  printed
}
