// Words the label of a piece: its key, and as much of its drawing's name as there's room for.
import ./font
import ./pieces { Piece }
import ./roll { Roll }

// Takes the place of the start of a name that's too long.
const ellipsis = "..."

pub fn text(piece: Piece, name: Str, paper: Roll) -> Text {
  proved require paper.has_labels, piece.has_room_for_label(paper)
  claim is_label_for(result, piece, paper)

  key = piece.key()
  letters = font.printable(name)
  name_room = (piece.width() / paper.square_size() + 1) / font.pitch - key.size - 1
  if letters.size <= name_room { return "{key} {letters}" }
  if name_room <= ellipsis.size { return key }
  "{key} {ellipsis}{letters.last_bytes(name_room - ellipsis.size)}"
}

// Whether it's no wider than the piece, and its first word is the piece's whole key.
pub spec fn is_label_for(label: Str, piece: Piece, paper: Roll) -> Bool {
  key = piece.key()
  paper.text_width(label.size) <= piece.width()
    and label.starts_with(key)
    and (label.size == key.size or label.get(key.size) == ' ')
}

// Pieces with the same label are the same copy of the same drawing, and the same strip of it.
pub proof fn no_two_are_alike(label: Str, a: Piece, b: Piece, paper: Roll) {
  require is_label_for(label, a, paper), is_label_for(label, b, paper)
  claim a.drawing == b.drawing and a.strip?.number == b.strip?.number
  claim if a.nth_copy.number <= a.nth_copy.count and b.nth_copy.number <= b.nth_copy.count {
    a.nth_copy.number == b.nth_copy.number
  }
}
