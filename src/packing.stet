// Chooses which pieces share a row, and which are turned, so as to use little paper.
import ./pieces { Piece }
import ./roll { Roll }

// The two ways to print a piece. They're the same if it's a strip, or fits only one way.
type Item { flat: Piece, tall: Piece }

type Stance = flat | tall

// Items that fit side by side, when each stands as tall as the length allows.
type Shelf { length: Size, items: List<Item> }

// Returns the pieces of each row. Every piece has to fit the roll as it's given.
pub fn pack(batch: [Piece], paper: Roll) -> List<List<Piece>> {
  // Every piece is printed exactly once.
  claim has_same_pieces(result, batch)

  items = batch.map(piece => Item(piece, paper))
  tries = Stance.all.map(stance => first_fit(items, stance, paper))
  shelves = tries.min_by(attempt => paper_used(attempt, paper)) else panic("there are two tries")
  rows = shelves.map(shelf => shelf.pieces(paper))
  if not has_same_pieces(rows, batch) { panic("packing lost, repeated or changed a piece") }
  rows
}

fn has_same_pieces(rows: [List<Piece>], batch: [Piece]) -> Bool {
  in_standard_form(rows.flatten()) == in_standard_form(batch)
}

// Undoes all that packing may do, which is to reorder pieces and to turn whole drawings.
fn in_standard_form(batch: [Piece]) -> List<Piece> {
  batch
    .map(piece => Piece { ..piece, is_turned: piece.is_turned and piece.strip is not none })
    .sorted_by(piece => (piece.drawing, piece.strip?.number else 0))
}

fn Item.new(piece: Piece, paper: Roll) -> Item {
  other = Piece { ..piece, is_turned: not piece.is_turned }
  if piece.strip is not none or other.width() > paper.width {
    Item { flat: piece, tall: piece }
  } else if other.width() > piece.width() {
    Item { flat: other, tall: piece }
  } else {
    Item { flat: piece, tall: other }
  }
}

fn Item.length(self, stance: Stance) -> Size {
  match stance {
    :flat => @flat.length()
    :tall => @tall.length()
  }
}

// The narrowest way to print the item in a row of this length.
fn Item.within(self, length: Size) -> Piece {
  require @flat.length() <= length

  if @tall.length() <= length { @tall } else { @flat }
}

// Takes the items from the longest down, and puts each in the first row that has room. One that
// starts a new row takes the given stance.
fn first_fit(items: [Item], stance: Stance, paper: Roll) -> List<Shelf> {
  var shelves = List<Shelf>(), room = List<Int>()
  for item in items.sorted_by(item => -item.length(stance)) {
    // Most rows are too full even for the item's narrow side, so that's tested first.
    narrowest = item.tall.width()
    var at = 0
    while at < room.size
        and (room[at] < narrowest or room[at] < item.within(shelves[at].length).width()) {
      at += 1
    }

    if at == shelves.size {
      shelves.push(Shelf { length: item.length(stance), items: [] })
      room.push(paper.width)
    }

    shelves[at].items.push(item)
    room[at] -= item.within(shelves[at].length).width() + paper.gap
  }

  shelves
}

fn paper_used(shelves: [Shelf], paper: Roll) -> Int {
  shelves.sum(shelf => shelf.length + paper.gap)
}

// A drawing is left upright wherever the row has room for that.
fn Shelf.pieces(self, paper: Roll) -> List<Piece> {
  var row = @items.map(item => item.within(@length))
  var room = paper.width + paper.gap - row.sum(piece => piece.width() + paper.gap)
  for edit piece in row {
    upright = Piece { ..piece, is_turned: false }
    extra_width = upright.width() - piece.width()
    if piece.strip is none and upright.length() <= @length and extra_width <= room {
      piece = upright
      room -= extra_width
    }
  }

  row
}
