// Chooses which pieces share a row, and which are turned, so as to use little paper.
//
// A quick first fit makes the rows. Then neighboring rows are taken a few at a time, and replaced
// by the best possible rows for their pieces. So a small batch gets the shortest layout that there
// is. packing_copies.stet has what's special about copies.
//
// A row is always a list of pieces, from left to right, and is as long as the longest of them.
part packing_copies

import ./pieces { Copies, NthCopy, Piece }
import ./roll { Roll }

// How many pieces are regrouped at once. Each one more triples the work.
const max_regrouped = 12

// The two ways to print a piece. They're the same if it's a strip, or fits only one way.
type Item { flat: Piece, tall: Piece }

type Stance = flat | tall

// Returns the pieces of each row. Every piece has to fit the roll as it's given, and its copies
// have to differ only in their numbers, which count from 1.
pub fn pack(batch: [Piece], paper: Roll) -> List<List<Piece>> {
  // Every piece is printed exactly once.
  claim has_same_pieces(result, batch)

  // So none is lost, and none is made up.
  claim every piece in batch {
    any row in result {
      any it in row { it.stands_for(piece) }
    }
  }

  claim every row in result {
    every it in row {
      any piece in batch { it.stands_for(piece) }
    }
  }

  rows = with_copies_in_order(choose_rows(batch, paper))
  if not has_same_pieces(rows, batch) { panic("packing lost, repeated or changed a piece") }
  rows
}

fn has_same_pieces(rows: [List<Piece>], batch: [Piece]) -> Bool {
  claim if result {
    every piece in batch {
      any row in rows {
        any it in row { it.stands_for(piece) }
      }
    }
  }

  claim if result {
    every row in rows {
      every it in row {
        any piece in batch { it.stands_for(piece) }
      }
    }
  }

  in_standard_form(rows.flatten()) == in_standard_form(batch)
}

// Undoes all that packing may do, which is to reorder pieces and to turn whole drawings.
fn in_standard_form(batch: [Piece]) -> List<Piece> {
  claim every piece in batch {
    any it in result { it.stands_for(piece) }
  }

  claim every it in result {
    any piece in batch { it.stands_for(piece) }
  }

  batch
    .map(piece => Piece { ..piece, is_turned: piece.is_turned and piece.strip is not none })
    .sorted_by(piece => (piece.drawing_part(), piece.nth_copy.number))
}

// Packs any pieces, and treats a copy like any other.
fn pack_together(batch: [Piece], paper: Roll) -> List<List<Piece>> {
  items = batch.map(piece => Item(piece, paper))
  tries = Stance.all.map(stance => regroup(first_fit(items, stance, paper), paper))
  rows = tries.min_by(attempt => paper_used(attempt, paper)) else panic("there are two tries")
  rows.map(row => upright_where_possible(row, paper))
}

// Across the roll, each piece takes its own width and the gap after it.
fn room_taken(piece: Piece, paper: Roll) -> Int { piece.width() + paper.gap }

// The room in an empty row. The last piece needs no gap, so that may be past the roll's edge.
fn row_room(paper: Roll) -> Int { paper.width + paper.gap }

// It's negative if the row doesn't fit the roll.
fn room_left(row: [Piece], paper: Roll) -> Int {
  row_room(paper) - row.sum(piece => room_taken(piece, paper))
}

fn row_length(row: [Piece]) -> Size {
  row.max_by(piece => piece.length())?.length() else panic("no row is empty")
}

fn paper_used(rows: [List<Piece>], paper: Roll) -> Int {
  rows.sum(row => row_length(row) + paper.gap)
}

fn Item.new(piece: Piece, paper: Roll) -> Item {
  other = Piece { ..piece, is_turned: not piece.is_turned }
  if piece.strip is not none or other.width() > paper.width {
    Item { flat: piece, tall: piece }
  } else if other.drawing_width() > piece.drawing_width() {
    Item { flat: other, tall: piece }
  } else {
    Item { flat: piece, tall: other }
  }
}

fn Item.length(self, stance: Stance) -> Size {
  match stance {
    :flat => @flat.length()
    :tall => @tall.length()
  }
}

// The narrowest way to print the item in a row of this length.
fn Item.within(self, length: Size) -> Piece {
  require @flat.length() <= length

  if @tall.length() <= length { @tall } else { @flat }
}

// Takes the items from the longest down, and puts each in the first row that has room. One that
// starts a new row takes the given stance.
fn first_fit(items: [Item], stance: Stance, paper: Roll) -> List<List<Piece>> {
  // Each row's length and the room left in it are kept beside it, since they're asked so often.
  var rows = List<List<Piece>>(), lengths = List<Size>(), room = List<Int>()
  for item in items.sorted_by(item => -item.length(stance)) {
    // Most rows are too full even for the item's narrow side, so that's tested first.
    least = room_taken(item.tall, paper)
    var at = 0
    while at < room.size
        and (room[at] < least or room[at] < room_taken(item.within(lengths[at]), paper)) {
      at += 1
    }

    if at == rows.size {
      rows.push([])
      lengths.push(item.length(stance))
      room.push(row_room(paper))
    }

    piece = item.within(lengths[at])
    rows[at].push(piece)
    room[at] -= room_taken(piece, paper)
  }

  rows
}

fn regroup(rows: [List<Piece>], paper: Roll) -> List<List<Piece>> {
  var regrouped = List<List<Piece>>(), start = 0
  while start < rows.size {
    var end = start + 1, count = rows[start].size
    while end < rows.size and count + rows[end].size <= max_regrouped {
      count += rows[end].size
      end += 1
    }

    run = rows[start..end]
    best = if count <= max_regrouped {
      best_rows(run.flatten().map(piece => Item(piece, paper)), paper)
    } else {
      copy run
    }

    // On a tie the rows stay as they were, so that a drawing's strips stay in order.
    regrouped.extend(if paper_used(best, paper) < paper_used(run, paper) { best[..] } else { run })
    start = end
  }

  regrouped
}

// Tries every way to divide the items among rows. A set of items has a bit for each.
fn best_rows(items: [Item], paper: Roll) -> List<List<Piece>> {
  require items.size <= max_regrouped

  lengths = shortest_rows(items, paper)

  // For each set, the least paper that it takes, and the row that then holds its first item.
  var least_paper = List.filled(lengths.size, 0), first_row = List.filled(lengths.size, 0)
  for set in 1..lengths.size {
    others = set & (set - 1)
    least_paper[set] = Int.max_value()
    var companions = others
    loop {
      row = (set ^ others) | companions
      if lengths[row] is some(length) {
        total = length + paper.gap + least_paper[set ^ row]
        if total < least_paper[set] { (least_paper[set], first_row[set]) = (total, row) }
      }

      if companions == 0 { break }
      companions = (companions - 1) & others
    }
  }

  var rows = List<List<Piece>>(), left = lengths.size - 1
  while left != 0 {
    set = first_row[left]
    length = lengths[set] else panic("one item always fits a row")
    var row = List<Piece>()
    for i, item in items {
      if (set >> i) & 1 == 1 { row.push(item.within(length)) }
    }

    rows.push(row)
    left ^= set
  }

  rows
}

// Returns, for each set of the items, the length of the shortest row that holds it, if any does.
fn shortest_rows(items: [Item], paper: Roll) -> List<Size?> {
  require items.size <= max_regrouped

  var lengths = List<Size?>.filled(1 << items.size, none)
  var room = List.filled(1 << items.size, row_room(paper))
  candidates = items.flat_map(item => Stance.all.map(stance => item.length(stance)))
  for length in candidates.sorted() {
    for i, item in items {
      // An item that's too long for the row counts as too wide for the roll.
      taken = if item.flat.length() <= length {
        room_taken(item.within(length), paper)
      } else {
        row_room(paper) + 1
      }

      for earlier in 0..1 << i {
        set = (1 << i) + earlier
        room[set] = room[earlier] - taken
        if room[set] >= 0 { lengths[set] = lengths[set] else length }
      }
    }
  }

  lengths
}

// Leaves each drawing upright if its row has room for that, which can make the row shorter. It's
// done last, so the tries at packing are compared before it, and the ways to pack copies after it.
fn upright_where_possible(take row: List<Piece>, paper: Roll) -> List<Piece> {
  length = row_length(row)
  var room = room_left(row, paper)
  for edit piece in row {
    upright = Piece { ..piece, is_turned: false }
    extra_width = upright.width() - piece.width()
    if piece.strip is none and upright.length() <= length and extra_width <= room {
      piece = upright
      room -= extra_width
    }
  }

  row
}
