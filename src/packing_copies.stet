// Copies are packed like any other pieces, unless it takes less paper to repeat one copy's rows, or
// to work out the best rows for a single sheet. Then they're numbered in the order of the rows.
part of packing

// On a tie, the copies stay packed together.
fn choose_rows(batch: [Piece], paper: Roll) -> List<List<Piece>> {
  together = pack_together(batch, paper)
  count = batch.first()?.nth_copy.count else return together
  if count == 1 { return together }

  other = if is_one_sheet(batch) {
    pack_one_sheet(batch, paper)
  } else {
    repeat_one_copy(batch, count, paper) else return together
  }

  if paper_used(other, paper) < paper_used(together, paper) { other } else { together }
}

// Whether the batch has only the copies of one whole drawing, so that all of its pieces are alike.
fn is_one_sheet(batch: [Piece]) -> Bool {
  batch.all(piece => piece.drawing == batch[0].drawing and piece.strip is none)
}

// Returns the shortest rows for the copies of one whole drawing. A row is as long as one side of it
// or the other, and may as well be full, so all that there is to choose is how many rows are long.
// Those come first. Of two ways that take the same paper, the one with fewer rows is better.
fn pack_one_sheet(batch: [Piece], paper: Roll) -> List<List<Piece>> {
  items = batch.map(piece => Item(piece, paper))
  (tall, flat) = (items.map(item => item.tall), items.map(item => item.flat))
  (per_long_row, per_short_row) = (most_in_a_row(tall[0], paper), most_in_a_row(flat[0], paper))
  tries = List.filled_by(batch.size.ceil_div(per_long_row) + 1, long_rows => {
    tall_count = min(long_rows * per_long_row, batch.size)
    in_rows_of(per_long_row, tall[..tall_count]) + in_rows_of(per_short_row, flat[tall_count..])
  })

  rows = tries.min_by(attempt => (paper_used(attempt, paper), attempt.size))
    else panic("there's a try with no long rows")
  rows.map(row => upright_where_possible(row, paper))
}

fn in_rows_of(size: Int, batch: [Piece]) -> List<List<Piece>> {
  batch.chunks(size).map(row => copy row)
}

fn most_in_a_row(piece: Piece, paper: Roll) -> Int { row_room(paper) / room_taken(piece, paper) }

// Returns the rows that a run with one copy has, once for each copy. They're packed with that run's
// shorter keys, so this returns none if the longer ones make a row too wide.
fn repeat_one_copy(batch: [Piece], count: Copies, paper: Roll) -> List<List<Piece>>? {
  firsts = batch.filter(piece => piece.nth_copy.number == 1)
  one_copy = pack_together(firsts.map(piece => piece.as_copy(NthCopy {}, paper)), paper)
  var rows = List<List<Piece>>()
  for number in 1..=count {
    for single in one_copy {
      row = single.map(piece => piece.as_copy(NthCopy { number, count }, paper))
      if room_left(row, paper) < 0 { return none }
      rows.push(row)
    }
  }

  rows
}

// A piece's copies trade numbers, so that they count up along each row and down the roll.
fn with_copies_in_order(take rows: List<List<Piece>>) -> List<List<Piece>> {
  var counts = Map<pieces.DrawingPart, Int>()
  for edit row in rows {
    for edit piece in row {
      edit count = counts.get_or_insert(piece.drawing_part(), 0)
      count += 1
      piece.nth_copy.number = count
    }
  }

  rows
}
