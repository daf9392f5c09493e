import random
import ./geometry { Area, Side }
import ./layout { Layout }

const paper = Roll { width: 100, dpi: 254, gap: 4, overlap: 10 }

fn batch_of(sizes: [(Side, Side)], roll: Roll = paper, count: pieces.Copies = 1) -> List<Piece> {
  var batch = List<Piece>()
  for index, (width, height) in sizes {
    area = Area { left: 0, top: 0, width, height }
    for number in 1..=count {
      batch.append(pieces.from_drawing(index, area, roll, pieces.NthCopy { number, count }))
    }
  }

  batch
}

// The paper that these rows take once they're laid out, by the layout's own measure.
fn laid_out_length(rows: [List<Piece>], roll: Roll) -> Int {
  last_drawing = rows.flatten().map(piece => piece.drawing).max() else 0
  Layout(rows, roll, List<Text>.filled(last_drawing + 1, "a.pbm")).length()
}

fn length_of(sizes: [(Side, Side)], roll: Roll = paper, copies: pieces.Copies = 1) -> Int {
  laid_out_length(pack(batch_of(sizes, roll, copies), roll), roll)
}

// Shows each row's drawings by number, with a t after one that's turned.
fn packed(sizes: [(Side, Side)], copies: pieces.Copies = 1) -> Text {
  pack(batch_of(sizes, paper, copies), paper)
    .map(
      row => row.map(piece => "{piece.drawing}{if piece.is_turned { "t" } else { "" }}").join(" ")
    )
    .join(" | ")
}

test "a drawing is turned if that saves paper, or if it has to be" {
  expect packed([(20, 100)]) == "0t"
  expect packed([(101, 20)]) == "0t"
  expect packed([(70, 48), (70, 48)]) == "0t 1t"
}

test "a drawing stays upright if turning it gains nothing" {
  expect packed([(100, 20)]) == "0"
  expect packed([(50, 50)]) == "0"
  expect packed([(20, 200), (30, 10)]) == "0 1"
}

test "neighbors need a gap between them, but not at the roll's edges" {
  expect packed([(48, 200), (48, 200)]) == "0 1"
  expect packed([(48, 200), (49, 200)]) == "0 | 1"
}

test "a drawing can go beside the last strip of another" {
  expect packed([(130, 120), (50, 130)]) == "0 | 0 1"
}

test "copies stand side by side, and needn't be turned the same way" {
  expect packed([(48, 200)], 3) == "0 0 | 0"
  expect packed([(30, 70)], 4) == "0 0 0 | 0t"
}

test "the check notices a copy that takes another's number" {
  [a, b] = batch_of([(10, 20)], paper, 2) else panic("there are two copies")
  expect has_same_pieces([[b], [a]], [a, b])
  expect not has_same_pieces([[a], [a]], [a, b])
}

test "the check notices a piece that's lost, repeated or changed" {
  [a, b, c] = batch_of([(10, 20), (130, 120)]) else panic("the second drawing has two strips")
  expect has_same_pieces([[c, Piece { ..a, is_turned: true }], [b]], [a, b, c])
  expect not has_same_pieces([[a], [b]], [a, b, c])
  expect not has_same_pieces([[a, b], [b]], [a, b, c])
  expect not has_same_pieces([[a, b], [Piece { ..c, is_turned: true }]], [a, b, c])
  expect not has_same_pieces([[Piece { ..a, area: b.area }, b, c]], [a, b, c])
}

type Extent = Int where 1 <= it <= 130

test "any batch fits the roll, with every piece once and a gap between neighbors" (
  sizes: List<(Extent, Extent)>,
) {
  batch = batch_of(sizes.map(((width, height)) => (Side(width), Side(height))))
  plan = Layout(pack(batch, paper), paper, names: [])
  placed = plan.rows.flat_map(row => row.placements.map(it => it.piece))
  expect placed.size == batch.size
  for piece in batch {
    expect placed.count(it => it.drawing == piece.drawing and it.area == piece.area) == 1
  }

  for row in plan.rows {
    expect not row.placements.is_empty()
    for i in 1..row.placements.size {
      expect row.placements[i].left == row.placements[i - 1].right() + paper.gap
    }
  }
}

type FewCopies = Int where 1 <= it <= 4
type FewSizes = List<(Extent, Extent)> where it.size <= 8

test "each piece's copies are numbered in the order of the rows" (
  sizes: FewSizes,
  copies: FewCopies,
) {
  batch = batch_of(sizes.map(((width, height)) => (Side(width), Side(height))), paper, copies)
  placed = pack(batch, paper).flatten()
  for piece in batch {
    alike = placed.filter(it => it.drawing == piece.drawing and it.area == piece.area)
    expect alike.map(it => Int(it.nth_copy.number)) == List.filled_by(copies, i => i + 1)
  }
}

// Tries each piece both ways, in each row so far and in a new one. A row is its width and length.
fn least_paper(batch: [Piece], rows: List<(Int, Int)>) -> Int {
  piece = batch.first() else return rows.sum(((_, length)) => length + paper.gap)
  var least = Int.max_value()
  for is_swapped in [false, true] {
    if is_swapped and piece.strip is not none { continue }
    (across, along) = (piece.drawing_width(), piece.drawing_length())
    width = max(if is_swapped { along } else { across }, piece.key_width)
    length = (if is_swapped { across } else { along }) + piece.length() - along

    for at in 0..=rows.size {
      var after = copy rows
      if at == rows.size {
        after.push((width, length))
      } else {
        after[at] = (rows[at].0 + paper.gap + width, max(rows[at].1, length))
      }

      if after[at].0 <= paper.width { least = min(least, least_paper(batch[1..], after)) }
    }
  }

  least
}

type SmallBatch = Int where 1 <= it <= 6

test "no layout in rows is shorter than a small batch's" (count: SmallBatch, seed: u32) {
  var rng = random.new(seed)
  sizes = List.filled_by(count, _ => (Side(1 + rng.below(110)), Side(1 + rng.below(110))))
  expect length_of(sizes) == least_paper(batch_of(sizes), [])
}

test "no layout in rows is shorter for a small batch's copies" (seed: u32) {
  (count, copies) = each((1, 5), (1, 6), (2, 3), (3, 2))
  var rng = random.new(seed)
  sizes = List.filled_by(count, _ => (Side(1 + rng.below(100)), Side(1 + rng.below(110))))
  expect length_of(sizes, paper, copies) == least_paper(batch_of(sizes, paper, copies), [])
}

// The keys are 25 and 55 dots wide, so many of these are narrower than theirs one way or both.
test "no layout in rows is shorter for a small batch with labels" (count: SmallBatch, seed: u32) {
  var rng = random.new(seed)
  labeled = Roll { ..paper, has_labels: true }
  batch = List.filled_by(count, i => {
    area = Area { left: 0, top: 0, width: 1 + rng.below(70), height: 1 + rng.below(110) }
    pieces.from_drawing(6 + i, area, labeled)[0]
  })

  expect laid_out_length(pack(batch, labeled), labeled) == least_paper(batch, [])
}

test "a drawing that's narrower than its key both ways still lies flat" {
  labeled = Roll { ..paper, has_labels: true }
  expect pack(batch_of([(3, 20)], labeled), labeled)[0][0].is_turned
  expect not pack(batch_of([(20, 3)], labeled), labeled)[0][0].is_turned
}

test "copies can trade numbers, however many digits those have" {
  labeled = Roll { ..paper, width: 250, has_labels: true }
  copies = each(2, 9, 10, 99)
  placed = pack(batch_of([(3, 20), (150, 140)], labeled, copies), labeled).flatten()
  expect Set.of(placed.map(piece => piece.key())).size == 2 * copies
  expect placed.all(piece => piece.key_width == labeled.text_width(piece.key().size))
}

test "twelve pieces fill three rows exactly, where a first fit needs four" {
  widths = [40, 40, 40, 16, 16, 16, 16, 16, 16, 16, 16, 16]
  batch = batch_of(widths.map(width => (Side(width), Side(200))))
  expect first_fit(batch.map(piece => Item(piece, paper)), :flat, paper).size == 4
  expect pack(batch, paper).size == 3
}

test "a large batch takes at most a tenth more paper than its pieces and their gaps cover" {
  var rng = random.new(1)
  sizes = List.filled_by(150, _ => (Side(10 + rng.below(80)), Side(10 + rng.below(110))))
  area = sizes.sum(((width, height)) => (width + paper.gap) * (height + paper.gap))
  expect length_of(sizes) * (paper.width + paper.gap) * 100 <= area * 110
}

// At 100 dpi.
const a2: (Side, Side) = (1653, 2338)
const a3: (Side, Side) = (1169, 1653)
const a4: (Side, Side) = (826, 1169)
const roll_841mm = Roll { width: 3311, dpi: 100, gap: 19, overlap: 39 }

test "three copies of an A2, two A3s and two A4s take no more than three runs" {
  expect length_of([a2, a3, a3, a4, a4], roll_841mm, 1) == 3344
  expect length_of([a2, a3, a3, a4, a4], roll_841mm, 3) == 10_032
}

// With labels, the keys are from 5 to 53 dots wide, so they widen some pieces and not others.
// The counts come from fixed seeds, since generated ones lean toward batches that are too small.
test "copies never take more paper than separate runs, unless their keys widen a piece" {
  has_labels = each(false, true)
  var rng = random.new(each(0..60))
  (count, copies) = (2 + rng.below(13), pieces.Copies(2 + rng.below(11)))
  roll = Roll { ..paper, dpi: 50, gap: rng.below(6), has_labels }
  sizes = List.filled_by(count, _ => (Side(15 + rng.below(90)), Side(15 + rng.below(100))))
  key_widths =
    Map.of(batch_of(sizes, roll, copies), piece => (piece.drawing_part(), piece.key_width))
  printed = pack(batch_of(sizes, roll), roll).flatten()
  is_widened = printed.any(piece => key_widths[piece.drawing_part()] > piece.width())
  expect is_widened or length_of(sizes, roll, copies) <= copies * length_of(sizes, roll, 1)
}

test "copies stay packed together unless that's longer" {
  has_labels = each(false, true)
  var rng = random.new(each(0..60))
  (count, copies) = (1 + rng.below(8), pieces.Copies(1 + rng.below(30)))
  roll = Roll { ..paper, dpi: 50, gap: rng.below(6), has_labels }
  sizes = List.filled_by(count, _ => (Side(1 + rng.below(104)), Side(1 + rng.below(115))))
  batch = batch_of(sizes, roll, copies)
  together = with_copies_in_order(pack_together(batch, roll))
  expect pack(batch, roll) == together
    or length_of(sizes, roll, copies) < laid_out_length(together, roll)
}

// A key is 5 dots wide for one copy, and 17 for several.
test "one copy's rows aren't repeated if the longer keys make one too wide" {
  labeled = Roll { ..paper, dpi: 50, has_labels: true }
  expect repeat_one_copy(batch_of([(79, 200), (5, 200)], labeled, 2), 2, labeled)?.size == 2
  expect repeat_one_copy(batch_of([(80, 200), (5, 200)], labeled, 2), 2, labeled) is none
  expect pack(batch_of([(80, 200), (5, 200)], labeled, 2), labeled).size == 3
}

test "13 copies of an A4 take a row of four upright and three rows of three turned" {
  roll_914mm = Roll { ..roll_841mm, width: 3598 }
  rows = pack(batch_of([a4], roll_914mm, 13), roll_914mm)
  expect laid_out_length(rows, roll_914mm) == 3723
  expect rows.map(row => (row.size, row.count(piece => piece.is_turned)))
    == [(4, 0), (3, 3), (3, 3), (3, 3)]
}

// For each number of copies, tries every size of last row, with every number of its copies turned.
fn least_paper_for_copies(sheet: Piece, copies: Int, roll: Roll) -> Int {
  (across, along) = (sheet.area.width, sheet.area.height)
  (upright_width, turned_width) = (max(across, sheet.key_width), max(along, sheet.key_width))
  var least = List.filled(copies + 1, Int.max_value())
  least[0] = 0
  for done in 1..=copies {
    for size in 1..=done {
      for turned in 0..=size {
        width = (size - turned) * upright_width + turned * turned_width + (size - 1) * roll.gap
        if width > roll.width { continue }
        length = max(if turned < size { along } else { 0 }, if turned > 0 { across } else { 0 })
        least[done] = min(least[done], least[done - size] + sheet.label_length + length + roll.gap)
      }
    }
  }

  least[copies]
}

test "no layout in rows is shorter for any number of copies of one sheet" {
  (copies, has_labels) = (pieces.Copies(each(1..100)), each(false, true))
  var rng = random.new(2 * copies + Int(has_labels))
  roll = Roll { ..paper, dpi: 50, gap: rng.below(6), has_labels }
  for longest in [20, 50, 130] {
    sizes = [(Side(1 + rng.below(longest)), Side(1 + rng.below(min(longest, roll.width))))]
    batch = batch_of(sizes, roll, copies)
    expect length_of(sizes, roll, copies) == least_paper_for_copies(batch[0], copies, roll)

    rows = pack(batch, roll)
    if rows != with_copies_in_order(pack_together(batch, roll)) {
      expect rows.map(row => row.map(piece => piece.length()).max() else 0).reversed().is_sorted()
    }
  }
}
