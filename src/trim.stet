// Finds the smallest rectangle that holds all of a scan's black dots, in one pass over its lines.
import ./geometry { Area, Side }
import ./pbm

pub type Trimmer {
  // All the lines so far, printed over each other.
  columns: List<u8>,
  // The bits of a line's last byte that are dots, and not padding.
  last_byte_mask: u8,
  line_count: Size = 0,
  top: Size? = none,
  bottom: Size = 0,
} where columns.size > 0

pub fn Trimmer.new(width: Side) -> Trimmer {
  size = pbm.line_size(width)
  Trimmer { columns: List.filled(size, u8(0)), last_byte_mask: u8(0xff) <<% (size * 8 - width) }
}

// Takes any number of whole lines.
pub fn Trimmer.add(edit self, lines: [u8]) {
  require lines.size % @columns.size == 0

  for line in lines.chunks(@columns.size) {
    if merge_line(edit @columns, line, @last_byte_mask) {
      @top = @top else @line_count
      @bottom = @line_count + 1
    }

    @line_count += 1
  }
}

// Returns none if the scan is blank.
pub fn Trimmer.inked_area(self) -> Area? {
  top = try @top
  first = @columns.find_where(byte => byte != 0) else panic("an inked line inks a column")
  last = @columns.find_last_where(byte => byte != 0) else panic("an inked line inks a column")
  left = first * 8 + @columns[first].leading_zeros()
  right = last * 8 + 8 - @columns[last].trailing_zeros()
  Area { left, top, width: right - left, height: @bottom - top }
}

// Adds a line's black dots to `columns`, and returns whether it has any.
simd fn merge_line(edit columns: [u8], line: [u8], last_byte_mask: u8) -> Bool {
  require columns.size == line.size, line.size > 0

  last = line.size - 1
  var ink = line[last] & last_byte_mask
  columns[last] |= ink
  for i in 0..last {
    columns[i] |= line[i]
    ink |= line[i]
  }

  ink != 0
}
