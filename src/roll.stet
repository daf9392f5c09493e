// The paper roll, and the distances that are kept on it.
import ./font
import ./geometry { Dots, Side }
import ./units { Dpi, Length }

// A joining mark is a cross inside the overlap, and no cross is smaller than this.
const min_mark_size = 3

pub data Roll {
  width: Side,
  dpi: Dpi,
  // The white space between two pieces, which a cut runs down the middle of.
  gap: Dots,
  // How much of a split drawing is printed on both of two neighboring strips.
  overlap: Side,
  has_labels: Bool = false,
  has_cut_lines: Bool = false,
}
  where min_mark_size <= overlap,
    2 * overlap <= width,
    not has_cut_lines or gap >= min_gap_for_lines(dpi)

pub table Problem | message: LogLine {
  bad_width       | "--roll has to come to between 1 and 2147483647 dots"
  large_gap       | "--gap can't come to more than 2147483647 dots"
  small_overlap   | "--overlap has to come to at least 3 dots, to hold a joining mark"
  large_overlap   | "--overlap can't be more than half of --roll"
  small_gap       | "--gap has to be at least 2 dots more than a cutting line's 0.2 mm"
}

pub fn Roll.new(
  width: Length,
  dpi: Dpi,
  gap: Length,
  overlap: Length,
  has_labels: Bool,
  has_cut_lines: Bool,
) -> Roll {
  claim if succeeds {
    result.is_as_asked(width, dpi, gap, overlap)
      and result.has_labels == has_labels
      and result.has_cut_lines == has_cut_lines
  }

  width_dots = width.to_dots(dpi) else fail Problem.bad_width
  gap_dots = gap.to_dots(dpi) else fail Problem.large_gap
  overlap_dots = overlap.to_dots(dpi) else fail Problem.large_overlap
  if width_dots == 0 { fail Problem.bad_width }
  if overlap_dots < min_mark_size { fail Problem.small_overlap }
  if 2 * overlap_dots > width_dots { fail Problem.large_overlap }
  if has_cut_lines and gap_dots < min_gap_for_lines(dpi) { fail Problem.small_gap }
  Roll { width: width_dots, dpi, gap: gap_dots, overlap: overlap_dots, has_labels, has_cut_lines }
}

pub spec fn Roll.is_as_asked(self, width: Length, dpi: Dpi, gap: Length, overlap: Length) -> Bool {
  @dpi == dpi
    and width.to_dots(dpi) == @width
    and gap.to_dots(dpi) == @gap
    and overlap.to_dots(dpi) == @overlap
}

// The width and height of a joining mark, which is 5 mm if the overlap has room for that.
pub fn Roll.mark_size(self) -> Side { min(@overlap, max(@dpi * 50 / 254, min_mark_size)) }

// The space before and after a strip that holds its joining marks, clear of the drawing.
pub fn Roll.mark_margin(self) -> Dots { @mark_size() + @mark_size().ceil_div(5) }

// A label's letters are made of squares of 0.5 mm.
pub fn Roll.square_size(self) -> Side { tenths_to_dots(5, @dpi) }

// The space before each piece that holds its label, with two blank squares below the text.
pub fn Roll.label_length(self) -> Dots {
  if @has_labels { (font.height + 2) * @square_size() } else { 0 }
}

// How many dots wide a label of this many letters is.
pub fn Roll.text_width(self, letter_count: Size) -> Int {
  (letter_count * font.pitch - 1) * @square_size()
}

// A cutting line is 0.2 mm thick, and its dashes and spaces are 2 mm long.
pub fn Roll.line_thickness(self) -> Side { tenths_to_dots(2, @dpi) }
pub fn Roll.dash_length(self) -> Side { tenths_to_dots(20, @dpi) }

// Leaves a white dot on each side of a cutting line.
fn min_gap_for_lines(dpi: Dpi) -> Int { tenths_to_dots(2, dpi) + 2 }

// Takes tenths of a millimeter, and rounds down to whole dots, but not to none.
fn tenths_to_dots(tenths: u8, dpi: Dpi) -> Int { max(dpi * tenths / 254, 1) }
