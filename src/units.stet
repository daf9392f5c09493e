// Lengths as people write them, such as "914mm", "36in" or "14400dots".
import ./geometry { Dots }

// A resolution, in dots per inch.
pub type Dpi = Int where 1 <= it <= geometry.max_side, "has to be from 1 to 2147483647"

pub table Unit | suffix: Str {
  millimeters  | "mm"
  inches       | "in"
  dots         | "dots"
}

pub type Amount = Decimal(4)

pub data Length { amount: Amount, unit: Unit } where amount >= 0

// The unit can't be left out, since a roll of 914 dots in place of 914 mm would waste much paper.
pub Length is Shown, FromText {
  misfit = "must be a length such as 914mm, 36in or 14400dots"

  fn text(self) -> Text { "{@amount.text().without_trailing_zeros()}{@unit.suffix}" }

  fn read(text: Str) -> Length? {
    unit = try Unit.all.first_where(unit => text.ends_with(unit.suffix))
    amount = try Amount.read(text.trim_suffix(unit.suffix))
    if amount < 0 { return none }
    Length { amount, unit }
  }
}

// Rounds down, so that the output is never wider than the roll. Returns none if it's too long.
pub fn Length.to_dots(self, dpi: Dpi) -> Dots? {
  Dots.of(try match @unit {
    :millimeters => @amount.units.mul_div(dpi, 254_000, :floor)
    :inches => @amount.units.mul_div(dpi, 10_000, :floor)
    :dots => @amount.units / 10_000
  })
}

// Returns text such as "914.4 mm (14400 dots)".
pub fn describe(dots: Size, dpi: Dpi) -> Text {
  tenths = (i128(dots) * 508 + dpi) / (2 * dpi)
  "{tenths / 10}.{tenths % 10} mm ({dots} dots)"
}
